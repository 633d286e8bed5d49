// The parts that a line of code is made of.
import ./language { Language, Region, Wording }
import ./span { Span }
import ./words { is_name_code }

pub type Shape = paren | bracket | brace

pub type Kind =
  | space
  | name
  | number
  | operator(Wording)
  | open(Shape)
  | close(Shape)
  | separator  // one of , . : ;
  | symbol     // any other character
  | region_start(Region)
  | region_text(Region)
  | region_end(region: Region, began_earlier: Bool)

// True if this text could be a token of this kind. So no bracket hides in a name, a number or a
// space, and only a marker of the language is an operator or opens a comment or a string.
pub spec fn Kind.suits(self, text: Str, language: Language) -> Bool {
  match self {
    :space => every byte in text.bytes { byte is ' ' | '\t' }
    :name => every byte in text.bytes { is_name_code(byte) }
    :number => every byte in text.bytes { is_name_code(byte) or byte == '.' }
    :operator(wording) => language.meaning_of(text) == :operator(wording)
    :open(:paren) => text == "("
    :open(:bracket) => text == "["
    :open(:brace) => text == "\{"
    :close(:paren) => text == ")"
    :close(:bracket) => text == "]"
    :close(:brace) => text == "}"
    :separator => text is "," | "." | ":" | ";"
    :symbol => text.size > 0
      and text.size == utf8_width(text[0])
      and text[0] is not '(' | '[' | '{' | ')' | ']' | '}'
    :region_start(region) =>
      language.meaning_of(text) is some(:opens(enclosure)) and enclosure.region == region
    :region_text(_) | :region_end(_, _) => true
  }
}

// True of what can only come inside a comment or a string.
pub spec fn Kind.is_enclosed(self) -> Bool { self is :region_text(_) | :region_end(_, _) }

// True if what comes next is inside a comment or a string.
pub spec fn Kind.encloses_next(self) -> Bool { self is :region_start(_) | :region_text(_) }

// Returns the kind of a bracket, or none for any other character.
pub table bracket_kind(c: Char) -> Kind? {
  '('  => :open(:paren)
  '['  => :open(:bracket)
  '{'  => :open(:brace)
  ')'  => :close(:paren)
  ']'  => :close(:bracket)
  '}'  => :close(:brace)
  else => none
}

// An operator is followed by a token for each bracket in it, so those overlap it.
pub data Token { kind: Kind, span: Span, is_in_operator: Bool = false }

// A symbol that the description leaves out may well be an operator, so it's treated as one.
pub fn Token.is_operator(self) -> Bool { @kind is :operator(_) | :symbol }

pub fn Token.is_bracket(self) -> Bool { @kind is :open(_) | :close(_) }

pub fn Token.holds_brackets(self) -> Bool {
  @kind is :operator(_) and @span.text.bytes.any(byte => bracket_kind(Char(byte)) is not none)
}

// True of spaces and comments, which make no difference to what the code means.
pub fn Token.is_filler(self) -> Bool {
  @kind is :space | :region_start(:comment) | :region_text(:comment) | :region_end(:comment, _)
}

// True if each bracket among the operator's characters is one of these tokens.
pub spec fn has_brackets_of(tokens: [Token], operator: Span) -> Bool {
  every at, code in utf8_chars(operator.text) {
    if code is '(' | '[' | '{' | ')' | ']' | '}' {
      any token in tokens {
        token.is_bracket() and token.span.start == operator.start + at
      }
    }
  }
}

// `suits` rules out a bracket in the rest of the code, and this leaves none hidden in an operator.
pub spec fn hide_no_bracket(tokens: [Token]) -> Bool {
  every token in tokens {
    if token.kind is :operator(_) { has_brackets_of(tokens, token.span) }
  }
}

// True if the tokens go from left to right, and none that follows a bracket overlaps it.
pub spec fn are_in_order(tokens: [Token]) -> Bool {
  every later in 0..tokens.size {
    every earlier in 0..later { tokens[earlier].comes_before(tokens[later].span.start) }
  }
}

pub spec fn Token.comes_before(self, column: Int) -> Bool {
  if @is_bracket() { @span.start < column } else { @span.start <= column }
}

// True if each bracket takes up one column of the line, which isn't a space or a tab.
pub spec fn brackets_are_visible(tokens: [Token], line: Str) -> Bool {
  every token in tokens {
    if token.is_bracket() {
      token.span.text.char_count() == 1
        and token.span.start < utf8_chars(line).size
        and utf8_chars(line)[token.span.start] is not ' ' | '\t'
    }
  }
}

// The text that the token adds to its line.
pub spec fn Token.own_text(self) -> [u8] {
  if @is_in_operator { [] } else { @span.text.bytes }
}

pub spec fn text_of(tokens: [Token]) -> [u8] { tokens.flat_map(token => token.own_text()) }
