// Cuts lines into tokens, and follows comments and strings from one line to the next.
import ./counter
import ./language { Enclosure, Language }
import ./span { Span, is_cut }
import ./token {
  Kind, Token, are_in_order, bracket_kind, has_brackets_of, hide_no_bracket, text_of,
}
import ./words

// `depth` counts the comments that are open inside this one.
data Inside {
  enclosure: Enclosure,
  depth: Size = 0,
  is_empty: Bool = true,
  began_earlier: Bool = false,
}

pub type Scanner { inside: Inside? = none }

pub fn Scanner.new() -> Scanner { Scanner {} }

pub data Scanned { tokens: List<Token>, has_unclosed_string: Bool }

spec fn Scanner.is_inside_after(self, tokens: [Token]) -> Bool {
  if tokens.last() is some(last) { last.kind.encloses_next() } else { @inside is not none }
}

// True if code is taken for a comment or a string only between a marker that opens one and its
// end, on this line or the next.
pub spec fn keeps_to_markers(earlier: Scanner, tokens: [Token], later: Scanner) -> Bool {
  every at, token in tokens {
    token.kind.is_enclosed() == earlier.is_inside_after(tokens[..at])
  } and if later.inside is not none { earlier.is_inside_after(tokens) }
}

pub fn Scanner.scan(edit self, language: Language, line: Str) -> Scanned {
  from line
  claim text_of(result.tokens) == line.bytes
  claim every token in result.tokens {
    token.span.is_in(Span(line)) and not token.span.text.is_empty()
  }

  claim every token in result.tokens { token.kind.suits(token.span.text, language) }
  claim hide_no_bracket(result.tokens) and are_in_order(result.tokens)
  claim keeps_to_markers(old self, result.tokens, self)

  var tokens = List<Token>(), rest = Span(line)
  while not rest.text.is_empty() {
    invariant text_of(tokens) + rest.text.bytes == line.bytes
    invariant rest.is_in(Span(line))
    invariant every token in tokens { token.comes_before(rest.start) }
    invariant (@inside is not none) == (old self).is_inside_after(tokens)

    before = tokens.last()?.span.text else ""
    (kind, size) = @next_token(language, before, rest.text)
    span = rest.take_first(size)
    is_operator = kind is :operator(_)
    tokens.push(Token { kind, span })
    if is_operator { tokens.append(brackets_in(span)) }
  }

  has_unclosed_string = @end_line(tokens)
  Scanned { tokens, has_unclosed_string }
}

fn brackets_in(operator: Span) -> List<Token> {
  claim has_brackets_of(result, operator) and are_in_order(result)
  claim every token in result {
    token.is_bracket()
      and token.is_in_operator
      and token.span.is_in(operator)
      and every language: Language { token.kind.suits(token.span.text, language) }
  }

  var brackets = List<Token>(), rest = operator
  while not rest.text.is_empty() {
    invariant rest.is_in(operator) and rest.end() == operator.end()
    invariant every token in brackets { token.comes_before(rest.start) }
    invariant every at in 0..rest.start - operator.start {
      if utf8_chars(operator.text)[at] is '(' | '[' | '{' | ')' | ']' | '}' {
        any token in brackets { token.span.start == operator.start + at }
      }
    }

    first = words.first_char(rest.text)
    span = rest.take_first(first.utf8_size())
    if bracket_kind(first) is some(kind) {
      brackets.push(Token { kind, span, is_in_operator: true })
    }
  }

  brackets
}

fn Scanner.next_token(edit self, language: Language, before: Str, text: Str) -> (Kind, Size) {
  require not text.is_empty()
  claim is_cut(text, result.1) and result.0.suits(text[..result.1], language)
  claim result.0.is_enclosed() == (old @inside is not none)
  claim result.0.encloses_next() == (@inside is not none)

  if edit @inside is some(inside) {
    (kind, size) = inside.next_token(before, text)
    if kind is :region_end(_, _) { @inside = none }
    return (kind, size)
  }

  (size, meaning) = language.marker_at(text) else return unmarked_token(text)
  match meaning {
    :operator(wording) => (:operator(wording), size)
    :opens(enclosure) => {
      @inside = Inside { enclosure }
      (:region_start(enclosure.region), size)
    }
  }
}

// Returns true if the line has cut a string short.
fn Scanner.end_line(edit self, tokens: [Token]) -> Bool {
  inside = @inside.take() else return false
  if not inside.enclosure.multiline and not ends_in_escape(inside.enclosure, tokens) {
    return inside.enclosure.region is :string
  }

  @inside = Inside { ..inside, began_earlier: true }
  false
}

fn ends_in_escape(enclosure: Enclosure, tokens: [Token]) -> Bool {
  tokens.last() is some(last)
    and last.kind is :region_text(_)
    and enclosure.escape == last.span.text
}

fn Inside.next_token(edit self, before: Str, text: Str) -> (Kind, Size) {
  require not text.is_empty()
  claim is_cut(text, result.1)

  region = @enclosure.region
  needs_character = @enclosure.one_character and @is_empty
  @is_empty = false
  if @enclosure.escape_size(before, text) is some(size) { return (:region_text(region), size) }

  if not needs_character and @enclosure.close_size(before, text) is some(size) {
    if @depth == 0 { return (:region_end(region, @began_earlier), size) }
    @depth -= 1
    return (:region_text(region), size)
  }

  if @enclosure.nests_at(before, text) {
    @depth = counter.add(@depth, 1)
    return (:region_text(region), @enclosure.open.size)
  }

  (:region_text(region), plain_text_size(@enclosure, text))
}

fn plain_text_size(enclosure: Enclosure, text: Str) -> Size {
  require not text.is_empty()
  claim is_cut(text, result)

  var rest = text
  while rest.next_char() is not none {
    before = text[..text.size - rest.size]
    if enclosure.nests_at(before, rest) { break }
    if (enclosure.escape_size(before, rest) else enclosure.close_size(before, rest)) is not none {
      break
    }
  }

  text.size - rest.size
}

// Reads a token that is the same in every language.
fn unmarked_token(text: Str) -> (Kind, Size) {
  require not text.is_empty()
  claim is_cut(text, result.1)
  claim every language: Language { result.0.suits(text[..result.1], language) }

  first = words.first_char(text)
  if bracket_kind(first) is some(kind) { return (kind, 1) }
  match first {
    ' ' | '\t' => (:space, text.size - text.trim_start_chars(ascii_set(" \t")).size)
    '0'..='9' => (:number, number_size(text))
    ',' | '.' | ':' | ';' => (:separator, 1)
    _ if words.starts_in_name(text) => (:name, words.name_size(text))
    else => (:symbol, first.utf8_size())
  }
}

// A point is part of a number only if a digit follows it, so `0..9` is two numbers.
fn number_size(text: Str) -> Size {
  claim result >= words.name_size(text) and text.bytes.is_boundary(result)
  claim every byte in text.bytes[..result] { words.is_name_code(byte) or byte == '.' }

  whole = words.name_size(text)
  has_fraction = text.get(whole) == '.' and text.get(whole + 1) is some('0'..='9')
  if has_fraction { whole + 1 + words.name_size(text[whole + 1..]) } else { whole }
}
