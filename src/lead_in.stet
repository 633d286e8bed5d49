// Guesses a bracket's label from its lead-in, without a grammar. A lead-in is the code that leads
// up to a bracket, such as `fn get(a) -> B` for the brace that follows. It may take several lines.
import ./label { Label, counts_as_name, max_name_chars }
import ./language { Language }
import ./token { Shape, Token }
import ./words

// Where a lead-in's title came from.
type Source = guess | block_keyword | definition(Stage)

// How far a definition has got.
type Stage =
  | unnamed       // `fn`
  | named         // `fn get`
  | in_signature  // `fn get(`, and on up to its first brace
  | past_brace    // `fn get() {`

// What has been seen of a lead-in so far, apart from the insides of its brackets.
pub type LeadIn {
  title: Label = [],
  source: Source = :guess,
  last_name: Text? = none,
  ends_in_operator: Bool = false,
  ends_in_semicolon: Bool = false,
}

pub fn LeadIn.new() -> LeadIn { LeadIn {} }

fn counts_as_operator(language: Language, token: Token) -> Bool {
  token.kind is :operator(_) and not language.is_keyword(token.span.text)
}

// Returns true if a line that begins with `first` is more of this lead-in.
pub fn LeadIn.continues_with(self, language: Language, first: Token) -> Bool {
  if @ends_in_semicolon { return false }
  @ends_in_operator
    or counts_as_operator(language, first)
    or first.kind is :open(:brace)
    or first.span.text == "."
}

pub fn LeadIn.add(edit self, language: Language, token: Token) {
  text = token.span.text
  match token.kind {
    _ if counts_as_name(language, token) => @add_name(language, text.first_chars(max_name_chars))

    // A quoted key names the value that follows it.
    :region_text(:string) if words.name_size(text) == text.size =>
      @last_name = text.first_chars(max_name_chars)

    // In C, a function's name is the one before its parameters.
    :open(:paren) if @title.is_empty() => @title = @label_for(language, :paren)
    :open(:paren) if @source is :definition(:named) => @source = :definition(:in_signature)
    :open(:brace) if @source is :definition(:named | :in_signature) =>
      @source = :definition(:past_brace)

    // After a keyword there can be separators, as in Go's `for i, j := 0, 0; i < n; i++`.
    :separator if text == "," and @source is :guess => self = LeadIn()
    :separator if text == ";" and @source is not :block_keyword => self = LeadIn()
    else => {}
  }

  @ends_in_operator = counts_as_operator(language, token)
  @ends_in_semicolon = token.kind is :separator and text == ";"
}

fn LeadIn.add_name(edit self, language: Language, name: Str) {
  // In `fn get() -> impl Iterator {`, the second keyword is only part of a type.
  if language.definition_keywords.has(name) and @source is not :definition(:in_signature) {
    @title = [name]
    @source = :definition(:unnamed)
  } else if @source is :definition(:unnamed) {
    @title.push(name)
    @source = :definition(:named)
  } else if language.block_keywords.has(name) and @source is not :definition(_) {
    follows_keyword = @source is :block_keyword and @title.size == 1 and @last_name == @title[0]
    if follows_keyword { @title.push(name) } else { @title = [name] }
    @source = :block_keyword
  }

  @last_name = name
}

// Returns the label of a bracket that opens at this point.
pub fn LeadIn.label_for(self, language: Language, shape: Shape) -> Label {
  // The keyword of `if x in {1, 2}:` belongs to the indented block that follows.
  if shape is :brace and language.indented_blocks and @source is not :guess { return [] }
  if shape is :brace and not @title.is_empty() { return @title }
  if @last_name is some(name) { [name] } else { [] }
}

// A closing brace ends its lead-in. But after a keyword, a pair on one line may only be part of
// it, as in `if let Point { x } = p {`.
pub fn LeadIn.close_brace(edit self, is_on_one_line: Bool) {
  if is_on_one_line and @source is not :guess { @last_name = none } else { self = LeadIn() }
}
