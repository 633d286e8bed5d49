// A slow, plain scanner, written from README.md and NOTES.md. It shares no code with the real one.
import ./drawn { Part, Rule }
import ./language { BlockComment, Description, Language, StringStyle }
import ./scanner { Scanned, Scanner }

type Place = code | line_comment | block_comment(BlockComment, depth: Int) | string(StringStyle)
type Effect = says(Text) | enters(Place)

// `found` lists all but names, numbers, spaces and the insides of comments and strings.
type Model {
  effects: List<(Text, Effect)> = [],
  place: Place = :code,
  done: Text = "",
  rest: Text = "",
  column: Int = 0,
  found: List<Text> = [],
}

fn Model.new(description: Description) -> Model {
  var effects = List<(Text, Effect)>()
  for marker, wording in description.operators { effects.push((marker, :says(wording))) }
  for marker in description.line_comments { effects.push((marker, :enters(:line_comment))) }
  for style in description.strings { effects.push((style.open, :enters(:string(style)))) }
  for comment in description.block_comments {
    effects.push((comment.open, :enters(:block_comment(comment, 1))))
  }

  Model { effects }
}

fn Model.scan(edit self, line: Str) -> List<Text> {
  (@done, @rest, @column, @found) = ("", line, 0, [])
  while not @rest.is_empty() {
    match copy @place {
      :code => @step_in_code()
      :line_comment => @skip_char()
      :block_comment(comment, depth) => @step_in_comment(comment, depth)
      :string(style) => {
        if style.escape == @rest and is_escape(style, @done, @rest) { return @found }
        @step_in_string(style)
      }
    }
  }

  if @place is :string(style) and not style.multiline {
    @found.push("unclosed")
    @place = :code
  }

  if @place is :line_comment { @place = :code }
  @found
}

fn Model.step_in_code(edit self) {
  fitting = @effects.filter(((marker, effect)) => fits(marker, effect, @done, @rest))
  (marker, effect) = fitting.max_by(entry => entry.0.size) else return @step_without_marker()
  match effect {
    :says(wording) => {
      start = @column
      @report(wording, marker)
      for at, c in marker.char_list() {
        if `()[]{}`.contains("{c}") { @found.push("{c} at {start + at}-{start + at + 1}") }
      }
    }
    :enters(place) => {
      @report(if place is :string(_) { "string" } else { "comment" }, marker)
      @place = place
      if place is :string(style) and style.one_character and not is_escape(style, @done, @rest) {
        @skip_char()
      }
    }
  }
}

fn fits(marker: Str, effect: Effect, done: Str, code: Str) -> Bool {
  if not is_next(marker, done, code) { return false }
  :enters(:string(style)) = effect else return true
  after = code.trim_prefix(marker)
  character = after.first_chars(1)
  not style.one_character
    or is_escape(style, marker, after)
    or is_next(style.close, character, after.trim_prefix(character))
}

// Returns true if the marker comes next, and neither of its ends is in the middle of a word.
fn is_next(marker: Str, done: Str, rest: Str) -> Bool {
  after = rest.strip_prefix(marker) else return false
  not (is_word(last_char(done)) and is_word(marker))
    and not (is_word(last_char(marker)) and is_word(after))
}

fn last_char(text: Str) -> Text { text.char_list().last_items(1).map(c => "{c}").join("") }

fn Model.step_without_marker(edit self) {
  first = copy @rest.first_chars(1)
  if first is " " | "\t" { return @skip_char() }
  if `()[]{}`.contains(first) { return @report(first, first) }
  if ",.:;".contains(first) { return @report("separator", first) }
  if not is_word(first) { return @report("symbol", first) }

  while is_word(@rest) { @skip_char() }

  if first == "2" and @rest.starts_with(".2") {
    @skip(".")
    while is_word(@rest) { @skip_char() }
  }
}

// These are all the letters and digits that a drawn line can have.
fn is_word(text: Str) -> Bool { text.first_chars(1) is "a" | "o" | "r" | "é" | "_" | "2" }

fn Model.step_in_comment(edit self, comment: BlockComment, depth: Int) {
  opening = if comment.nests and is_next(comment.open, @done, @rest) {
    comment.open.size
  } else {
    0
  }

  closing = if is_next(comment.close, @done, @rest) { comment.close.size } else { 0 }
  if opening > closing {
    @skip(comment.open)
    @place = :block_comment(comment, depth + 1)
  } else if closing == 0 {
    @skip_char()
  } else if depth > 1 {
    @skip(comment.close)
    @place = :block_comment(comment, depth - 1)
  } else {
    @report("end comment", comment.close)
    @place = :code
  }
}

fn Model.step_in_string(edit self, style: StringStyle) {
  if is_escape(style, @done, @rest) and style.escape is some(escape) {
    @skip(escape)
    if escape == style.close { @skip(escape) } else { @skip_char() }
  } else if is_next(style.close, @done, @rest) {
    @report("end string", style.close)
    @place = :code
  } else {
    @skip_char()
  }
}

fn is_escape(style: StringStyle, done: Str, rest: Str) -> Bool {
  escape = style.escape else return false
  if escape == style.close { return is_next(escape + escape, done, rest) }
  is_next(escape, done, rest)
    and (escape.size > style.close.size or not is_next(style.close, done, rest))
}

fn Model.report(edit self, what: Str, text: Str) {
  @found.push("{what} at {@column}-{@column + text.char_count()}")
  @skip(text)
}

fn Model.skip_char(edit self) { @skip(copy @rest.first_chars(1)) }

fn Model.skip(edit self, text: Str) {
  @column += text.char_count()
  @done += text
  @rest = @rest[text.size..]
}

fn found_in(scanned: Scanned) -> List<Text> {
  var found = List<Text>()
  for token in scanned.tokens {
    what: Str = match token.kind {
      :space | :name | :number | :region_text(_) => continue
      :operator(wording) => wording
      :open(shape) => ["(", "[", "\{"][Int(shape)]
      :close(shape) => [")", "]", "}"][Int(shape)]
      :separator => "separator"
      :symbol => "symbol"
      :region_start(region) => region.name
      :region_end(:comment, _) => "end comment"
      :region_end(:string, _) => "end string"
    }

    found.push("{what} at {token.span.start}-{token.span.end()}")
  }

  if scanned.has_unclosed_string { found.push("unclosed") }
  found
}

fn expect_agreement(description: Description, lines: [Text]) {
  language = Language(description)
  var scanner = Scanner(), model = Model(description)
  for line in lines {
    expect (line, found_in(scanner.scan(language, line))) == (line, model.scan(line))
  }
}

test "the scanner agrees with the model in any language" (
  rules: List<Rule>,
  lines: List<List<Part>>,
) {
  description = drawn.description_of(rules)
  expect_agreement(description, lines.map(parts => drawn.line_of(description, parts)))
}

// Returns every line of `size` pieces.
fn all_lines(pieces: [Str], size: Size) -> List<Text> {
  var lines: List<Text> = [""]
  for _ in 0..size {
    lines = lines.flat_map(line => pieces.map(piece => line + piece))
  }

  lines
}

test "it agrees on every short line, where a string's markers begin with each other" {
  escapes: List<Text?> = [none, "'", "''", "'^", "^"]
  style = StringStyle {
    open: "'",
    close: each("'", "''", "^'"),
    escape: each(escapes),
    multiline: each(false, true),
    one_character: each(false, true),
  }

  for line in all_lines(["'", "^", "+"], 5) + all_lines(["'", "+"], 8) {
    expect_agreement(Description { strings: [style] }, [line, "+"])
  }
}

test "it agrees on every short line, where a comment's markers begin with each other" {
  comment = BlockComment {
    open: each("#", "#|"),
    close: each("#", "#|", "|#"),
    nests: each(false, true),
  }

  for line in all_lines(["#", "|", "+"], 6) {
    expect_agreement(Description { block_comments: [comment] }, [line, "+"])
  }
}

test "it agrees on every short line, where a string's markers have letters at their ends" {
  escapes: List<Text?> = [none, "^", "o", "^o", "r'"]
  style = StringStyle {
    open: "'",
    close: each("r", "r'", "^r"),
    escape: each(escapes),
    multiline: each(false, true),
    one_character: each(false, true),
  }

  for line in all_lines(["'", "^", "o", "r"], 4) {
    expect_agreement(Description { strings: [style] }, ["'{line}", "r +"])
  }
}

test "it agrees on every short line, where a comment's markers have letters at their ends" {
  comment = BlockComment {
    open: each("o", "#o", "o#"),
    close: each("#", "é", "#é", "é#"),
    nests: each(false, true),
  }

  for line in all_lines(["#", "o", "é", "_", " "], 4) {
    expect_agreement(Description { block_comments: [comment] }, [comment.open, line, "é +"])
  }
}
