// A slow, plain account of which blocks are open, written from README.md. It keeps every statement,
// and knows what each line holds from how it was drawn.
import ./language { Description }
import ./protocol { DetailChoice, Line, Phrase, Request }
import ./samples { indented_description }
import ./session { Session }
import ./token { Shape }
import ./voice { Detail }

table Start | code: Str       | block_name: Str {
  nothing   | ""              | ""
  comment   | "/* if */"      | ""
  name      | "a if"          | ""
  value     | "a ="           | ""
  condition | "if a"          | "if"
  branch    | "else if a"     | "else if"
  function  | "def go"        | "def go"
  coroutine | "async def run" | "async def run"
}

type Width = Int where 0 <= it <= 4
type Mark = open(Shape) | close(Shape) | quote
type Fate = heard | quiet | discarded

// A line is usually one deeper than the last, so that blocks nest.
data Drawn { back: Width?, start: Start, marks: [Mark?; 2], fate: Fate, asks_where: Bool }

data Statement { number: Size, width: Size, block_name: Text }
data Bracket { number: Size, column: Size, shape: Shape }

type Model {
  statements: List<Statement> = [],
  brackets: List<Bracket> = [],
  is_in_string: Bool = false,
  width: Size = 0,
}

fn closer(shape: Shape) -> Text { `)]}`[Int(shape)..Int(shape) + 1] }

// Takes in a line, and returns the request that sends it.
fn Model.write(edit self, number: Size, drawn: Drawn) -> Request {
  @width = if drawn.back is some(back) { max(@width - back, 0) } else { @width + 1 }
  marks = drawn.marks.filter_map(mark => mark)
  has_code = drawn.start is not :nothing | :comment or not marks.is_empty()
  if has_code and not @is_in_string and @brackets.is_empty() {
    @statements.push(Statement { number, width: @width, block_name: drawn.start.block_name })
  }

  var text = " ".repeat(@width) + drawn.start.code
  for mark in marks {
    match mark {
      :quote => @is_in_string = not @is_in_string
      _ if @is_in_string => {}
      :open(shape) => @brackets.push(Bracket { number, column: text.size, shape })
      :close(shape) => if @brackets.find_last_where(open => open.shape == shape) is some(at) {
        if shape is :brace or at == @brackets.size - 1 { @brackets.truncate(at) }
      }
    }

    text += match mark {
      :quote => "'"
      :open(shape) => `([{`[Int(shape)..Int(shape) + 1]
      :close(shape) => closer(shape)
    }
  }

  :line(Line { number, text, quiet: drawn.fate is :quiet })
}

// A heading's block is open if there are statements after it, and all of them are deeper.
fn Model.open_headings(self) -> List<Statement> {
  @statements.reversed().filter(heading => {
    later = @statements.filter(statement => statement.number > heading.number)
    heading.block_name != "" and later.size > 0 and later.all(next => next.width > heading.width)
  })
}

fn session_with(indented_blocks: Bool, level: Detail) -> Session {
  var session = Session()
  _ = session.handle(:language(Description { ..indented_description(), indented_blocks }))
  _ = session.handle(:detail(DetailChoice { level }))
  session
}

fn shown(text: Str, line: Int, start: Int, end: Int) -> Text { "{text} ({line}, {start}-{end})" }

fn queued(session: Session) -> List<Text> {
  session.queue.waiting.map(phrase => shown(phrase.text, phrase.line, phrase.start, phrase.end))
}

// Returns the phrases that the request queues, and then sends or discards them.
fn phrases_for(edit session: Session, request: Request, fate: Fate = :heard) -> List<Text> {
  _ = session.handle(request)
  phrases = queued(session)
  if fate is :discarded { _ = session.handle(:interrupt) }
  while session.queue.can_send() { _ = session.next_batch() }
  phrases
}

// Without marks, every line of code is a statement, so blocks go deeper.
fn plain_or_marked(lines: [Drawn], has_marks: Bool) -> List<Drawn> {
  lines.map(drawn => if has_marks { drawn } else { Drawn { ..drawn, marks: [none, none] } })
}

// Returns what a line's phrases become once keywords no longer name braces.
fn without_keyword_names(phrases: [Text]) -> List<Text> {
  var kept = List<Text>()
  for at, phrase in phrases {
    (said, place) = phrase.cut('(')
    is_keyword = said.words().get(1) is some("if" | "else" | "async" | "def")
    if is_keyword and said.starts_with("closes") and phrases[at - 1].starts_with("close brace") {
      continue
    }

    ends_keyword = is_keyword and said.starts_with("end")
    kept.push(
      if ends_keyword and place is some(columns) { "close brace ({columns}" } else { phrase }
    )
  }

  kept
}

// The second session has no indented blocks, and is never asked where it is.
test "keywords end just the indented blocks, and asking where changes no line's phrases" (
  lines: List<Drawn>,
  level: Detail,
) {
  var model = Model {}, session = session_with(true, level), plain = session_with(false, level)
  for number, drawn in plain_or_marked(lines, each(false, true)) {
    before = model.open_headings()
    request = model.write(number, drawn)
    after = model.open_headings()
    own = without_keyword_names(phrases_for(edit plain, request, drawn.fate))
    actual = phrases_for(edit session, request, drawn.fate)
    if drawn.asks_where { _ = phrases_for(edit session, :where, drawn.fate) }
    if drawn.fate is :quiet {
      expect actual.is_empty()
      continue
    }

    verb = if level is :full { "closes" } else { "end" }
    var notes =
      before.filter(block => not after.has(block)).map(block => "{verb} {block.block_name}")
    if level is :brief { notes = copy notes.last_items(1) }
    if own[0].starts_with("indent at") and after.size > 0 {
      notes.push("inside {after[0].block_name}")
    }

    split = if own[0].cut(' ').0 is "indent" | "outdent" { 1 } else { 0 }
    expect actual
      == own[..split] + notes.map(note => shown(note, number, 0, model.width)) + own[split..]
  }
}

// Closes the bracket, and words what that says as an answer to `where`.
fn words_by_closing(edit session: Session, shape: Shape) -> Text {
  phrases = phrases_for(edit session, :line(Line { number: 0, text: closer(shape) }))
  words = phrases[phrases.size - 1].cut_text(" (").0
  "inside " + (words.strip_prefix("end ") else words.trim_prefix("close "))
}

test "where gives or counts every open block, innermost first, and none that has ended" (
  lines: List<Drawn>,
  level: Detail,
) {
  var model = Model {}, session = session_with(true, level)
  for number, drawn in plain_or_marked(lines, each(false, true)) {
    _ = phrases_for(edit session, model.write(number, drawn), drawn.fate)

    var closing = copy session, open = List<Phrase>()
    _ = closing.handle(:detail(DetailChoice { level: :brief }))
    if model.is_in_string {
      _ = closing.handle(:line(Line { number, text: "'", quiet: true }))
    }

    for Bracket { number: line, column, shape } in model.brackets.reversed() {
      text = words_by_closing(edit closing, shape)
      open.push(Phrase { line, start: column, end: column + 1, text, last: false })
    }

    for Statement { number: line, width, block_name } in model.open_headings() {
      end = width + block_name.cut(' ').0.size
      open.push(Phrase { line, start: width, end, text: "inside {block_name}", last: false })
    }

    if open.size > 20 { open[20].text = "{open.size - 20} more" }
    var expected =
      open.first_items(21).map(said => shown(said.text, said.line, said.start, said.end))
    if open.is_empty() { expected.push("top level (0, 0-0)") }
    expect phrases_for(edit session, :where) == expected
  }
}
