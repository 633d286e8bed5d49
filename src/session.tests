import ./language { BlockComment }
import ./protocol { DetailChoice, Pace, Spoken }
import ./samples { indented_description }
import ./voice { Detail }

type Few = Int where 0 <= it <= 3
type Step = line(extra_words: Few) | pace(Few?) | speak(Few) | send | interrupt

// The model has the lines of the phrases that are owed, and the ids that the synthesizer holds.
test "phrases are sent once, in order, at the editor's pace, and never after an interrupt" (
  steps: List<Step>,
) {
  var session = Session(), owed = List<Size>(), unspoken = List<Size>(), ahead: Size? = none
  for number, step in steps {
    match step {
      :line(extra_words) => {
        expect session.handle(:line(Line { number, text: "a" + " b".repeat(extra_words) })) is none
        owed.grow_by(1 + extra_words, number)
      }
      :pace(limit) => {
        if ahead is none { unspoken.clear() }
        ahead = limit
        expect session.handle(:pace(Pace { ahead })) == :ok
      }
      :speak(index) => if unspoken.get(index) is some(id) {
        expect session.handle(:spoken(Spoken { id })) is none
        unspoken.remove_range(0, index + 1)
      }
      :send => {
        batch = phrases_in(session.next_batch())
        room = if ahead is some(limit) { max(limit - unspoken.size, 0) } else { max_batch_phrases }
        expect batch.map(phrase => phrase.line) == owed.first_items(room)
        owed.remove_range(0, batch.size)
        unspoken.append(batch.map(phrase => phrase.id))
      }
      :interrupt => {
        expect session.handle(:interrupt) is some(:interrupted(reply))
          and reply.discarded == owed.size
        owed.clear()
        unspoken.clear()
      }
    }
  }
}

fn phrases_in(replies: [Reply]) -> List<Phrase> {
  replies.map(reply => if reply is :phrase(phrase) { phrase } else { panic("not a phrase") })
}

test "a full queue refuses a line, but still follows its brackets" {
  var session = Session()
  for number in 1..=2 {
    expect session.handle(:line(Line { number, text: "+".repeat(65_536) })) is none
  }

  reply = session.handle(:line(Line { number: 3, text: `colors = {` }))
  expect reply is some(:error(Refusal { code: :queue_full, line: some(3), .. }))

  _ = session.handle(:interrupt)
  expect session.handle(:line(Line { number: 4, text: "}" })) is none
  expect phrases_in(session.next_batch()).map(phrase => phrase.text) == ["end colors"]
}

test "indentation that a full queue refuses is given by the next line" {
  var session = Session()
  for number in 1..=2 {
    expect session.handle(:line(Line { number, text: "+".repeat(65_536) })) is none
  }

  reply = session.handle(:line(Line { number: 3, text: "  a" }))
  expect reply is some(:error(Refusal { code: :queue_full, .. }))

  _ = session.handle(:interrupt)
  expect session.handle(:line(Line { number: 4, text: "  b" })) is none
  expect phrases_in(session.next_batch()).map(phrase => phrase.text) == ["indent at 2", "b"]
}

test "a line that a full queue refuses still opens and ends indented blocks" {
  var editor = Editor(:normal)
  _ = editor.session.handle(:language(indented_description()))
  editor.make(:fill_queue)
  for number, text in ["def go", " if a", "  b", " c"] {
    reply = editor.session.handle(:line(Line { number, text }))
    expect reply is some(:error(Refusal { code: :queue_full, .. }))
  }

  editor.make(:interrupt)
  expect editor.session.handle(:line(Line { number: 4, text: " d" })) is none
  expect phrases_in(editor.session.next_batch()).map(phrase => phrase.text)
    == ["indent at 1", "inside def go", "d"]
}

test "a full queue refuses where, and names no line" {
  var editor = Editor(:normal)
  editor.make(:fill_queue)
  reply = editor.session.handle(:where) else panic("there's no reply")
  expect reply.encode().trim()
    == `{"type":"error","code":"queue_full","message":"too many phrases are waiting"}`
  expect editor.session.queue.waiting.size == 1
}

test "answers to where can fill the queue, and a line that's then refused is owed its indentation" {
  var editor = Editor(:normal)
  _ = editor.session.handle(:line(Line { number: 0, text: "(".repeat(20), quiet: true }))
  while not editor.session.queue.is_full() { expect editor.session.handle(:where) is none }

  reply = editor.session.handle(:line(Line { number: 1, text: "  a" }))
  expect reply is some(:error(Refusal { code: :queue_full, .. }))

  editor.make(:interrupt)
  editor.make(:line(:comment(2)))
  expect phrases_in(editor.session.next_batch()).map(phrase => phrase.text)
    == ["indent at 2", "a", "comment"]
}

// After a `comment`, the next line begins inside it.
type Content = code(indent: Few) | comment(indent: Few) | blank

type Move =
  | line(Content)
  | quiet_line(Content)
  | fill_queue
  | pace(Few?)
  | send
  | speak(Few)
  | interrupt
  | restart(by_language: Bool)

// `widths` has each line's own indentation, if it has any. The synthesizer holds `unspoken`, and
// the editor has reported the ids up to `reported`.
type Editor {
  session: Session = Session(),
  is_paced: Bool = false,
  is_in_comment: Bool = false,
  widths: List<Int?> = [],
  unspoken: List<Phrase> = [],
  reported: Size = 0,
  heard: List<Phrase> = [],
}

fn Editor.new(level: Detail) -> Editor {
  var editor = Editor {}
  editor.make(:restart(true))
  _ = editor.session.handle(:detail(DetailChoice { level }))
  editor
}

fn Editor.make(edit self, move: Move) {
  match move {
    :line(content) => @write(content, false)
    :quiet_line(content) => @write(content, true)
    :fill_queue => if not @session.queue.is_full() {
      text = "filler. ".repeat(1 << 20)
      @session.queue.append([Phrase { line: 0, start: 0, end: 0, text, last: true }])
    }
    :pace(ahead) => {
      @is_paced = ahead is not none
      _ = @session.handle(:pace(Pace { ahead }))
    }
    :send => @unspoken.append(phrases_in(@session.next_batch()))
    :speak(index) => if index < @unspoken.size {
      @reported = @unspoken[index].id
      _ = @session.handle(:spoken(Spoken { id: @reported }))
      @listen(index + 1)
    }
    :interrupt => {
      // With no pace, the server has to trust that she heard what she was sent.
      if not @is_paced { @listen(@unspoken.size) }
      @unspoken.clear()
      _ = @session.handle(:interrupt)
    }
    :restart(by_language) => {
      description = Description { block_comments: [BlockComment { open: "/*", close: "*/" }] }
      _ = @session.handle(if by_language { :language(description) } else { :restart })
      @is_in_comment = false
    }
  }
}

fn Editor.write(edit self, content: Content, quiet: Bool) {
  var text = " ", width: Int? = none
  if content is :code(indent) | :comment(indent) {
    if not @is_in_comment { width = indent }
    @is_in_comment = content is :comment(_)
    text = " ".repeat(indent) + if @is_in_comment { "a /*" } else { "a */" }
  }

  _ = @session.handle(:line(Line { number: @widths.size, text, quiet }))
  @widths.push(width)
}

fn Editor.listen(edit self, count: Size) {
  @heard.extend(@unspoken[..count].filter(phrase => not phrase.text.starts_with("filler")))
  @unspoken.remove_range(0, count)
}

fn is_announcement(phrase: Phrase) -> Bool { phrase.text.cut(' ').0 is "indent" | "outdent" }

// A restart is left out, since it asks the server to forget what she has heard.
test "whenever she hears a line, the last indentation that she heard is that line's" (
  moves: List<Move>,
  level: Detail,
) {
  var editor = Editor(level), believed = "0"
  ending: List<Move> = [:pace(none), :send, :line(:code(each(0..=2))), :send]
  for move in moves.filter(move => move is not :restart(_)) + ending { editor.make(move) }

  editor.listen(editor.unspoken.size)
  for phrase in editor.heard {
    if is_announcement(phrase) { believed = phrase.text.cut_last(' ').1 else "" }
    if editor.widths[phrase.line] is some(width) { expect believed == "{width}" }
  }
}

// The model keeps the id of every announcement since the last restart.
test "a line gives its indentation if that has changed or went unheard, and not otherwise" (
  moves: List<Move>,
  level: Detail,
) {
  var editor = Editor(level), width = 0, is_owed = false, announced = List<Size>()
  for move in moves {
    (sent, last_id) = (editor.session.queue.sent, editor.session.queue.last_id())
    editor.make(move)
    match move {
      :line(_) | :quiet_line(_) => {
        queued = editor.session.queue.waiting.filter(phrase => phrase.id > last_id)
        own = editor.widths[editor.widths.size - 1]
        var expected = List<Text>()
        if own is some(next) and queued.is_empty() {
          is_owed = is_owed or next != width
        } else if own is some(next) and (is_owed or next != width) {
          words = if is_owed {
            "indent at"
          } else if next > width {
            "indent to"
          } else {
            "outdent to"
          }

          expected.push("{words} {next}")
          expect is_announcement(queued[0]) and (queued[0].start, queued[0].end) == (0, next)
          announced.push(queued[0].id)
          is_owed = false
        }

        expect queued.filter(is_announcement).map(phrase => phrase.text) == expected
        width = own else width
      }
      :interrupt => if announced.any(
        id => id > sent or (editor.is_paced and id > editor.reported)
      ) {
        is_owed = true
      }
      :restart(_) => (width, is_owed, announced) = (0, false, [])
      :fill_queue | :pace(_) | :send | :speak(_) => {}
    }
  }
}
