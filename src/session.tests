import ./protocol { Pace, Spoken }

type Few = Int where 0 <= it <= 3
type Step = line(extra_words: Few) | pace(Few?) | speak(Few) | send | interrupt

// The model has the lines of the phrases that are owed, and the ids that the synthesizer holds.
test "phrases are sent once, in order, at the editor's pace, and never after an interrupt" (
  steps: List<Step>,
) {
  var session = Session(), owed = List<Size>(), unspoken = List<Size>(), ahead: Size? = none
  for number, step in steps {
    match step {
      :line(extra_words) => {
        expect session.handle(:line(Line { number, text: "a" + " b".repeat(extra_words) })) is none
        owed.grow_by(1 + extra_words, number)
      }
      :pace(limit) => {
        if ahead is none { unspoken.clear() }
        ahead = limit
        expect session.handle(:pace(Pace { ahead })) == :ok
      }
      :speak(index) => if unspoken.get(index) is some(id) {
        expect session.handle(:spoken(Spoken { id })) is none
        unspoken.remove_range(0, index + 1)
      }
      :send => {
        batch = phrases_in(session.next_batch())
        room = if ahead is some(limit) { max(limit - unspoken.size, 0) } else { max_batch_phrases }
        expect batch.map(phrase => phrase.line) == owed.first_items(room)
        owed.remove_range(0, batch.size)
        unspoken.append(batch.map(phrase => phrase.id))
      }
      :interrupt => {
        expect session.handle(:interrupt) is some(:interrupted(reply))
          and reply.discarded == owed.size
        owed.clear()
        unspoken.clear()
      }
    }
  }
}

fn phrases_in(replies: [Reply]) -> List<Phrase> {
  replies.map(reply => if reply is :phrase(phrase) { phrase } else { panic("not a phrase") })
}

test "a full queue refuses a line, but still follows its brackets" {
  var session = Session()
  for number in 1..=2 {
    expect session.handle(:line(Line { number, text: "+".repeat(65_536) })) is none
  }

  reply = session.handle(:line(Line { number: 3, text: `colors = {` }))
  expect reply is some(:error(Refusal { code: :queue_full, line: some(3), .. }))

  _ = session.handle(:interrupt)
  expect session.handle(:line(Line { number: 4, text: "}" })) is none
  expect phrases_in(session.next_batch()).map(phrase => phrase.text) == ["end colors"]
}

test "indentation that a full queue refuses is given by the next line" {
  var session = Session()
  for number in 1..=2 {
    expect session.handle(:line(Line { number, text: "+".repeat(65_536) })) is none
  }

  reply = session.handle(:line(Line { number: 3, text: "  a" }))
  expect reply is some(:error(Refusal { code: :queue_full, .. }))

  _ = session.handle(:interrupt)
  expect session.handle(:line(Line { number: 4, text: "  b" })) is none
  expect phrases_in(session.next_batch()).map(phrase => phrase.text) == ["indent at 2", "b"]
}
