// Tells her which blocks she's in, when she asks.
import ./document { Document, OpenBlock }
import ./protocol { Phrase }
import ./span { Place }
import ./voice { Voice }

const max_named_blocks = 20

spec fn points_to(phrase: Phrase, place: Place) -> Bool {
  phrase.line == place.line and phrase.start == place.start and phrase.end == place.end
}

// The phrases have no ids until they're queued.
pub fn answer(document: Document, voice: Voice) -> List<Phrase> {
  claim every at, phrase in result { phrase.id == 0 and phrase.last == (at == result.size - 1) }

  // Each open block is given or counted, innermost first, and nothing else is.
  spec open = document.open_blocks()
  claim if open.is_empty() {
    result == [Phrase { line: 0, start: 0, end: 0, text: "top level", last: true }]
  } else {
    result.size == min(open.size, 21) and every at, phrase in result {
      block = open[open.size - 1 - at]
      points_to(phrase, block.place)
        and if at < 20 {
          phrase.text == say_block(block, voice)
        } else {
          phrase.text == "{open.size - 20} more"
        }
    }
  }

  depth = document.depth()
  if depth == 0 {
    return [Phrase { line: 0, start: 0, end: 0, text: "top level", last: true }]
  }

  count = min(depth, max_named_blocks + 1)
  List.filled_by(count, at => {
    block = document.open_block(at)
    Place { line, start, end } = block.place
    text = if at < max_named_blocks { say_block(block, voice) } else { "{depth - at} more" }
    Phrase { line, start, end, text, last: at == count - 1 }
  })
}

fn say_block(block: OpenBlock, voice: Voice) -> Text {
  name = voice.say_label(block.label)
  match block.shape {
    some(shape) if block.label.is_empty() => "inside {shape.name}"
    none | some(:brace) => "inside {name}"
    some(shape) => "inside {shape.name} of {name}"
  }
}
