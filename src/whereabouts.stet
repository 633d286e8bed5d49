// Tells her which blocks she's in, when she asks.
import ./document { Document, OpenBlock }
import ./protocol { Phrase }
import ./span { Place }
import ./voice { Voice }

const max_named_blocks = 20

// The phrases have no ids until they're queued.
pub fn answer(document: Document, voice: Voice) -> List<Phrase> {
  depth = document.depth()
  if depth == 0 {
    return [Phrase { line: 0, start: 0, end: 0, text: "top level", last: true }]
  }

  count = min(depth, max_named_blocks + 1)
  List.filled_by(count, at => {
    block = document.open_block(at)
    Place { line, start, end } = block.place
    text = if at < max_named_blocks { say_block(block, voice) } else { "{depth - at} more" }
    Phrase { line, start, end, text, last: at == count - 1 }
  })
}

fn say_block(block: OpenBlock, voice: Voice) -> Text {
  name = voice.say_label(block.label)
  match block.shape {
    some(shape) if block.label.is_empty() => "inside {shape.name}"
    none | some(:brace) => "inside {name}"
    some(shape) => "inside {shape.name} of {name}"
  }
}
