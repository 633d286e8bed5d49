// What is said about a span of a line. delivery.stet turns each utterance into a phrase.
import ./span { Span }
import ./spelling { Topic, read_back }
import ./token { Shape }

// A note is a remark about its span, and doesn't stand for any of the line's text.
pub data Utterance { text: Text, span: Span, is_note: Bool = false }

pub fn note(topic: Topic, details: Str, span: Span) -> Utterance {
  from span
  claim result.span == span and result.is_note and are_exact([result])

  Utterance { text: spelling.announce(topic, details), span, is_note: true }
}

pub fn missing_bracket(shape: Shape, span: Span) -> Utterance {
  note(:missing, "close {shape.name}", span)
}

// True if the line has each utterance's source at that utterance's columns.
pub spec fn point_into(utterances: [Utterance], line: Span) -> Bool {
  every utterance in utterances { utterance.span.is_in(line) }
}

// The source text that the utterance stands for.
pub spec fn Utterance.source(self) -> [u8] {
  if @is_note { [] } else { @span.text.bytes }
}

pub spec fn sources(utterances: [Utterance]) -> [u8] { utterances.flat_map(said => said.source()) }

// True if each utterance's words are enough to tell what it stands for.
pub spec fn are_exact(utterances: [Utterance]) -> Bool {
  every utterance in utterances {
    read_back(utterance.text) returns _ and read_back(utterance.text).bytes == utterance.source()
  }
}

// Columns can't be heard, so only the words count.
pub spec fn sound_alike(a: [Utterance], b: [Utterance]) -> Bool {
  a.size == b.size and every i in 0..a.size { a[i].text == b[i].text }
}

pub proof fn sound_decides_source(a: [Utterance], b: [Utterance]) {
  claim if are_exact(a) and are_exact(b) and sound_alike(a, b) { sources(a) == sources(b) }

  if are_exact(a) and are_exact(b) and sound_alike(a, b) {
    flat_map_same(a, said => said.source(), b, said => said.source())
  }
}
