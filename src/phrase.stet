// What is said about a part of a line.
import ./span { Span }
import ./spelling { Topic, read_back }
import ./token { Shape }

// A note is a remark about its span, and doesn't stand for any of the line's text.
pub data Phrase { text: Text, span: Span, is_note: Bool = false }

pub fn note(topic: Topic, details: Str, span: Span) -> Phrase {
  from span
  claim result.span == span and result.is_note and are_exact([result])

  Phrase { text: spelling.announce(topic, details), span, is_note: true }
}

pub fn missing_bracket(shape: Shape, span: Span) -> Phrase {
  note(:missing, "close {shape.name}", span)
}

// True if the line has each phrase's source at that phrase's columns.
pub spec fn point_into(phrases: [Phrase], line: Span) -> Bool {
  every phrase in phrases { phrase.span.is_in(line) }
}

// The source text that the phrase stands for.
pub spec fn Phrase.source(self) -> [u8] {
  if @is_note { [] } else { @span.text.bytes }
}

pub spec fn sources(phrases: [Phrase]) -> [u8] { phrases.flat_map(phrase => phrase.source()) }

// True if each phrase's words are enough to tell what it stands for.
pub spec fn are_exact(phrases: [Phrase]) -> Bool {
  every phrase in phrases {
    read_back(phrase.text) returns _ and read_back(phrase.text).bytes == phrase.source()
  }
}

// Columns can't be heard, so only the words count.
pub spec fn sound_alike(a: [Phrase], b: [Phrase]) -> Bool {
  a.size == b.size and every i in 0..a.size { a[i].text == b[i].text }
}

pub proof fn sound_decides_source(a: [Phrase], b: [Phrase]) {
  claim if are_exact(a) and are_exact(b) and sound_alike(a, b) { sources(a) == sources(b) }

  if are_exact(a) and are_exact(b) and sound_alike(a, b) {
    flat_map_same(a, phrase => phrase.source(), b, phrase => phrase.source())
  }
}
