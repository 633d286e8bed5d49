// What is said about a part of a line.
import ./span { Span }
import ./spelling { read_back }

pub data Phrase { text: Text, span: Span }

// The source text that the phrase stands for.
pub spec fn Phrase.source(self) -> [u8] { @span.text.bytes }

pub spec fn sources(phrases: [Phrase]) -> [u8] { phrases.flat_map(phrase => phrase.source()) }

// True if each phrase's words are enough to tell what it stands for.
pub spec fn are_exact(phrases: [Phrase]) -> Bool {
  every phrase in phrases {
    read_back(phrase.text) returns _ and read_back(phrase.text).bytes == phrase.source()
  }
}

// Columns can't be heard, so only the words count.
pub spec fn sound_alike(a: [Phrase], b: [Phrase]) -> Bool {
  a.size == b.size and every i in 0..a.size { a[i].text == b[i].text }
}

pub proof fn sound_decides_source(a: [Phrase], b: [Phrase]) {
  claim if are_exact(a) and are_exact(b) and sound_alike(a, b) { sources(a) == sources(b) }

  if are_exact(a) and are_exact(b) and sound_alike(a, b) {
    flat_map_same(a, phrase => phrase.source(), b, phrase => phrase.source())
  }
}
