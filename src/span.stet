// Stretches of a line that know where they came from.

// Columns count Unicode code points, from 0.
pub data Span { text: Str, start: Size = 0 }

// Returns the column just after the span.
pub fn Span.end(self) -> Size { @start + @text.char_count() }

pub spec fn joined(spans: [Span]) -> [u8] { spans.flat_map(span => span.text.bytes) }

// Cuts the span into pieces. `first_size` is given the text that's left, and returns how many of
// its bytes go in the next piece.
pub fn Span.split(self, first_size: fn(Str) -> Size) -> List<Span> {
  claim joined(result) == @text.bytes

  var pieces = List<Span>(), rest = self
  while not rest.text.is_empty() {
    invariant joined(pieces) + rest.text.bytes == @text.bytes

    pieces.push(rest.take_first(first_size(rest.text)))
  }

  pieces
}

// Removes the first `size` bytes, and returns them.
pub fn Span.take_first(edit self, size: Size) -> Span {
  require 0 < size <= @text.size

  first = Span { text: @text[..size], start: @start }
  self = Span { text: @text[size..], start: first.end() }
  first
}
