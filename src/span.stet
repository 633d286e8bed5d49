// Stretches of a line that know where they came from.

// Columns count Unicode code points, from 0.
pub type Span { pub readonly text: Str, pub readonly start: Size }
  claim @start + @text.size <= 1 << 56

// Returns the span of a whole line.
pub fn Span.new(line: Str) -> Span { Span { text: line, start: 0 } }

// Returns the column just after the span.
pub fn Span.end(self) -> Size { @start + @text.char_count() }

pub spec fn Span.has_columns(self, start: Int, end: Int) -> Bool {
  start == @start and end == @start + @text.char_count()
}

// Where a span was, which can be kept once its line is gone. `line` is the editor's number for it.
pub data Place { line: Size, start: Size, end: Size }

pub fn Span.place_on(self, line: Size) -> Place { Place { line, start: @start, end: @end() } }

// True if `outer` has this span's text at this span's columns.
pub spec fn Span.is_in(self, outer: Span) -> Bool {
  opaque
  first = @start - outer.start
  last = first + @text.char_count()
  0 <= first <= last <= utf8_chars(outer.text).size
    and utf8_chars(outer.text)[first..last] == utf8_chars(@text)
}

proof fn is_in_itself(span: Span) {
  about span.is_in(span)
  claim span.is_in(span)
}

proof fn part_of_part(inner: Span, middle: Span, outer: Span) {
  about inner.is_in(middle), middle.is_in(outer)
  claim if inner.is_in(middle) and middle.is_in(outer) { inner.is_in(outer) }
}

pub spec fn joined(spans: [Span]) -> [u8] { spans.flat_map(span => span.text.bytes) }

// True if the first `size` bytes are one or more whole characters.
pub spec fn is_cut(text: Str, size: Int) -> Bool { size > 0 and text.bytes.is_boundary(size) }

// Cuts the span into pieces. `first_size` is given the text that's left, and returns how many of
// its bytes go in the next piece.
pub inline fn Span.split(self, first_size: fn(Str) -> Size) -> List<Span> {
  claim joined(result) == @text.bytes
  claim every piece in result { piece.is_in(self) and not piece.text.is_empty() }

  var pieces = List<Span>(), rest = self
  while not rest.text.is_empty() {
    invariant joined(pieces) + rest.text.bytes == @text.bytes
    invariant rest.is_in(self)

    pieces.push(rest.take_first(first_size(rest.text)))
  }

  pieces
}

// Removes the first `size` bytes, and returns them.
pub fn Span.take_first(edit self, size: Size) -> Span {
  require @text.slice(0, size) is not none
  claim result.is_in(old self) and @is_in(old self)

  first = Span { text: @text[..size], start: @start }
  proof utf8_chars_cut(@text, size)
  self = Span { text: @text[size..], start: first.end() }
  first
}

// Removes whatever comes before the column, and returns it. That may be nothing.
pub fn Span.take_before(edit self, column: Size) -> Span {
  claim result.is_in(old self) and @is_in(old self)
  claim result.text.bytes + @text.bytes == (old @text).bytes
  claim result.has_columns(old @start, @start) and @end() == (old self).end()
  claim @start == min(max(column, old @start), @end())

  @take_first(@text.first_chars(column - @start).size)
}

pub fn Span.first_chars(self, count: Size) -> Span {
  claim result.is_in(self)

  text = @text.first_chars(count)
  proof utf8_chars_cut(@text, text.size)
  Span { text, start: @start }
}

// Returns the empty span that's just after this one.
pub fn Span.after(self) -> Span {
  claim result.is_in(self)

  Span { text: "", start: @end() }
}
