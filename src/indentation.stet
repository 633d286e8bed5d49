// Measures indentation, and notices when it changes.
import ./language { TabWidth, max_tab_width }
import ./span { Span }
import ./token { Token }

// `span` is the line's leading spaces and tabs, and `width` is how far they reach on a screen.
pub data IndentChange { is_deeper: Bool, width: Int, span: Span }

// Returns how a line's indentation differs from `previous_width`. Blank lines have none to speak
// of, and nor do lines that begin inside a comment or a string.
pub fn change(
  line: Span,
  tokens: [Token],
  previous_width: Int,
  tab_width: TabWidth,
) -> IndentChange? {
  from line
  claim if result is some(found) { found.span.is_in(line) }

  first = try tokens.find_where(token => token.kind is not :space)
  if tokens[first].kind is :region_text(_) | :region_end(_, _) { return none }

  span = line.first_chars(tokens[first].span.start)
  width = width_of(span.text, tab_width)
  if width == previous_width { return none }
  IndentChange { is_deeper: width > previous_width, width, span }
}

fn width_of(indent: Str, tab_width: TabWidth) -> Int {
  var width = 0
  for at, byte in indent.bytes {
    // This is why the width can't overflow.
    invariant 0 <= width <= at * max_tab_width

    width += if byte == '\t' { tab_width - width % tab_width } else { 1 }
  }

  width
}
