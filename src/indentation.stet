// Measures indentation, and notices when it changes.
import ./language { TabWidth, max_tab_width }
import ./span { Span }
import ./token { Token }

// It's `unknown` if she missed a change, since the width that she last heard may be any other.
pub type Change = deeper | shallower | unknown

// `span` is the line's leading spaces and tabs, and `width` is how far they reach on a screen. It
// has no `change` if that's the width that she already knows.
pub data Indent { width: Int, span: Span, change: Change? }

pub spec fn Indent.is_announced_by(self, words: Str) -> Bool {
  match @change {
    some(:deeper) => words == "indent to {@width}"
    some(:shallower) => words == "outdent to {@width}"
    some(:unknown) => words == "indent at {@width}"
    none => false
  }
}

// What became of the latest change. It's `unconfirmed` from when its announcement is queued, with
// that id, until the editor reports it as spoken.
pub type Hearing = heard | unconfirmed(id: Size) | unheard

// Blank lines have no indentation of their own, and nor do lines that begin inside a comment or a
// string.
pub spec fn is_present(tokens: [Token]) -> Bool {
  any at, token in tokens {
    token.kind is not :space
      and not token.kind.is_enclosed()
      and every earlier in 0..at { tokens[earlier].kind is :space }
  }
}

// Returns a line's own indentation, if it has any. `known_width` is the one before it, or none if
// she missed that.
pub fn measure(line: Span, tokens: [Token], tab_width: TabWidth, known_width: Int?) -> Indent? {
  from line
  claim if result is some(found) { found.span.is_in(line) }

  first = try tokens.find_where(token => token.kind is not :space)
  if tokens[first].kind is :region_text(_) | :region_end(_, _) { return none }

  span = line.first_chars(tokens[first].span.start)
  width = width_of(span.text, tab_width)
  Indent { width, span, change: change_between(known_width, width) }
}

fn change_between(known_width: Int?, width: Int) -> Change? {
  known = known_width else return :unknown
  if width == known { return none }
  if width > known { :deeper } else { :shallower }
}

fn width_of(indent: Str, tab_width: TabWidth) -> Int {
  var width = 0
  for at, byte in indent.bytes {
    // This is why the width can't overflow.
    invariant 0 <= width <= at * max_tab_width

    width += if byte == '\t' { tab_width - width % tab_width } else { 1 }
  }

  width
}
