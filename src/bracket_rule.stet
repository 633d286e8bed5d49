// Decides what each bracket says, at every level of detail. concise.stet and exact.stet word it.
import ./brackets { Ending }
import ./document { Reading }
import ./span { Span }
import ./voice { Detail }

pub type Mention =
  | silent
  | empty_pair(Span)     // It speaks for the whole pair.
  | shape_only           // It's just "open paren" or "close paren", say.
  | ending(read Ending)  // It says what it ends, or that it's unmatched.

// `at` is the bracket's position among the line's tokens.
pub fn mention_of(reading: Reading, at: Size, detail: Detail) -> Mention {
  require at < reading.tokens.size

  token = reading.tokens[at]
  if reading.empty_pairs[at] is some(pair) {
    return if token.kind is :open(_) { :empty_pair(pair) } else { :silent }
  }

  // Only a bracket with a partner on its line may be left out. At normal detail, a pair is worth
  // hearing if it marks a block or groups an operator, but an operator's wording stands for any
  // bracket in it.
  if reading.pairings[at] is some(pairing) {
    is_brace = token.kind is :open(:brace) | :close(:brace)
    is_spoken = match detail {
      :brief => false
      :normal => (is_brace or pairing.holds_operator) and not token.is_in_operator
      :full => true
    }

    if not is_spoken { return :silent }

    // She has only just heard what a paren or a square bracket belongs to.
    if not is_brace { return :shape_only }
  }

  if token.kind is :close(_) and reading.endings[at] is some(ending) { return :ending(ending) }
  :shape_only
}
