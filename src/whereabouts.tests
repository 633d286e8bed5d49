import ./reader { document_after }

// Returns how many phrases there are inside this many parentheses, and those marked as last.
fn answer_at(depth: Size) -> (Int, Text) {
  phrases = answer(document_after(["(".repeat(depth)]), Voice {})
  (phrases.size, phrases.filter(phrase => phrase.last).map(phrase => phrase.text).join(", "))
}

test answer_at {
  0  => (1, "top level")
  1  => (1, "inside paren")
  20 => (20, "inside paren")
  21 => (21, "1 more")
  22 => (21, "2 more")
}
