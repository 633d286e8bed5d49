// Finds the pairs of brackets that hold nothing, or only spaces and tabs.
import ./pairs { Pairing }
import ./span { Span }
import ./token { Token }

// Returns an entry for each token. Both brackets of an empty pair get the span of the whole pair.
pub fn find(line: Span, tokens: [Token], pairings: [Pairing?]) -> List<Span?> {
  from line

  // The brackets of an operator such as `[|]` are neighboring tokens, so only the text can tell.
  chars = line.text.char_list()
  var spans: List<Span?> = List.filled(tokens.size, none), rest = line
  for at, token in tokens {
    pairing = pairings[at] else continue
    if pairing.partner < at { continue }
    (open, close) = (token.span.start, tokens[pairing.partner].span.start)
    if chars[open + 1..close].any(c => c is not ' ' | '\t') { continue }

    _ = rest.take_before(open)
    span = rest.first_chars(close + 1 - open)
    spans[at] = span
    spans[pairing.partner] = span
  }

  spans
}
