// Finds the pairs of brackets that hold nothing, or only spaces and tabs.
import ./pairs { Pairing }
import ./span { Span }
import ./token { Token, are_in_order, brackets_are_visible }

// True if these tokens are the two brackets of an empty pair.
pub spec fn is_empty_pair(line: Str, tokens: [Token], open: Int, close: Int) -> Bool {
  pairs.fit_together(tokens, open, close)
    and every column in tokens[open].span.start + 1..tokens[close].span.start {
      utf8_chars(line).get(column) is some(' ' | '\t')
    }
}

// True if only the brackets of empty pairs have spans, and each is that of its pair.
pub spec fn are_sound(spans: [Span?], line: Span, tokens: [Token], pairings: [Pairing?]) -> Bool {
  spans.size == tokens.size and pairings.size == tokens.size and every at in 0..spans.size {
    if spans[at] is some(span) {
      span.is_in(line)
        and pairings[at] is some(pairing)
        and if at < pairing.partner {
          is_empty_pair(line.text, tokens, at, pairing.partner)
            and span.has_columns(tokens[at].span.start, tokens[pairing.partner].span.start + 1)
        } else {
          is_empty_pair(line.text, tokens, pairing.partner, at)
        }
    }
  }
}

// True if the brackets of every empty pair are partners, and the first has a span.
pub spec fn miss_none(spans: [Span?], line: Span, tokens: [Token], pairings: [Pairing?]) -> Bool {
  spans.size == tokens.size and pairings.size == tokens.size and every open in 0..tokens.size {
    every close in 0..tokens.size {
      if is_empty_pair(line.text, tokens, open, close) {
        pairings[open]?.partner == close and spans[open] is not none
      }
    }
  }
}

// Returns an entry for each token. Both brackets of an empty pair get the span of the whole pair.
pub fn find(line: Span, tokens: [Token], pairings: [Pairing?]) -> List<Span?> {
  from line
  proved require line.start == 0 and are_in_order(tokens)
  proved require brackets_are_visible(tokens, line.text)
  proved require pairs.are_sound(pairings, tokens)
    and pairs.join_neighbors(pairings, tokens, tokens.size)
  claim are_sound(result, line, tokens, pairings) and miss_none(result, line, tokens, pairings)

  // The brackets of an operator such as `[|]` are neighboring tokens, so only the text can tell.
  chars = line.text.char_list()
  var spans: List<Span?> = List.filled(tokens.size, none), rest = line
  for at, token in tokens {
    invariant rest.is_in(line) and rest.end() == line.end()
    invariant every later in at..tokens.size { rest.start <= tokens[later].span.start }
    invariant are_sound(spans, line, tokens, pairings)
    invariant every earlier in 0..at {
      if pairings[earlier] is some(pair)
          and is_empty_pair(line.text, tokens, earlier, pair.partner) {
        spans[earlier] is not none
      }
    }

    pairing = pairings[at] else continue
    if pairing.partner < at { continue }
    (open, close) = (token.span.start, tokens[pairing.partner].span.start)
    if chars[open + 1..close].any(c => c is not ' ' | '\t') { continue }

    _ = rest.take_before(open)
    span = rest.first_chars(close + 1 - open)
    spans[at] = span
    spans[pairing.partner] = span
  }

  spans
}
