// Finds the brackets that are matched within one line. Only these may go unspoken.
import ./token { Token }

// What is known about a bracket that has a partner. An operator that's inside a further pair
// doesn't count toward `holds_operator`.
pub data Pairing { partner: Size, holds_operator: Bool }

data Opener { at: Size, holds_operator: Bool = false }

// True if the token at `close` could end the one at `open`.
pub spec fn fit_together(tokens: [Token], open: Int, close: Int) -> Bool {
  0 <= open < close < tokens.size
    and tokens[open].kind is :open(opened)
    and tokens[close].kind is :close(closed)
    and opened == closed
}

// True if partners fit together, and no bracket is the partner of two others.
spec fn are_mutual(pairings: [Pairing?], tokens: [Token]) -> Bool {
  pairings.size == tokens.size and every at in 0..pairings.size {
    if pairings[at] is some(pairing) {
      (fit_together(tokens, at, pairing.partner) or fit_together(tokens, pairing.partner, at))
        and pairings[pairing.partner] is some(other)
        and other.partner == at
    }
  }
}

// True if every bracket inside a pair has its own partner inside that pair, so no pairs cross.
spec fn are_nested(pairings: [Pairing?], tokens: [Token]) -> Bool {
  pairings.size == tokens.size and every open in 0..pairings.size {
    every inner in open + 1..pairings.size {
      if pairings[open] is some(outer) and inner < outer.partner and tokens[inner].is_bracket() {
        pairings[inner] is some(pairing) and open < pairing.partner < outer.partner
      }
    }
  }
}

pub spec fn are_sound(pairings: [Pairing?], tokens: [Token]) -> Bool {
  are_mutual(pairings, tokens) and are_nested(pairings, tokens)
}

// True if, among the first `count` tokens, two that fit together with no bracket between them are
// partners.
pub spec fn join_neighbors(pairings: [Pairing?], tokens: [Token], count: Int) -> Bool {
  pairings.size == tokens.size and every close in 0..count {
    every open in 0..close {
      if fit_together(tokens, open, close)
          and every inner in open + 1..close { not tokens[inner].is_bracket() } {
        pairings[open]?.partner == close
      }
    }
  }
}

// Returns an entry for each token. Brackets are paired only if all those between them are too.
pub fn find(tokens: [Token]) -> List<Pairing?> {
  claim are_sound(result, tokens) and join_neighbors(result, tokens, tokens.size)

  var pairings: List<Pairing?> = List.filled(tokens.size, none), openers = List<Opener>()
  var operator_at = 0
  for at, token in tokens {
    invariant every later in at..tokens.size { pairings[later] is none }
    invariant every opener in openers { opener.at < at and pairings[opener.at] is none }
    invariant every i in 0..openers.size {
      every j in 0..i { openers[j].at < openers[i].at }
    }

    // A bracket after an opener is still waiting too, or has a partner after that opener.
    invariant every opener in openers {
      every inner in opener.at + 1..at {
        if pairings[inner] is some(pairing) { opener.at < pairing.partner }
      }
    }

    invariant every inner in 0..at {
      if openers.size > 0
          and openers[0].at < inner
          and tokens[inner].is_bracket()
          and pairings[inner] is none {
        any opener in openers { opener.at == inner }
      }
    }

    // If the latest bracket opened, it's the next to be closed.
    invariant every open in 0..at {
      if tokens[open].kind is :open(_)
          and every inner in open + 1..at { not tokens[inner].is_bracket() } {
        openers.last()?.at == open
      }
    }

    match token.kind {
      :open(_) => openers.push(Opener { at })
      :close(shape) => {
        opener = openers.pop() else continue
        if tokens[opener.at].kind != :open(shape) {
          openers.clear()
          continue
        }

        pairings[opener.at] = Pairing { partner: at, holds_operator: opener.holds_operator }
        pairings[at] = Pairing { partner: opener.at, holds_operator: opener.holds_operator }
      }
      else => if token.is_operator() { operator_at = at }
    }

    // An operator is held by the pair that's around all of it, and not by one that it opens or
    // ends.
    ends_operator = (token.is_operator() or token.is_in_operator)
      and tokens.get(at + 1)?.is_in_operator is not some(true)
    if ends_operator
        and edit openers.last_where(opener => opener.at < operator_at) is some(holder) {
      holder.holds_operator = true
    }
  }

  pairings
}
