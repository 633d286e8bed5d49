import ./language
import ./scanner { Scanner }

type Symbol = Int where 0 <= it < 7

// A plain version: it rubs out a pair with nothing between its brackets, for as long as it can.
fn unmatched_by_rubbing_out(line: Str) -> List<Int> {
  var left = List.filled_by(line.size, at => Int(at)).filter(at => line[at] != '+'), i = 0
  while i + 1 < left.size {
    if (line[left[i]], line[left[i + 1]]) is ('(', ')') | ('[', ']') | ('{', '}') {
      left.remove_range(i, i + 2)
      i = 0
    } else {
      i += 1
    }
  }

  left
}

test "the unmatched brackets are those that can't be rubbed out" (symbols: List<Symbol>) {
  line = symbols.map(symbol => `()[]{}+`[symbol]).utf8_lossy()
  var scanner = Scanner()
  pairings = find(scanner.scan(language.plain(), line).tokens)
  unmatched =
    List.filled_by(line.size, at => Int(at)).filter(at => line[at] != '+' and pairings[at] is none)
  expect unmatched == unmatched_by_rubbing_out(line)
}

test "brackets that cross have no partners" {
  var scanner = Scanner()
  pairings = find(scanner.scan(language.plain(), each("( a [ b ) ]", "( a ] b )")).tokens)
  expect pairings.all(pairing => pairing is none)
}
