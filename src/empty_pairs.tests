// Compares what she hears with a plain reading of the line's characters.
import ./delivery
import ./document { Reading }
import ./drawn { Part, Rule }
import ./language { Description, Language }
import ./reader { last_reading, phrases_of, read_lines }
import ./voice { Detail, Voice }

table PairKind | open: Char | close: Char {
  parens       | '('        | ')'
  brackets     | '['        | ']'
  braces       | '{'        | '}'
}

data Found { kind: PairKind, start: Size, end: Size }

fn plain_empty_pairs(reading: Reading) -> List<Found> {
  var code = reading.line.text.char_list()
  for token in reading.tokens {
    if token.kind is not :region_start(_) | :region_text(_) | :region_end(_, _) { continue }
    for column in token.span.start..token.span.end() { code[column] = '#' }
  }

  var found = List<Found>()
  for start, c in code {
    kind = PairKind.all.first_where(pair => pair.open == c) else continue
    var next = start + 1
    while code.get(next) is some(' ' | '\t') { next += 1 }
    if code.get(next) == kind.close { found.push(Found { kind, start, end: next + 1 }) }
  }

  found
}

// A pair usually holds only spaces and tabs, but may hold any part as well.
type Blank = space | tab
type Piece = part(Part) | pair(PairKind, gap: [Blank?; 3], held: Part?)

fn line_of(description: Description, pieces: [Piece]) -> Text {
  var line = ""
  for piece in pieces {
    match piece {
      :part(part) => line.add(drawn.line_of(description, [part]))
      :pair(kind, gap, held) => {
        line.push_char(kind.open)
        for blank in gap.filter_map(blank => blank) {
          line.push(if blank is :tab { '\t' } else { ' ' })
        }

        if held is some(part) { line.add(drawn.line_of(description, [part])) }
        line.push_char(kind.close)
      }
    }
  }

  line
}

test "in any language, each empty pair is one phrase at every level, and nothing else is" (
  rules: List<Rule>,
  lines: List<List<Piece>>,
) {
  description = drawn.description_of(rules)
  detail = each(Detail.all)
  texts = lines.map(pieces => line_of(description, pieces))
  for reading in read_lines(texts, Language(description)).readings {
    phrases = delivery.phrases_for(0, reading, Voice { detail })
      .filter(phrase => phrase.text.cut(' ').0 is not "operator" | "indent" | "outdent")
    expected = plain_empty_pairs(reading)
    expect phrases.count(phrase => phrase.text.starts_with("empty")) == expected.size
    for Found { kind, start, end } in expected {
      within = phrases.filter(phrase => start <= phrase.start < end)
      expect within.map(phrase => (phrase.start, phrase.end)) == [(start, end)]
      (name, gap) = within[0].text.cut_text(" with ")
      expect name == "empty {kind.name}"
      expect (gap is not none) == (detail is :full and end - start > 2)
    }
  }
}

// Returns whether the line has a phrase at each column where `layout` has punctuation.
fn punctuation_spoken(line: Str, layout: [Char], detail: Detail) -> List<Bool> {
  starts = phrases_of(detail, [line], language.plain()).map(phrase => phrase.start)
  var spoken = List<Bool>()
  for column, c in layout {
    if `()[]{},.:;`.contains("{c}") { spoken.push(starts.has(column)) }
  }

  spoken
}

test "the same punctuation is spoken as if each empty pair were a name" (pieces: List<Piece>) {
  detail: Detail = each(:brief, :normal)
  line = line_of(Description {}, pieces)
  var layout = line.char_list()
  for pair in plain_empty_pairs(last_reading([line], language.plain())) {
    for column in pair.start..pair.end { layout[column] = 'x' }
  }

  // Without the spaces, a name could run into a number on either side.
  named = layout.map(c => "{c}").join("").replace("x", " x ")
  expect punctuation_spoken(line, layout, detail)
    == punctuation_spoken(named, named.char_list(), detail)
}

test "at full detail, what's in a pair never sounds like what follows it, even without pauses" {
  blanks = ["", " ", "\t"]
  gaps = blanks.flat_map(a => blanks.flat_map(b => blanks.map(c => "{a}{b}{c}")))
  tails = gaps.flat_map(gap => [gap, "with{gap}", "with{gap}in between", "{gap}in between"])
  var lines_by_sound = Map<Text, Text>()
  for line in gaps.flat_map(gap => tails.map(tail => "({gap}){tail}")) {
    sound = phrases_of(:full, [line], language.plain()).map(phrase => phrase.text).join(" ")
    expect lines_by_sound.get_or_insert(sound, line) == line
  }
}
