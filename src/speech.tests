import unicode
import ./drawn { Part, Rule }
import ./language { Language }
import ./reader { last_reading, phrases_of, read_lines, said, with_columns }
import ./samples { Fragment, code, voice_at }
import ./voice { Detail }

test "each level says more than the one before" {
  line = `self.userName = "Hi you"; // Don't, ever.`
  expect said(:brief, [line]) == "self, user name, gets, string, comment"
  expect said(:normal, [line])
    == "self, dot, user name, gets, string, hi, you, end string, comment, don't, ever"
  expect said(:full, [`a.bIn = "Hi";`])
    == "a, dot, b, cap in, space, equals, space, quote, cap hi, quote, semicolon"
}

test "names and numbers are made pronounceable" {
  expect said(:normal, ["parseHTTPHeader MAX_SIZE _ utf8"])
    == "parse h t t p header, max size, underscore, utf 8"
  expect said(:normal, ["1_000.5 0xFF 1.5e3"]) == "1000.5, 0 x f f, 1 point 5 e 3"
}

test "abbreviations are expanded as whole words, in any case" {
  expect said(each(:brief, :normal), ["readBuf BUF_2 rebuf"]) == "read buffer, buffer 2, rebuf"
  expect said(:normal, ["// the buf"]) == "comment, the, buffer"
}

test "a name before an apostrophe is still split and expanded" {
  expect said(:normal, ["// readBuf's HTTP_PORT's"]) == "comment, read buffer's, h t t p port's"
}

test "at full detail, an abbreviation is told from its expansion" {
  expect said(:full, ["Buf"]) == "cap buf, meaning buffer"
  expect said(:full, ["Buffer"]) == "cap buffer"
}

test "a symbol that the language doesn't describe is spoken by its own name" {
  expect said(each(:brief, :normal), ["a % b § c"]) == "a, percent, b, character 167, c"
}

// U+0338 draws a stroke through what's before it, so this line shows "≠".
test "an accent that isn't on a letter is spoken as a symbol" {
  expect said(each(:brief, :normal), ["a =\u{338} b"]) == "a, gets, character 824, b"
  expect said(:normal, ["a=\u{338}buf"]) == "a, gets, character 824 buffer"
  expect said(:normal, ["cafe\u{301}"]) == "cafe\u{301}"
}

test "a dot before a number is never left out" {
  expect said(:brief, ["a.b * .5"]) == "a, b, times, dot, 5"
  expect said(:brief, ["2[].2 []2.2"]) == "2, empty brackets, dot, 2, empty brackets, 2.2"
  expect said(:normal, ["// Wait 0.5 or .25."]) == "comment, wait, 0, dot, 5, or, dot, 25"
}

test "a described operator keeps its wording, and a dot that's left beside it is spoken" {
  expect said(each(:brief, :normal), ["0..9"]) == "0, up to, 9"
  expect said(:brief, ["f(...rest)"]) == "f, up to, dot, rest"
  expect said(:normal, ["f(...rest)"]) == "f, open paren, up to, dot, rest, close paren"
}

test "a semicolon is only worth hearing between statements" {
  expect said(:normal, ["a; b; // c"]) == "a, semicolon, b, comment, c"
}

test "a string's symbols and unusual spaces are spoken" {
  expect said(:normal, [`"a,  b\nc"`])
    == "string, a, comma, 2 space, b, backslash, n, c, end string"
  expect said(:normal, [`" "`]) == "string, space, end string"
}

test "a ruled line is counted" { expect said(:normal, ["// --------"]) == "comment, 8 minus" }

test "brief speech says where a long comment goes on, and where it ends" {
  expect said(:brief, ["/* a */ b"]) == "comment, b"
  expect said(:brief, ["/* a", "b"]) == "comment"
  expect said(:brief, ["/* a", "b */ c"]) == "comment, end comment, c"
}

test "matched brackets are left out, unless they group an operator or mark a block" {
  expect said(:normal, ["f(a[i]) * (b % c)"])
    == "f, a, i, times, open paren, b, percent, c, close paren"
  expect said(:normal, ["f([a + b])"]) == "f, open bracket, a, plus, b, close bracket"
  expect said(:normal, [`{ a }`]) == "open brace, a, close brace"
  expect said(:brief, [`{ (a + b) }`]) == "a, plus, b"
}

test "brackets that cross are all spoken" {
  expect said(:brief, ["a([)]"])
    == "a, open paren, open bracket, unmatched close paren, close bracket"
}

test "a closing bracket says what it ends, at every level" {
  detail: Detail = each(:brief, :normal)
  expect said(detail, [`fn readBuf() {`, "}"]) == "end function read buffer"
  expect said(detail, ["rows = [f(", ")]"]) == "close paren of f, close bracket of rows"
  expect said(:full, [`fn readBuf() {`, "}"]) == "close brace, closes function read buffer"
}

test "a bracket that closes nothing is called unmatched, at every level" {
  expect said(each(:brief, :normal), ["f(a))"]) == "f, a, unmatched close paren"
  expect said(:full, ["}"]) == "close brace, unmatched"
}

test "a bracket that was never closed is reported where its block ends" {
  expect said(each(:brief, :normal), [`if a {`, "f([", "}"])
    == "end if, missing close bracket, missing close paren"
  expect said(:full, [`if a {`, "f(", "}"]) == "close brace, closes if, missing close paren"
}

test "a change of indentation is announced first, at every level" {
  detail = each(Detail.all)
  expect said(detail, ["a", "    b"]).starts_with("indent to 4, ")
  expect said(detail, ["    a", "  b"]).starts_with("outdent to 2, ")
  expect said(detail, ["    a", "b"]) == "outdent to 0, b"
}

test "mixed indentation is announced as a whole, and then spelled" {
  columns = phrases_of(:full, [" \ta"]).map(phrase => with_columns(phrase))
  expect columns == ["indent to 4 0-2", "space 0-1", "tab 1-2", "a 2-3"]
}

test "a tab reaches the next tab stop" {
  expect said(:normal, ["    a", "{each("\t", "  \t")}b"]) == "b"
  expect said(:normal, ["\t\t b"]) == "indent to 9, b"
}

test "blank lines and the insides of comments don't change the indentation" {
  expect said(:normal, ["  a", "      "]) == "blank"
  expect said(:normal, ["  a", "", "      ", "  b"]) == "b"
  expect said(:normal, ["  /*", "   a"]) == "a"
  expect said(:normal, ["  /*", "   a", "*/", "  b"]) == "b"
}

test "no line is met with silence" {
  expect said(each(Detail.all), [""]) == "blank"
  expect said(each(:brief, :normal), [" \t"]) == "blank"
  expect said(each(Detail.all), [";"]) == "semicolon"
  expect said(:normal, ["/*", "."]) == "dot"
}

test "a name that sounds like an announcement is marked" {
  expect said(:full, [""]) == "blank"
  expect said(:full, ["blank"]) == "literal blank"
  expect said(:full, [`"unclosed`]) == "quote, literal unclosed, unclosed string"
}

test "the name inside needs no mark, since the announcement is never that word alone" {
  expect said(:full, ["inside if"]) == "inside, space, if"
}

test "an unclosed string is announced at every level" {
  expect said(each(Detail.all), [`"oops`]).ends_with(", unclosed string")
}

// A synthesizer may say nothing for a word that doesn't begin with a letter or a digit.
fn can_be_said(text: Str) -> Bool {
  not text.is_blank() and not text.has_controls() and text.words().all(word => {
    first = word.char_list()[0]
    unicode.is_letter(first) or unicode.category(first) is :decimal_number
  })
}

test "phrases come in order, point to their source, and have words" (
  parts: List<Fragment>,
  tail: Text,
  detail: Detail,
) {
  line = code(parts) + tail.replace("\n", "")
  chars = line.char_list()
  reading = last_reading([line])
  utterances = speak(reading, voice_at(detail))
  expect utterances.size > 0

  // A change of indentation comes first and covers all of it, even if it's then spelled in pieces.
  is_announced = reading.changed_indent() is not none
  if is_announced {
    indent_size = line.size - line.trim_start_chars(ascii_set(" \t")).size
    expect utterances[0].span.start == 0 and utterances[0].span.end() == indent_size
  }

  rest = utterances[if is_announced { 1 } else { 0 }..]
  expect rest.map(utterance => utterance.span.end()).is_sorted()
  for Utterance { text, span, .. } in utterances {
    expect chars[span.start..span.end()] == span.text.char_list()
    expect can_be_said(text)
  }
}

test "every phrase has words, in any language and anywhere in a file" (
  rules: List<Rule>,
  lines: List<(List<Part>, Text)>,
  detail: Detail,
) {
  description = drawn.description_of(rules)
  texts = lines.map(((parts, tail)) => drawn.line_of(description, parts) + tail.replace("\n", ""))
  for reading in read_lines(texts, Language(description)).readings {
    for Utterance { text, .. } in speak(reading, voice_at(detail)) { expect can_be_said(text) }
  }
}

// The claims only say that these columns are somewhere in the right token or line.
test "each word of a string, and each announcement, points to its own columns" {
  columns = phrases_of(:normal, [`if f {(`, `} "é buf--`]).map(phrase => with_columns(phrase))
  expect columns == [
    "end if 0-1",
    "missing close paren 0-1",
    "string 2-3",
    "é 3-4",
    "buffer 5-8",
    "2 minus 8-10",
    "unclosed string 10-10",
  ]
}

test "an operator or a bracket at the end of any code changes what is heard" (
  parts: List<Fragment>,
  detail: Detail,
) {
  line = code(parts).replace("\"", "").replace("'", "").replace("/", "")
  expect said(detail, ["{line} x {each("+", "%", "or", "..", "(", "[", "\{")}"])
    != said(detail, ["{line} x "])
}

test "at normal detail, all of a number is spoken, wherever it's written" (
  parts: List<Fragment>,
  whole: u8?,
  fraction: u8,
) {
  before = each("", "// ", "/* ", `"`) + code(parts) + " "
  number = (whole.map(digits => "{digits}") else "") + ".{fraction}"
  phrases = phrases_of(:normal, [before + number])
  for column in before.char_count()..before.char_count() + number.size {
    expect phrases.any(phrase => phrase.start <= column < phrase.end)
  }
}

const number_parts: List<Text> = ["0", "12", "345", "_", "__", "e", "AB", "buf", "é"]

type NumberPart = Int where 0 <= it < number_parts.size

fn number_of(start: Str, parts: [NumberPart]) -> Text {
  start + parts.map(part => number_parts[part]).join("")
}

test "wherever a word begins with 0x, she hears just its digits, and each letter by itself" (
  parts: List<NumberPart>,
) {
  number = number_of(each("0x", "0X"), parts)
  (before, names_block) =
    each(("", false), ("// ", false), ("/* ", false), (`"`, false), (`"`, true))
  lines: List<Text> = if names_block { [before + number + `": {`, "}"] } else { [before + number] }
  heard = phrases_of(:normal, lines)[if before.is_empty() or names_block { 0 } else { 1 }].text
  words = heard.trim_prefix("end ").words().list()
  expect words.all(word => word.char_count() == 1 or word.bytes.all(byte => byte.is_digit()))

  // A block's name is cut short.
  written = if names_block { number.first_chars(64) } else { number[..] }
  expect words.join("") == unicode.lower(written).replace("_", "")
}

test "any other number is heard as written, but for underscores that change nothing" (
  parts: List<NumberPart>,
) {
  number = number_of(each("1", "1.0", "1_0.5", "0b"), parts)
  written = unicode.lower(number).char_list()
  heard = said(each(:brief, :normal), [number]).replace("point", ".").replace("underscore", "_")
  var rest = heard[..]
  for at, c in written {
    if c != '_' {
      // Only a letter or an underscore that's spoken may part two digits.
      follows_digit = written[..at].last_where(earlier => earlier != '_')?.is_digit() == true
      may_pause = not (c.is_digit() and follows_digit)
      rest = (if may_pause { rest.trim_start() } else { rest }).strip_prefix("{c}")
        else panic("a character went missing")
      continue
    }

    digits = written[at + 1..].find_where(later => not later.is_digit()) else written.size - at - 1
    if written[at - 1].is_digit() and digits is not 0 | 3 {
      rest = rest.strip_prefix(" _ ") else panic("an underscore went missing")
    } else if unicode.is_letter(written[at - 1]) {
      expect rest.is_empty() or rest.starts_with(" ")
    }
  }

  expect rest == ""
}

test "an accent in a hexadecimal number stays with its letter" {
  expect said(:normal, ["0xe\u{301}A\u{301}1\u{301}"]) == "0 x e\u{301} a\u{301} 1 character 769"
}

// The first name keeps a line of nothing but punctuation from being read out in full.
test "in any language, brief speech has just the dots that are by a dot or before a number" (
  rules: List<Rule>,
  pieces: [List<Part>; 3],
) {
  description = drawn.description_of(rules)
  line = "a " + pieces.map(parts => drawn.line_of(description, parts)).join(each(".", "..", "..."))
  chars = line.char_list()
  reading = last_reading([line], Language(description))
  utterances = speak(reading, voice_at(:brief))
  for at, token in reading.tokens {
    if token.kind is not :separator or token.span.text != "." { continue }
    column = token.span.start
    is_before_number = reading.tokens.get(at + 1)?.kind is some(:number)
    matters = chars[column - 1] == '.' or chars.get(column + 1) == '.' or is_before_number
    said_there = utterances
      .filter(utterance => utterance.span.start == column)
      .map(utterance => utterance.text)
    expect said_there == if matters { ["dot"] } else { [] }
  }
}

const name_parts: List<Text> = ["buf", "Buf", "read", "HTTP", "É", "x", "_", "2"]

type NamePart = Int where 0 <= it < name_parts.size

test "a name has the same words in a comment or a string as in code, whatever follows it" (
  parts: List<NamePart>,
  following: List<Fragment>,
) {
  name = "a" + parts.map(part => name_parts[part]).join("")
  text = "{each("//", "/*", `"`)}{name}{each(" ", ".", "(", "'", "'s", "'ll")}{code(following)}"
  phrases = phrases_of(:normal, [text])
  expect phrases[1].text.cut('\'').0 == said(:normal, [name])
}

// The proof tells phrases apart by their text. These two tests ask whether an ear could.
test "at full detail, no two short lines sound alike, even without pauses between phrases" {
  var lines_by_sound = Map<Text, Text>()
  for line in samples.short_lines() {
    sound = phrases_of(:full, [line]).map(phrase => phrase.text).join(" ")
    expect lines_by_sound.get_or_insert(sound, line) == line
  }
}

test "full detail doesn't rely on capitals or punctuation" (parts: List<Fragment>, tail: Text) {
  reading = last_reading([code(parts) + tail.replace("\n", "")])
  for utterance in speak(reading, voice_at(:full)) {
    if utterance.is_note { continue }
    expect utterance.text.bytes.all(byte => byte is 'a'..='z' | '0'..='9' | ' ' | 128..=255)
    expect utterance.text.is_ascii() or utterance.text.starts_with("character ")
  }
}
