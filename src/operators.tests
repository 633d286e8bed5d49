// Compares brackets that are inside operators with the same brackets standing alone.
import ./delivery
import ./language { Description, Language }
import ./protocol { Phrase }
import ./reader { read_lines, said, with_columns }
import ./voice { Detail, Voice }

type Bracket = Int where 0 <= it < 6
type Filling = bracket(Bracket) | pipe | section | letter

// An operator has a bracket, and anything on either side of it.
data Operator { before: [Filling?; 2], bracket: Bracket, after: [Filling?; 2] }
type Piece = operator(Operator) | bracket(Bracket) | keyword | name | gets

fn Filling.text(self) -> Text {
  match self {
    :bracket(at) => `([{)]}`[at..at + 1]
    :pipe => "|"
    :section => "§"
    :letter => "q"
  }
}

fn Piece.text(self) -> Text {
  match self {
    :operator(Operator { before, bracket, after }) => [
      before[0],
      before[1],
      :bracket(bracket),
      after[0],
      after[1],
    ]
      .filter_map(filling => filling?.text())
      .join("")
    :bracket(at) => Filling.bracket(at).text()
    :keyword => "if"
    :name => "a"
    :gets => "="
  }
}

fn is_bracket(c: Char) -> Bool { c is '(' | '[' | '{' | ')' | ']' | '}' }

// Rubs out all of an operator but its brackets, which stay in their columns. It leaves `%`, since
// spaces would turn `[|]` into an empty pair.
fn Piece.brackets_alone(self) -> Text {
  if self is not :operator(_) { return @text() }
  @text().char_list().map(c => if is_bracket(c) { "{c}" } else { "%" }).join("")
}

fn language_with(operators: [Text]) -> Language {
  var description = Description { blocks: ["if"], line_comments: ["//"] }
  description.operators["="] = "gets"
  for marker in operators { description.operators[marker] = "wording" }

  Language(description)
}

fn operators_in(lines: [List<Piece>]) -> List<Text> {
  lines.flat_map(pieces => pieces.filter(piece => piece is :operator(_)).map(piece => piece.text()))
}

// The comment keeps a line of nothing but brackets from being read out in full.
fn phrases_by_line(language: Language, lines: [List<Text>], detail: Detail) -> List<List<Phrase>> {
  texts = lines.map(words => words.join(" ") + " //")
  read_lines(texts, language).readings
    .map(reading => delivery.phrases_for(0, reading, Voice { detail }))
}

fn with_operators(lines: [List<Piece>], detail: Detail) -> List<List<Phrase>> {
  texts = lines.map(pieces => pieces.map(piece => piece.text()))
  phrases_by_line(language_with(operators_in(lines)), texts, detail)
}

fn alone(lines: [List<Piece>], detail: Detail) -> List<List<Phrase>> {
  var texts = lines.map(pieces => pieces.map(piece => piece.brackets_alone()))

  // A `%` at the start of a line would part a brace from its lead-in on the line before.
  for edit words in texts {
    if words.size > 0 {
      words[0] = words[0].trim_start_chars("%").pad_start(words[0].size)
    }
  }

  phrases_by_line(language_with([]), texts, detail)
    .map(phrases => phrases.filter(phrase => phrase.text != "percent"))
}

fn said_within(phrases: [Phrase], start: Int, end: Int) -> List<Text> {
  phrases
    .filter(phrase => start <= phrase.start < end and not phrase.text.starts_with("indent"))
    .filter(phrase => not phrase.text.starts_with("outdent"))
    .map(phrase => with_columns(phrase))
}

// Brief speech has just the brackets that have no partner on their line.
test "an operator's wording is followed by its unmatched brackets, as they would be alone" (
  lines: List<List<Piece>>,
) {
  detail: Detail = each(:brief, :normal)
  operators = operators_in(lines)
  (heard, plain) = (with_operators(lines, detail), alone(lines, :brief))
  for number, pieces in lines {
    var start = 0
    for piece in pieces {
      end = start + piece.text().char_count()
      (actual, expected) =
        (said_within(heard[number], start, end), said_within(plain[number], start, end))
      if operators.has(piece.text()) {
        expect actual == ["wording {start}-{end}"] + expected
      } else if detail is :brief {
        expect actual == expected
      }

      start = end + 1
    }
  }
}

test "at full detail, each bracket is spelled and says what it closes as it would alone" (
  lines: List<List<Piece>>,
) {
  (heard, plain) = (with_operators(lines, :full), alone(lines, :full))
  for number, pieces in lines {
    for at, c in pieces.map(piece => piece.text()).join(" ").char_list() {
      if not is_bracket(c) { continue }
      expect said_within(heard[number], at, at + 1) == said_within(plain[number], at, at + 1)
    }

    expect heard[number].map(phrase => phrase.start).is_sorted()
  }
}

const bracketed = language_with([`#{`, "[|", "|]", "[]", "))", `}|}`])

test "at normal detail, a plain partner is spoken as if the operator's bracket stood alone" {
  expect said(:normal, [`x = #{1}`], bracketed) == "x, gets, wording, 1, end x"
  expect said(:normal, ["[| a ]"], bracketed) == "wording, a"
  expect said(:normal, ["[| a = b ]"], bracketed) == "wording, a, gets, b, close bracket"
  expect said(:normal, ["f(g(a))"], bracketed) == "f, g, a, wording"
}

test "at normal detail, the pair that's around all of an operator is spoken" {
  expect said(:normal, ["(a [] b)"], bracketed)
    == "open paren, a, wording, empty brackets, b, close paren"
  expect said(:normal, ["([| a |])"], bracketed) == "open paren, wording, a, wording, close paren"
  expect said(:normal, ["([ a |])"], bracketed) == "open paren, a, wording, close paren"
}

test "one operator may end several blocks" {
  lines: List<Text> = [`if a {`, `b = #{ f(`, `}|}`]
  expect said(each(:brief, :normal), lines, bracketed)
    == "wording, end b, missing close paren, end if"
  expect said(:full, lines, bracketed)
    == "close brace, closes b, missing close paren, pipe, close brace, closes if"
}

test "an operator keeps its wording beside an empty pair that has any of its brackets" {
  detail: Detail = each(:brief, :normal)
  expect said(detail, ["[]"], bracketed) == "wording, empty brackets"
  expect said(detail, [`x = #{ }`], bracketed) == "x, gets, wording, empty braces"
  expect said(detail, ["f(g())"], bracketed) == "f, g, empty parens, wording"
  expect said(detail, ["[||]"], bracketed) == "wording, wording"
}

test "at full detail, the rest of an operator is spelled around an empty pair" {
  expect said(:full, ["[]"], bracketed) == "empty brackets"
  expect said(:full, [`x#{ }`], bracketed) == "x, hash, empty braces with space in between"
  expect said(:full, [`a{{}|}`], bracketed)
    == "a, open brace, empty braces, pipe, close brace, closes a"
}
