import ./language { BlockComment, Description }
import ./reader { document_after, open_labels, read_lines }

// Lists what each closing brace ends.
fn ended(lines: [Text]) -> Text {
  var labels = List<Text>()
  for reading in read_lines(lines).readings {
    for at, token in reading.tokens {
      if token.kind is not :close(:brace) { continue }
      labels.push(
        if reading.endings[at] is some(:closes(label, _)) { label.join(" ") } else { "stray" }
      )
    }
  }

  labels.join(", ")
}

test "nested blocks end in order" {
  expect ended([`class A {`, `fn b(x) -> Int {`, `if c(x) {`, `}`, `}`, `}`, `}`])
    == "if, fn b, class A, stray"
}

test "each branch has its own name" {
  expect ended([`if a {`, `} else if b {`, `} else {`, `}`]) == "if, else if, else"
  expect ended([`try { a } catch { b }`]) == "try, catch"
}

test "a lead-in may take several lines" {
  expect ended([`if (a) // why`, "", `{`, `}`]) == "if"
  expect ended([`if (a or`, `b) {`, `}`]) == "if"
  expect ended([`if a or`, `b`, `.c()`, `or d {`, `}`]) == "if"
  expect ended([`fn f(`, `a,`, `) -> B {`, `}`]) == "fn f"
}

test "a lead-in may hold separators, braces and other keywords" {
  expect ended([`for i, j = 0; i < n; next(i) {`, `}`]) == "for"
  expect ended([`if let P { x } = p {`, `}`]).ends_with(", if")
  expect ended([`impl Show for Point {`, `}`]) == "impl Show"
}

test "a block with no keyword goes by the nearest name" {
  expect ended([`int main(void) const {`, `}`]) == "main"
  expect ended([`setup(); colors = {`, `}`]) == "colors"
  expect ended([`{`, `"a": f(), "scripts": {`, `}`, `}`]) == "scripts, "
}

test "a finished lead-in doesn't name the next block" {
  expect ended([`if (a) b();`, `{`, `}`]) == ""
  expect ended([`if a:`, `colors = {`, `}`]) == "colors"
}

test "brackets in strings and comments don't count" {
  expect ended([`if a {`, `"}" + '{' /* }`, `{ */ // {`, `}`]) == "if"
}

test "one slip doesn't misname the blocks after it" {
  expect ended([`fn f() {`, `if a {`, `g(b`, `}`, `}`]) == "if, fn f"
  expect ended([`fn f() {`, `if a {`, `g(b))`, `}`, `}`]) == "if, fn f"
}

// `case` is in both lists, and `2d` is a number, whatever list it's in.
const block_keywords: List<Text> = ["if", "else", "case", "2d"]
const definition_keywords: List<Text> = ["fn", "impl", "case"]
const keywords = block_keywords + definition_keywords
const lead_in_words = keywords + ["a", "b", "->", ".", "<", "(a)", "[b]", "/* c */"]
const code_words = lead_in_words + ["(", ")", "\{", "}", ",", ";", "\n", "\n "]

type KeywordChoice = Int where 0 <= it < keywords.size
type LeadInWord = Int where 0 <= it < lead_in_words.size
type CodeWord = Int where 0 <= it < code_words.size

fn language_with(operators: [KeywordChoice], indented_blocks: Bool = false) -> Language {
  var description = Description {
    block_comments: [BlockComment { open: "/*", close: "*/" }],
    operators: Map.of_pairs([("->", "arrow")]),
    blocks: block_keywords.map(keyword => keyword),
    definitions: definition_keywords.map(keyword => keyword),
    indented_blocks,
  }

  for at in operators { description.operators[keywords[at]] = "wording" }

  Language(description)
}

// A line break is drawn like any other word, so that it can come anywhere.
fn lines_of(drawn: Str) -> List<Text> { drawn.split('\n').map(line => copy line) }

// For each line, lists the names of the blocks that it ends, and of those that are open after it.
fn names_in(language: Language, lines: [Text]) -> List<(List<Ending?>, List<Label>)> {
  file = read_lines(lines, language)
  List.filled_by(lines.size, at => (file.readings[at].endings, open_labels(file.documents[at])))
}

test "describing keywords as operators too changes no block's name" (
  operators: List<KeywordChoice>,
  drawn: List<List<CodeWord>>,
) {
  is_indented = each(false, true)
  ending = each(" \{\n", "\n")
  var code = ""
  for depth, parts in drawn {
    code += " ".repeat(depth) + parts.map(at => code_words[at]).join(" ") + ending
  }

  lines = lines_of(code)
  expect names_in(language_with(operators, is_indented), lines)
    == names_in(language_with([], is_indented), lines)
}

test "nor does it in any lead-in of three keywords or names" {
  is_indented = each(false, true)
  plain = language_with([], is_indented)
  described = language_with(List.filled_by(keywords.size, at => at), is_indented)
  words = keywords + ["a", "\n"]
  for start in words.flat_map(a => words.flat_map(b => words.map(c => "{a} {b} {c}"))) {
    lines = lines_of(start) + [`    {`]
    expect (lines, names_in(described, lines)) == (lines, names_in(plain, lines))
  }
}

fn innermost_name(operators: [KeywordChoice], lines: [Text]) -> Text {
  open_labels(document_after(lines, language_with(operators)))[0].join(" ")
}

test "once a definition's name has been followed by a paren, nothing renames its first brace" (
  operators: List<KeywordChoice>,
  rest: List<LeadInWord>,
) {
  start = each("", "pub(a) ", "impl b ", `fn a() {} `)
  parameters = each("()", "<b> (impl a)", "(\nb = \{}\n)", "()\n->")
  code = "{start}fn get {parameters} {rest.map(at => lead_in_words[at]).join(" ")} \{"
  expect innermost_name(operators, lines_of(code)) == "fn get"
}

test "after its first brace, a definition gives way to the next" {
  code = "fn a {each("", "()")} \{} {each("", "(b)")} impl get \{"
  expect innermost_name([], [code]) == "impl get"
}

test "a definition waits for its name, even past a pair of brackets" {
  expect innermost_name([], ["fn {each("()", "\{}")} get \{"]) == "fn get"
}
