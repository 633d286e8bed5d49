import ./drawn { Part, Rule }
import ./language { AmbiguousMarker, BlockComment, Description, StringStyle }
import ./samples { sample_language }

// Scans the lines in order, and shows the last one's tokens, apart from spaces.
fn scanned(lines: [Str]) -> Text {
  var scanner = Scanner()
  for line in lines[..lines.size - 1] { _ = scanner.scan(sample_language, line) }
  last = scanner.scan(sample_language, lines[lines.size - 1])
  last.tokens.filter_map(shown).join(" ") + if last.has_unclosed_string { " unclosed" } else { "" }
}

fn shown(token: Token) -> Text? {
  text = token.span.text
  match token.kind {
    :space => none
    :operator(wording) => "<{wording}>"
    :region_text(region) => "{region.name}:{text}"
    :open(_) | :close(_) => "bracket:{text}"
    else => text
  }
}

test "the longest marker wins" {
  expect scanned(["a==b=c/d≠e//f"]) == "a <equals> b <gets> c <over> d <is not> e // comment:f"
}

test "an operator that is a word isn't found inside a name" {
  expect scanned(["order or floor or(or_x)"]) == "order <or> floor <or> bracket:( or_x bracket:)"
}

test "a number keeps its fraction, but not a range's dots" {
  expect scanned(["3.14+0..0xFF"]) == "3.14 <plus> 0 <up to> 0xFF"
}

test "a string hides brackets, operators and comments" {
  expect scanned([`"(+//\"" )`]) == `" string:(+// string:\" " bracket:)`
  expect scanned([`"\\" +`]) == `" string:\\ " <plus>`
  expect scanned([`r"a""b" +`]) == `r" string:a string:"" string:b " <plus>`
}

test "a character is told from a lifetime" {
  expect scanned([`'{' + 'a + '\''`]) == `' string:{ ' <plus> ' a <plus> ' string:\' '`
}

test "a block comment nests, and goes on over lines" {
  expect scanned(["/* a /* b", "", "*/c*/+"]) == "comment:*/ comment:c */ <plus>"
}

test "a string ends with its line, unless it's multiline or continued" {
  expect scanned([`"a`]) == `" string:a unclosed`
  expect scanned([each(`"a`, `"a\\`, "// a"), "+"]) == "<plus>"
  expect scanned([each(`r"a`, `"a\`), `+"+`]) == `string:+ " <plus>`
}

test "a quote that escapes itself doesn't continue the string that it opens" {
  language = Language(Description { strings: [StringStyle { open: "'", close: "'", escape: "'" }] })
  var scanner = Scanner()
  expect scanner.scan(language, "x = '").has_unclosed_string
}

fn scanned_in(description: Description, line: Str) -> Text {
  var scanner = Scanner()
  scanner.scan(Language(description), line).tokens.filter_map(shown).join(" ")
}

test "a character may be the quote itself, as in Ada" {
  expect scanned([`'''+'('`]) == `' string:' ' <plus> ' string:( '`
}

test "a quote of several characters escapes the whole of another" {
  style = StringStyle { open: "$$", close: "$$", escape: "$$" }
  expect scanned_in(Description { strings: [style] }, "$$a$$$$$$$$b$$(")
    == "$$ string:a string:$$$$ string:$$$$ string:b $$ bracket:("
}

test "the longest marker wins inside a string or a comment too" {
  style = StringStyle { open: `\Q`, close: `\E`, escape: `\` }
  expect scanned_in(Description { strings: [style] }, `\Q)\E(`) == `\Q string:) \E bracket:(`

  comment = BlockComment { open: "#|", close: "#", nests: true }
  expect scanned_in(Description { block_comments: [comment] }, "#|#|#)#(")
    == "#| comment:#| comment:# comment:) # bracket:("
}

test "a marker can't have two meanings" {
  description = Description { line_comments: ["#"], operators: Map.of_pairs([("#", "length")]) }
  expect Language(description) fails AmbiguousMarker { marker: "#" }
}

// What's open after a line can only change if some marker in it is found.
test "a word that has markers in it opens and ends nothing, in any language and at any place" (
  rules: List<Rule>,
  earlier: List<Part>,
  parts: List<Part>,
) {
  description = drawn.description_of(rules)
  language = Language(description)
  letters = drawn.line_of(description, parts).char_list().filter(c => words.starts_in_name("{c}"))
  word = letters.map(c => "{c}").join("")
  start = drawn.line_of(description, earlier) + "  "
  var plain = Scanner(), marked = Scanner()
  expected = plain.scan(language, start + "xx").tokens.map(token => token.kind)
  line = start + each("x{word}x", "xx{word}", "{word.trim_start_chars("2")}xx")
  expect marked.scan(language, line).tokens.map(token => token.kind) == expected
  expect marked == plain
}
