import ./reader { document_after, open_labels }
import ./samples { indented_description }

// Lists the names of the open blocks, innermost first.
fn open_after(lines: [Text]) -> Text {
  document = document_after(lines, Language(indented_description()))
  open_labels(document).map(label => label.join(" ")).join(", ")
}

fn name_of(heading: Str) -> Text { open_after(["{heading}", "  body"]) }

test name_of {
  "if ready:"              => "if"
  "else if a:"             => "else if"
  "else: if a:"            => "else"
  "async else if a:"       => "async else"
  "def parse(a):"          => "def parse"
  "async def fetch():"     => "async def fetch"
  "def if(a):"             => "def if"
  "def else(a):"           => "def else"
  "def class f:"           => "def class"
  "def (a) f:"             => "def"
  "def 'f':"               => "def"
  "case a:"                => "case a"
  "case class A:"          => "case class A"
  "/* a */ def /* b */ f:" => "def f"
  "x = if a:"              => ""
  "iffy:"                  => ""
  "'if'"                   => ""
}

test "a long name is cut short as a brace's is" {
  name = "é".repeat(100)
  expect name_of("def {name}:") == "def " + open_after(["{name} \{"])
}

test "a brace has no name if it would take a keyword's, and keeps any other" {
  expect open_after([each(`if a {`, `def f(a) {`, `a = b if c else {`, `def {`)]) == ""
  expect open_after([`if f(a = {`]) == "a, f"
  expect open_after([`'if': {`]) == "if"
  expect open_after(["if ("]) == "if"
}

test "a block opens only if the next statement is deeper" {
  expect open_after(["if a:"]) == ""
  expect open_after(["if a:", "", "# b", "  c"]) == "if"
  expect open_after(["if a:", "  # b"]) == ""
  expect open_after(["if a: b", "c", "  d"]) == ""
  expect open_after(["if (a", "    b):"]) == ""
}

test "a block ends at the first statement that's no deeper than its heading" {
  expect open_after(["def f:", "  if a:", "      b", "   c"]) == "if, def f"
  expect open_after(["def f:", "  if a:", "      b", "  c"]) == "def f"
  expect open_after(["def f:", "\tif a:", "\t\tb", "    c"]) == "def f"
  expect open_after(["def f:", "  if a:", "      b", "'c'"]) == ""
}

test "a line that isn't a statement ends nothing" {
  (opening, last) =
    each(("", ""), ("", "# c"), ("", "/* c */"), ("(", "c)"), ("'", "c'"), ("/*", "*/ c"))
  expect open_after(["if a:", "  b{opening}", last]) == "if"
}
