import ./document { Document }
import ./samples { indented_description }

// Reads the lines of `code`, and lists the names of the open blocks, innermost first.
fn open_after(code: Str) -> Text {
  language = Language(indented_description())
  var document = Document()
  for line in code.split('\n') { _ = document.read(language, line) }
  List.filled_by(document.depth(), at => document.open_block(at).label.join(" ")).join(", ")
}

fn name_of(heading: Str) -> Text { open_after("{heading}\n  body") }

test name_of {
  "if ready:"              => "if"
  "else if a:"             => "else if"
  "else: if a:"            => "else"
  "async else if a:"       => "async else"
  "def parse(a):"          => "def parse"
  "async def fetch():"     => "async def fetch"
  "def if(a):"             => "def if"
  "def else(a):"           => "def else"
  "def class f:"           => "def class"
  "def (a) f:"             => "def"
  "def 'f':"               => "def"
  "case a:"                => "case a"
  "case class A:"          => "case class A"
  "/* a */ def /* b */ f:" => "def f"
  "x = if a:"              => ""
  "iffy:"                  => ""
  "'if'"                   => ""
}

test "a long name is cut short as a brace's is" {
  name = "é".repeat(100)
  expect name_of("def {name}:") == "def " + open_after("{name} \{")
}

test "a brace has no name if it would take a keyword's, and keeps any other" {
  expect open_after(each(`if a {`, `def f(a) {`, `a = b if c else {`, `def {`)) == ""
  expect open_after(`if f(a = {`) == "a, f"
  expect open_after(`'if': {`) == "if"
  expect open_after("if (") == "if"
}

test "a block opens only if the next statement is deeper" {
  expect open_after("if a:") == ""
  expect open_after("if a:\n\n# b\n  c") == "if"
  expect open_after("if a:\n  # b") == ""
  expect open_after("if a: b\nc\n  d") == ""
  expect open_after("if (a\n    b):") == ""
}

test "a block ends at the first statement that's no deeper than its heading" {
  expect open_after("def f:\n  if a:\n      b\n   c") == "if, def f"
  expect open_after("def f:\n  if a:\n      b\n  c") == "def f"
  expect open_after("def f:\n\tif a:\n\t\tb\n    c") == "def f"
  expect open_after("def f:\n  if a:\n      b\n'c'") == ""
}

test "a line that isn't a statement ends nothing" {
  rest = each("\n", "\n# c", "\n/* c */", "(\nc)", "'\nc'", "/*\n*/ c")
  expect open_after("if a:\n  b{rest}") == "if"
}
