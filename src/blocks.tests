import ./document { Document }
import ./samples { sample_language }

// Reads lines that are separated by " ~ ", and lists what each closing brace ends.
fn ended(code: Str) -> Text {
  var document = Document(), labels = List<Text>()
  for line in code.split_text(" ~ ") {
    reading = document.read(sample_language(), line)
    for at, token in reading.tokens {
      if token.kind is not :close(:brace) { continue }
      labels.push(
        if reading.endings[at] is some(:closes(label, _)) { label.join(" ") } else { "stray" }
      )
    }
  }

  labels.join(", ")
}

test "nested blocks end in order" {
  expect ended(`class A { ~ fn b(x) -> Int { ~ if c(x) { ~ } ~ } ~ } ~ }`)
    == "if, fn b, class A, stray"
}

test "each branch has its own name" {
  expect ended(`if a { ~ } else if b { ~ } else { ~ }`) == "if, else if, else"
  expect ended(`try { a } catch { b }`) == "try, catch"
}

test "a heading may take several lines" {
  expect ended(`if (a) // why ~  ~ { ~ }`) == "if"
  expect ended(`if (a or ~ b) { ~ }`) == "if"
  expect ended(`if a or ~ b ~ .c() ~ or d { ~ }`) == "if"
  expect ended(`fn f( ~ a, ~ ) -> B { ~ }`) == "fn f"
}

test "a heading may hold separators, braces and other keywords" {
  expect ended(`for i, j = 0; i < n; next(i) { ~ }`) == "for"
  expect ended(`if let P { x } = p { ~ }`).ends_with(", if")
  expect ended(`impl Show for Point { ~ }`) == "impl Show"
}

test "a block with no keyword goes by the nearest name" {
  expect ended(`int main(void) const { ~ }`) == "main"
  expect ended(`setup(); colors = { ~ }`) == "colors"
  expect ended(`{ ~ "a": f(), "scripts": { ~ } ~ }`) == "scripts, "
}

test "a finished statement doesn't name the next block" {
  expect ended(`if (a) b(); ~ { ~ }`) == ""
  expect ended(`if a: ~ colors = { ~ }`) == "colors"
}

test "brackets in strings and comments don't count" {
  expect ended(`if a { ~ "}" + '{' /* } ~ { */ // { ~ }`) == "if"
}

test "one slip doesn't misname the blocks after it" {
  expect ended(`fn f() { ~ if a { ~ g(b ~ } ~ }`) == "if, fn f"
  expect ended(`fn f() { ~ if a { ~ g(b)) ~ } ~ }`) == "if, fn f"
}
