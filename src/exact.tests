import ./document { Document }
import ./samples { sample_language }

fn phrases_of(text: Str) -> List<Text> {
  var document = Document()
  speak(document.read(sample_language(), text), Voice {}).map(phrase => phrase.text)
}

fn said(text: Str) -> Text { phrases_of(text).join(", ") }

test "every character is accounted for" {
  expect said("a  =\tf(007);")
    == "a, 2 spaces, equals, tab, f, open paren, number 007, close paren, semicolon"
}

test "capitals can be heard" {
  expect said("getUser") == "get, cap user"
  expect said("get_USER") == "get, underscore, all caps user"
  expect said("HTTPUserIDs") == "all caps h t t p, cap user, plural caps id"
}

test "a name that sounds like a symbol or a prefix is marked" {
  expect said("plus+Plus") == "literal plus, plus, cap plus"
  expect said("cap+") == "literal cap, plus"
}

test "letters that look alike, and characters that can't be seen, are told apart" {
  expect said("p\u{430}y\u{200b}") == "p, character 1072 \u{430}, y, character 8203"
}

test "an empty pair's one phrase gives the spaces and tabs in it" {
  expect phrases_of("() ") == ["empty parens", "space"]
  expect phrases_of("( )") == ["empty parens with space in between"]
  expect phrases_of("[\t\t]") == ["empty brackets with 2 tabs in between"]
  expect phrases_of("\{  \t }") == ["empty braces with 2 spaces tab space in between"]
}

test "the words of an empty pair need no mark when they're names" {
  expect said("empty parens with") == "empty, space, parens, space, with"
}

test "no character in ASCII is left for the synthesizer to name" {
  text = "{Char(u8(each(0..128)))}"
  expect phrases_of(text).join(" ").bytes.all(byte => byte is 'a'..='z' | '0'..='9' | ' ')
}
