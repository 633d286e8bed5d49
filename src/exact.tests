import ./reader { phrases_of, said }

test "every character is accounted for" {
  expect said(:full, ["a  =\tf(007);"])
    == "a, 2 spaces, equals, tab, f, open paren, number 007, close paren, semicolon"
}

test "capitals can be heard" {
  expect said(:full, ["getUser"]) == "get, cap user"
  expect said(:full, ["get_USER"]) == "get, underscore, all caps user"
  expect said(:full, ["HTTPUserIDs"]) == "all caps h t t p, cap user, plural caps id"
}

test "a name that sounds like a symbol or a prefix is marked" {
  expect said(:full, ["plus+Plus"]) == "literal plus, plus, cap plus"
  expect said(:full, ["cap+"]) == "literal cap, plus"
}

test "letters that look alike, and characters that can't be seen, are told apart" {
  expect said(:full, ["p\u{430}y\u{200b}"]) == "p, character 1072 \u{430}, y, character 8203"
}

test "an empty pair's one phrase gives the spaces and tabs in it" {
  expect said(:full, ["() "]) == "empty parens, space"
  expect said(:full, ["( )"]) == "empty parens with space in between"
  expect said(:full, ["[\t\t]"]) == "empty brackets with 2 tabs in between"
  expect said(:full, ["\{  \t }"]) == "empty braces with 2 spaces tab space in between"
}

test "the words of an empty pair need no mark when they're names" {
  expect said(:full, ["empty parens with"]) == "empty, space, parens, space, with"
}

test "no character in ASCII is left for the synthesizer to name" {
  text = "{Char(u8(each(0..128)))}"
  sound = phrases_of(:full, [text]).map(phrase => phrase.text).join(" ")
  expect sound.bytes.all(byte => byte is 'a'..='z' | '0'..='9' | ' ')
}
