fn parts(text: Str) -> Text { split(text).join("|") }

test "names are split where the case changes, and at digits and underscores" {
  expect parts("getUserName") == "get|User|Name"
  expect parts("MAX_LINE_2") == "MAX|_|LINE|_|2"
  expect parts("utf8Decode") == "utf|8|Decode"
  expect parts("größeÄndern") == "größe|Ändern"
}

test "an acronym stays whole" {
  expect parts("parseHTTPResponse") == "parse|HTTP|Response"
  expect parts("userIDsByURL") == "user|IDs|By|URL"
}

test "spaces and tabs come in runs, and symbols one at a time" {
  expect parts("  \t\t==") == "  |\t\t|=|="
}

test "a word with no vowel is spelled out" {
  expect pronounceable("HTTP") == "h t t p"
  expect pronounceable("Sync") == "sync"
  expect pronounceable("42") == "42"
}
