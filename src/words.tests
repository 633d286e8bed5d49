fn pieces(text: Str) -> Text { split(text).join("|") }

test "names are split where the case changes, and at digits and underscores" {
  expect pieces("getUserName") == "get|User|Name"
  expect pieces("MAX_LINE_2") == "MAX|_|LINE|_|2"
  expect pieces("utf8Decode") == "utf|8|Decode"
  expect pieces("größeÄndern") == "größe|Ändern"
}

test "an acronym stays whole" {
  expect pieces("parseHTTPResponse") == "parse|HTTP|Response"
  expect pieces("userIDsByURL") == "user|IDs|By|URL"
}

test "spaces and tabs come in runs, and symbols one at a time" {
  expect pieces("  \t\t==") == "  |\t\t|=|="
}

test "a word with no vowel is spelled out" {
  expect pronounceable("HTTP") == "h t t p"
  expect pronounceable("Sync") == "sync"
  expect pronounceable("42") == "42"
}
