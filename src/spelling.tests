// The claims take the table of names on trust, so these tests look at it.
test "each symbol has the name that she has learned for it" {
  symbols = " \t!\"#$%&'()*+,-./:;<=>?@[\\]^_`\{|}~"
  expect symbols.char_list().map(char_name).join(", ")
    == [
      "space, tab, bang, quote, hash, dollar, percent, ampersand, tick, open paren, close paren",
      "star, plus, comma, minus, dot, slash, colon, semicolon, less than, equals, greater than",
      "question mark, at sign, open bracket, backslash, close bracket, caret, underscore, backtick",
      "open brace, pipe, close brace, tilde",
    ].join(", ")
}

test "no symbol's name is the start of another's" {
  all_names = symbol_names.values()
  for name in all_names {
    expect all_names.count(other => "{other} ".starts_with("{name} ")) == 1
  }
}
