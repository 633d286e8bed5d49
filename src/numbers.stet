// Words numbers below full detail. A synthesizer knows how to read 1000.5, but not 0xFF.
import ./spelling
import ./words

pub fn is_hexadecimal(word: Str) -> Bool { word.starts_with("0x") or word.starts_with("0X") }

// Returns the words for a number in code.
pub fn say(number: Str) -> Text {
  if not is_hexadecimal(number) { return say_in_parts(number) }

  // Underscores only group its digits. They go before it's split, so that `0x12_34` is "0 x 1234".
  words.split_letters(number.replace("_", "")).map(say_part).join(" ")
}

// In a comment or a string, an underscore parts two words, so `0x12_34` is "0 x 12 34".
pub fn say_hexadecimal_in_text(number: Str) -> Text {
  words.split_letters(number).filter(part => part != "_").map(say_part).join(" ")
}

// Each part is a word, except that the parts of a numeral are joined for the synthesizer to read as
// one. A point is part of a numeral only in a plain number, so `1.5e3` is "1 point 5 e 3".
fn say_in_parts(number: Str) -> Text {
  is_plain = number.bytes.all(byte => byte is '0'..='9' | '.' | '_')
  parts = words.split(number)
  var said = "", follows_numeral = false
  for at, part in parts {
    if part == "_" and not is_underscore_spoken(parts, at) { continue }

    is_numeral = if is_plain { part != "_" } else { words.is_digits(part) }
    if at > 0 and not (is_numeral and follows_numeral) { said.add(" ") }
    if is_numeral { said.add(part) } else { said.add(say_part(part)) }
    follows_numeral = is_numeral
  }

  said
}

// Before three digits, an underscore only groups them. But Fortran's `1.0_8` isn't 1.08.
fn is_underscore_spoken(parts: [Str], at: Size) -> Bool {
  before = parts.get(at - 1) else return false
  after = parts.get(at + 1) else return false
  words.is_digits(before) and words.is_digits(after) and after.char_count() != 3
}

fn say_part(part: Str) -> Text {
  match part {
    "." => "point"
    "_" => "underscore"
    else => spelling.say_word(part)
  }
}
