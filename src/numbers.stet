// Words numbers below full detail. A synthesizer knows how to read 1000.5, but not 0xFF.
import ./spelling
import ./words

pub fn is_hexadecimal(word: Str) -> Bool { word.starts_with("0x") or word.starts_with("0X") }

pub fn say_hexadecimal(word: Str) -> Text {
  say_parts(words.split_letters(word).filter(part => part != "_"))
}

// Returns the words for a number in code.
pub fn say(number: Str) -> Text {
  if is_hexadecimal(number) { return say_hexadecimal(number.replace("_", "")) }

  parts = words.split(number)
  var spaced = ""
  for at, part in parts {
    if part != "_" {
      spaced.add(part)
    } else if parts.get(at - 1) is some(before) and parts.get(at + 1) is some(after) {
      spaced.add(underscore_between(before, after))
    }
  }

  if number.bytes.all(byte => byte is '0'..='9' | '.' | '_') { return spaced }
  say_parts(spaced.words().list().flat_map(word => words.split(word)))
}

// Before three digits, an underscore only groups them. But Fortran's `1.0_8` isn't 1.08.
fn underscore_between(before: Str, after: Str) -> Text {
  if words.has_letter(before) or words.has_letter(after) { return " " }
  is_spoken = words.is_digits(before) and words.is_digits(after) and after.char_count() != 3
  if is_spoken { " underscore " } else { "" }
}

fn say_parts(parts: [Str]) -> Text {
  parts.map(part => if part == "." { "point" } else { spelling.say_word(part) }).join(" ")
}
