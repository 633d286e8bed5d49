// Finds the words in joined names, and makes them pronounceable.
import unicode
import ./span { Span, is_cut }

type Class = upper | lower | digit | other

// Letters that have no case, and accents, continue a word as lower-case letters do.
fn class_of(c: Char) -> Class {
  match unicode.category(c) {
    :uppercase_letter | :titlecase_letter => :upper
    :lowercase_letter | :modifier_letter | :other_letter => :lower
    :nonspacing_mark | :spacing_mark => :lower
    :decimal_number => :digit
    else => :other
  }
}

// Returns the accent that `text` starts with, which has no letter to be pronounced with.
pub fn stray_accent(text: Str) -> Char? {
  var rest = text
  first = try rest.next_char()
  if is_accent(first) { first } else { none }
}

fn is_accent(c: Char) -> Bool { unicode.category(c) is :nonspacing_mark | :spacing_mark }

fn leading(text: Str, class: Class) -> Str {
  unicode.split_prefix_where(text, c => class_of(c) == class).0
}

pub fn first_char(text: Str) -> Char {
  require not text.is_empty()
  claim utf8_chars(text).first() == Int(result)
  claim is_cut(text, result.utf8_size())

  var rest = text
  rest.next_char() else never
}

// Returns the size of the run of one character that `text` starts with.
pub fn run_size(text: Str) -> Size {
  require not text.is_empty()
  claim is_cut(text, result)

  first = first_char(text)
  unicode.split_prefix_where(text, c => c == first).0.size
}

pub fn starts_in_space(text: Str) -> Bool { text.get(0) is some(' ' | '\t') }

pub fn has_letter(text: Str) -> Bool { text.char_list().any(unicode.is_letter) }

pub fn is_digits(text: Str) -> Bool { not text.is_empty() and leading(text, :digit) == text }

pub fn is_lower_case_word(text: Str) -> Bool {
  not text.is_empty() and leading(text, :lower) == text
}

// False of spaces, brackets and all of ASCII's other symbols.
pub spec fn is_name_code(code: Int) -> Bool {
  code >= 128 or 'a' <= code <= 'z' or 'A' <= code <= 'Z' or '0' <= code <= '9' or code == '_'
}

fn is_in_name(c: Char) -> Bool {
  claim if Int(c) < 128 { result == is_name_code(Int(c)) }

  if Int(c) < 128 { return c is 'a'..='z' | 'A'..='Z' | '0'..='9' | '_' }
  class_of(c) is not :other
}

pub fn starts_in_name(text: Str) -> Bool { not text.is_empty() and is_in_name(first_char(text)) }

pub fn ends_in_name(text: Str) -> Bool {
  var rest = text
  rest.next_back() is some(last) and is_in_name(last)
}

// Returns true if one word runs from the end of `first` into the start of `second`.
pub fn run_together(first: Str, second: Str) -> Bool {
  ends_in_name(first) and starts_in_name(second)
}

// Returns the size of the letters, digits and underscores that `text` starts with.
pub fn name_size(text: Str) -> Size {
  claim text.bytes.is_boundary(result)
  claim every byte in text.bytes[..result] { is_name_code(byte) }
  claim if starts_in_name(text) { result > 0 }

  unicode.split_prefix_where(text, is_in_name).0.size
}

pub fn split(text: Str) -> List<Str> { Span(text).split(part_size).map(part => part.text) }

// Like `split`, but each letter is a part by itself, together with its accents.
pub fn split_letters(text: Str) -> List<Str> {
  Span(text).split(letter_size).map(part => part.text)
}

fn letter_size(text: Str) -> Size {
  require not text.is_empty()
  claim is_cut(text, result)

  first = first_char(text)
  if not unicode.is_letter(first) { return part_size(text) }
  first.utf8_size() + unicode.split_prefix_where(text[first.utf8_size()..], is_accent).0.size
}

// Returns the size of the part that `text` starts with. A part is one word of a name, a run of
// digits, of spaces or of tabs, or any other single character.
pub fn part_size(text: Str) -> Size {
  require not text.is_empty()
  claim is_cut(text, result)

  first = first_char(text)
  match class_of(first) {
    :upper => capitalized_size(text)
    :lower if stray_accent(text) is not none => first.utf8_size()
    :lower => leading(text, :lower).size
    :digit => leading(text, :digit).size
    :other if first is ' ' | '\t' => run_size(text)
    :other => first.utf8_size()
  }
}

fn capitalized_size(text: Str) -> Size {
  capitals = leading(text, :upper)
  tail = leading(text[capitals.size..], :lower)
  count = capitals.char_count()

  // `Server`, `HTTP` and `URLs` are one word each, but in `HTTPServer` the S starts the next one.
  if count == 1 or tail is "" | "s" { return capitals.size + tail.size }
  capitals.first_chars(count - 1).size
}

// Returns the word in lower case. One with no vowel can't be pronounced, so it's spelled out.
pub fn pronounceable(word: Str) -> Text {
  lower = unicode.lower(word)
  if not lower.bytes.all(is_consonant) { return lower }
  lower.char_list().map(letter => "{letter}").join(" ")
}

fn is_consonant(byte: u8) -> Bool { byte is 'a'..='z' and not "aeiouy".has(byte) }
