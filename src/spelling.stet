// The exact way to say each piece of a line, and the way to get the piece back from what was said.
import unicode
import ./span { is_cut }
import ./token { Shape, bracket_kind }
import ./words

type Name = Text where not it.is_empty()

// No name is another name followed by more words, so a run of them can only be heard one way.
const symbol_names: Map<Char, Name> = Map.of_pairs([
  (' ', "space"),
  ('\t', "tab"),
  ('!', "bang"),
  ('"', "quote"),
  ('#', "hash"),
  ('$', "dollar"),
  ('%', "percent"),
  ('&', "ampersand"),
  ('\'', "tick"),
  ('*', "star"),
  ('+', "plus"),
  (',', "comma"),
  ('-', "minus"),
  ('.', "dot"),
  ('/', "slash"),
  (':', "colon"),
  (';', "semicolon"),
  ('<', "less than"),
  ('=', "equals"),
  ('>', "greater than"),
  ('?', "question mark"),
  ('@', "at sign"),
  ('\\', "backslash"),
  ('^', "caret"),
  ('_', "underscore"),
  ('`', "backtick"),
  ('|', "pipe"),
  ('~', "tilde"),
  ('(', "open paren"),
  ('[', "open bracket"),
  ('{', "open brace"),
  (')', "close paren"),
  (']', "close bracket"),
  ('}', "close brace"),
])

const symbols_by_name: Map<Text, Char> = Map.of(symbol_names.entry_list(), e => (e.value, e.key))

// These words change the meaning of whatever is heard next.
const prefix_words: List<Text> = ["cap", "character", "literal", "number"]

// True if the text is this character's name, or else gives its code.
pub spec fn names(text: Str, c: Char) -> Bool {
  if symbol_names.get(c) is some(name) { return text == name }
  text == "character {Int(c)}" or text == "character {Int(c)} {c}"
}

// Outside ASCII, different letters can sound the same, so a character is named by its code.
pub fn char_name(c: Char) -> Text {
  claim not result.is_empty() and names(result, c)

  if symbol_names.get(c) is some(name) { return name }
  if unicode.is_letter(c) { "character {Int(c)} {c}" } else { "character {Int(c)}" }
}

pub fn empty_pair_name(shape: Shape) -> Text { "empty {shape.name}s" }

// Returns how to say a part of a name or a number, below full detail.
pub fn say_word(word: Str) -> Text {
  if words.stray_accent(word) is some(accent) { return char_name(accent) }
  words.pronounceable(word)
}

// Returns how to say a run of one symbol, below full detail. A ruled line is "70 minus", and not
// seventy phrases.
pub fn say_run(run: Str) -> Text {
  require not run.is_empty()

  name = char_name(words.first_char(run))
  count = run.char_count()
  if count == 1 { name } else { "{count} {name}" }
}

// Given one of the parts that `words.split` makes, returns how much of it can be spelled in one
// phrase. That piece is a run of ASCII, or else one character.
pub fn piece_size(text: Str) -> Size {
  require not text.is_empty()
  claim is_cut(text, result)

  ascii_size = text.bytes.find_where(byte => byte >= 128) else text.size
  if ascii_size > 0 { ascii_size } else { words.first_char(text).utf8_size() }
}

// Returns a phrase that stands for this piece and no other. If the usual one would be taken for
// something else, as the name `plus` would, the piece is marked as literal. An empty pair is one
// piece.
pub fn spell(piece: Str) -> Text {
  require not piece.is_empty()
  claim read_back(result) == piece

  usual = usual_spelling(piece)
  if read_back(usual) == piece { usual } else { "literal {piece}" }
}

fn usual_spelling(piece: Str) -> Text {
  require not piece.is_empty()

  first = words.first_char(piece)
  if piece.size > 1 and bracket_kind(first) is some(:open(shape)) {
    return spell_empty_pair(shape, piece.trim_chars(ascii_set(`()[]{}`)))
  }

  match first {
    ' ' | '\t' => spell_run(piece)
    '0'..='9' => "number {piece}"
    'a'..='z' => words.pronounceable(piece)
    'A'..='Z' => spell_capitals(piece)
    else => char_name(first)
  }
}

fn spell_run(run: Str) -> Text {
  require not run.is_empty()

  name = char_name(words.first_char(run))
  if run.size > 1 { "{run.size} {name}s" } else { name }
}

// Without its last two words, `( )` could be taken for `()with `. No code sounds like those, since
// something is always spoken between two names.
fn spell_empty_pair(shape: Shape, gap: Str) -> Text {
  if gap.is_empty() { return empty_pair_name(shape) }
  runs = words.split(gap).map(run => spell_run(run))
  "{empty_pair_name(shape)} with {runs.join(" ")} in between"
}

fn spell_capitals(word: Str) -> Text {
  if word.get(1) is not some('A'..='Z') { return "cap {words.pronounceable(word)}" }
  if word.strip_suffix("s") is some(stem) { return "plural caps {words.pronounceable(stem)}" }
  "all caps {words.pronounceable(word)}"
}

// An announcement begins with one of these words, and so no piece of code may.
pub type Topic = blank | indent | outdent | unclosed | meaning | closes | unmatched | missing

pub fn announce(topic: Topic, details: Str) -> Text {
  claim read_back(result) == ""

  if details.is_empty() { topic.name } else { "{topic.name} {details}" }
}

// This isn't a Topic, so that the name `inside` needn't be a literal. A name has no space after it.
pub fn announce_inside(block: Str) -> Text {
  claim read_back(result) == ""

  "inside {block}"
}

// Returns the source text that a phrase stands for.
pub fn read_back(phrase: Str) -> Text {
  if phrase.strip_prefix("literal ") is some(piece) { return piece }
  if Topic.from_name(phrase.cut(' ').0) is not none { return "" }
  if phrase.starts_with("inside ") { return "" }
  read_usual_spelling(phrase) else ""
}

fn read_usual_spelling(phrase: Str) -> Text? {
  if prefix_words.has(phrase) { return none }
  if symbols_by_name.get(phrase) is some(symbol) { return "{symbol}" }

  match phrase.words().list() {
    ["number", digits] => digits
    ["character", code, ..] => "{try Char.of(try u32.of(try code.to_int()))}"
    ["cap", ..] => capitalized(letters_after("cap", phrase))
    ["all", "caps", ..] => letters_after("all caps", phrase).upper_ascii()
    ["plural", "caps", ..] => letters_after("plural caps", phrase).upper_ascii() + "s"
    [_, "spaces" | "tabs"] => read_runs(phrase)
    ["empty", "parens", ..] => "({read_runs(phrase)})"
    ["empty", "brackets", ..] => "[{read_runs(phrase)}]"
    ["empty", "braces", ..] => "\{{read_runs(phrase)}}"
    else => phrase.replace(" ", "")
  }
}

// Returns the spaces and tabs that a phrase mentions.
fn read_runs(phrase: Str) -> Text {
  var text = "", count = 0
  for word in phrase.words() {
    match word {
      "space" => text.add(" ")
      "tab" => text.add("\t")
      "spaces" => text.add(" ".repeat(count))
      "tabs" => text.add("\t".repeat(count))
      else => if word.to_int() is some(number) { count = number }
    }
  }

  text
}

fn letters_after(prefix: Str, phrase: Str) -> Text { phrase.trim_prefix(prefix).replace(" ", "") }

fn capitalized(word: Str) -> Text {
  initial = word.first_chars(1)
  initial.upper_ascii() + word[initial.size..]
}
