// How the listener has chosen to hear her code.
import unicode
import ./label { Label }
import ./language { Wording }
import ./numbers
import ./spelling
import ./words

// Without a limit, expansions could turn a line of braces into a hundred megabytes of labels.
const max_label_size = 200

pub type Detail = brief | normal | full

// Names are split before their words are looked up, so anything else would never be found.
pub type Abbreviation = Text where words.is_lower_case_word(it), "must be one word in lower case"

pub data Voice { detail: Detail = :normal, abbreviations: Map<Abbreviation, Wording> = Map() }

pub fn Voice.expansion(self, word: Str) -> Text? { try @abbreviations.get(unicode.lower(word)) }

// Returns a name's words. Underscores only join them, unless there's nothing else.
pub fn Voice.say_name(self, name: Str) -> Text {
  parts = words.split(name).filter(part => part != "_")
  if parts.is_empty() { return "underscore" }
  parts.map(part => @expansion(part) else spelling.say_word(part)).join(" ")
}

// The scanner tells names from numbers only in code. So what looks like a name in a comment or a
// string may be a hexadecimal number, whose letters are no abbreviation.
pub fn Voice.say_name_or_hexadecimal(self, text: Str) -> Text {
  if numbers.is_hexadecimal(text) { numbers.say_hexadecimal_in_text(text) } else { @say_name(text) }
}

// A label may come from a string, such as the quoted key in `"0xDB": {`.
pub fn Voice.say_label(self, label: Label) -> Text {
  label.map(name => @say_name_or_hexadecimal(name)).join(" ").first_bytes(max_label_size)
}
