// Languages, a voice and ways to generate lines, for the other tests to share.
import json
import ./language { Description, Language }
import ./voice { Detail, Voice }

pub const sample_language: Language = language_like_rust()

fn language_like_rust() -> Language {
  description = json.try_decode<Description>(
    [
      `{"line_comments": ["//"],`,
      ` "blocks": ["if", "else", "for", "try", "catch"], "definitions": ["fn", "class", "impl"],`,
      ` "block_comments": [{"open": "/*", "close": "*/", "nests": true}],`,
      ` "strings": [`,
      `  {"open": "\"", "close": "\"", "escape": "\\"},`,
      `  {"open": "'", "close": "'", "escape": "\\", "one_character": true},`,
      `  {"open": "r\"", "close": "\"", "escape": "\"", "multiline": true}],`,
      ` "operators": {"=": "gets", "==": "equals", "+": "plus", "*": "times", "/": "over",`,
      `  "<": "less than", "..": "up to", "->": "returns", "or": "or", "≠": "is not"}}`,
    ].join("")
  ) else panic("the description is invalid")
  Language(description) catch _ { panic("the description is ambiguous") }
}

// `case` is in both lists of keywords, and `else` is also an operator.
pub fn indented_description() -> Description {
  json.try_decode<Description>(
    [
      `{"indented_blocks": true, "line_comments": ["#"], "operators": {"else": "otherwise"},`,
      ` "blocks": ["if", "else", "async", "case"], "definitions": ["def", "class", "case"],`,
      ` "block_comments": [{"open": "/*", "close": "*/"}],`,
      ` "strings": [{"open": "'", "close": "'", "multiline": true}]}`,
    ].join("")
  ) else panic("the description is invalid")
}

pub fn voice_at(detail: Detail) -> Voice {
  Voice { detail, abbreviations: Map.of_pairs([("buf", "buffer"), ("fn", "function")]) }
}

// These are chosen to be mistaken for each other.
const symbols = `(|)|[|]|{|}| |+|=|*|/|<|.|,|;|_|"|'|\|≠|/*|*/|r"`
const names = "\t| or |if |fn |a|A|s|x|2|é|plus|cap|literal|number|space|spaces|buf|buffer|blank"
const accent = "\u{338}"
const fragments: List<Text> = "{symbols}|{names}|{accent}".split('|').map(fragment => "{fragment}")

pub type Fragment = Int where 0 <= it < fragments.size

pub fn code(parts: [Fragment]) -> Text { parts.map(part => fragments[part]).join("") }

// Returns every line of up to three fragments.
pub fn short_lines() -> List<Text> {
  choices = fragments + [""]
  choices.flat_map(a => choices.flat_map(b => choices.map(c => "{a}{b}{c}")))
}
