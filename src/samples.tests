// A language, and ways to generate lines of it, for the other tests to share.
import json
import ./language { Description, Language }

pub fn sample_language() -> Language {
  description = json.try_decode<Description>(
    [
      `{"line_comments": ["//"],`,
      ` "block_comments": [{"open": "/*", "close": "*/", "nests": true}],`,
      ` "strings": [`,
      `  {"open": "\"", "close": "\"", "escape": "\\"},`,
      `  {"open": "'", "close": "'", "escape": "\\", "one_character": true},`,
      `  {"open": "r\"", "close": "\"", "escape": "\"", "multiline": true}],`,
      ` "operators": {"=": "gets", "==": "equals", "+": "plus", "*": "times", "/": "over",`,
      `  "<": "less than", "..": "up to", "->": "returns", "or": "or", "≠": "is not"}}`,
    ].join("")
  ) else panic("the description is invalid")
  Language(description) catch _ { panic("the description is ambiguous") }
}
