// The messages that an editor sends, for the scripts and the scenes to share.
import json

pub const interrupt = `{"type":"interrupt"}`
pub const restart = `{"type":"restart"}`
pub const where_am_i = `{"type":"where"}`
pub const no_pace = `{"type":"pace"}`

// A line that's spoken has no `quiet` at all, as an editor would send it.
pub fn line(text: Str, number: Int = 1, quiet: Bool = false) -> Text {
  message = json.object().put("type", "line").put("number", number).put("text", text)
  if quiet { message.put("quiet", true).finish() } else { message.finish() }
}

pub fn detail(level: Str) -> Text {
  json.object().put("type", "detail").put("level", level).finish()
}

// Replaces the abbreviations with just this one.
pub fn abbreviation(word: Str, expansion: Str) -> Text {
  `{"type":"abbreviations","words":{` + "{json.quote(word)}:{json.quote(expansion)}}}"
}

pub fn pace(ahead: Int) -> Text {
  json.object().put("type", "pace").put("ahead", ahead).finish()
}

pub fn spoken(id: Int) -> Text { json.object().put("type", "spoken").put("id", id).finish() }
