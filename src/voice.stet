// How the listener has chosen to hear her code.
import ./words

pub type Detail = brief | normal | full

pub data Voice { detail: Detail = :normal }

// Returns a name's words. Underscores only join them, unless there's nothing else.
pub fn Voice.say_name(self, name: Str) -> Text {
  parts = words.split(name).filter(part => part != "_")
  if parts.is_empty() { return "underscore" }
  parts.map(part => words.pronounceable(part)).join(" ")
}
