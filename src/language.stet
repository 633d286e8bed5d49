// What an editor tells the server about a programming language.
import json { Json }
import ./span { is_cut }
import ./words

const max_marker_size = 32
const default_tab_width = 4
pub const max_tab_width = 1000

// The characters of an operator or a delimiter.
pub type Marker = Text
  where 1 <= it.size <= max_marker_size, "must be 1 to 32 bytes",
    not it.has(' ') and not it.has_controls(), "can't have spaces or control characters"

// What to say in place of some code. Without a letter, a synthesizer might say nothing.
pub type Wording = Text
  where 1 <= it.size <= 100, "must be 1 to 100 bytes",
    words.has_letter(it) and not it.has_controls(), "needs a letter, and no control characters"

pub type Keyword = Text
  where 1 <= it.size <= max_marker_size, "must be 1 to 32 bytes",
    words.name_size(it) == it.size, "must be a name"

pub type TabWidth = Int where 1 <= it <= max_tab_width

pub data BlockComment { open: Marker, close: Marker, nests: Bool = false }

pub data StringStyle {
  open: Marker,
  close: Marker,
  escape: Marker? = none,
  multiline: Bool = false,
  one_character: Bool = false,
}

pub data Description is Json {
  line_comments: List<Marker> = [],
  block_comments: List<BlockComment> = [],
  strings: List<StringStyle> = [],
  operators: Map<Marker, Wording> = Map(),
  blocks: List<Keyword> = [],       // such as `if`
  definitions: List<Keyword> = [],  // such as `class`, which a name follows
  indented_blocks: Bool = false,
  tab_width: TabWidth = default_tab_width,
}

pub type Region = comment | string

// A kind of comment or string. One with no `close` runs to the end of its line.
pub data Enclosure {
  region: Region,
  open: Marker,
  close: Marker? = none,
  escape: Marker? = none,
  nests: Bool = false,
  multiline: Bool = false,
  one_character: Bool = false,
}

pub type Meaning = operator(Wording) | opens(Enclosure)

pub type Language {
  meanings: Map<Text, Meaning> = Map(),
  longest_marker: Size = 0,
  pub readonly block_keywords: Set<Keyword> = Set(),
  pub readonly definition_keywords: Set<Keyword> = Set(),
  pub readonly indented_blocks: Bool = false,
  pub readonly tab_width: TabWidth = default_tab_width,
}
  claim every marker, _ in @meanings { 1 <= marker.size <= @longest_marker }

pub spec fn Language.meaning_of(self, marker: Str) -> Meaning? { @meanings.get(marker) }

pub fn Language.is_keyword(self, word: Str) -> Bool {
  @block_keywords.has(word) or @definition_keywords.has(word)
}

pub data AmbiguousMarker { marker: Text }

// A language with no comments, strings or named operators.
pub fn plain() -> Language { Language {} }

// True if the description makes this marker that operator, or the start of that kind of text.
spec fn Description.gives(self, marker: Str, meaning: Meaning) -> Bool {
  match meaning {
    :operator(wording) => @operators.get(marker) == wording
    :opens(enclosure) => match enclosure.region {
      :comment => any open in @line_comments { open == marker }
        or any comment in @block_comments { comment.open == marker }
      :string => any style in @strings { style.open == marker }
    }
  }
}

pub fn Language.new(description: Description) -> Language fails AmbiguousMarker {
  claim if succeeds {
    every marker, wording in description.operators {
      result.meaning_of(marker) == :operator(wording)
    }
  }

  // No marker has a meaning that she didn't give it.
  claim if succeeds {
    every marker, meaning in result.meanings { description.gives(marker, meaning) }
  }

  var language = Language {
    block_keywords: Set.of(description.blocks),
    definition_keywords: Set.of(description.definitions),
    indented_blocks: description.indented_blocks,
    tab_width: description.tab_width,
  }

  for open in description.line_comments {
    language.add(open, :opens(Enclosure { region: :comment, open }))
  }

  for BlockComment { open, close, nests } in description.block_comments {
    language.add(open, :opens(Enclosure { region: :comment, open, close, nests, multiline: true }))
  }

  for StringStyle { open, close, escape, multiline, one_character } in description.strings {
    enclosure = Enclosure { region: :string, open, close, escape, multiline, one_character }
    language.add(open, :opens(enclosure))
  }

  for marker, wording in description.operators { language.add(marker, :operator(wording)) }

  language
}

fn Language.add(edit self, marker: Marker, take meaning: Meaning) {
  if @meanings.has(marker) { fail AmbiguousMarker { marker } }
  @meanings[marker] = meaning
  @longest_marker = max(@longest_marker, marker.size)
}

// Returns the size and meaning of the longest marker that `code` starts with.
pub fn Language.marker_at(self, code: Str) -> (Size, Meaning)? {
  claim if result is some((size, meaning)) {
    is_cut(code, size) and @meaning_of(code[..size]) == meaning
  }

  // An operator that isn't a word loses only to a longer marker.
  claim every size in 1..=code.size {
    if code.slice(0, size) is some(marker)
        and @meaning_of(marker) is some(:operator(_))
        and not words.ends_in_name(marker) {
      result is some(found) and found.0 >= size
    }
  }

  for size in reverse 1..=@longest_marker {
    marker = code.slice(0, size) else continue
    meaning = @meanings.get(marker) else continue
    after = code[size..]

    // The operator `or` isn't the start of the name `order`.
    if words.run_together(marker, after) { continue }
    if meaning is :opens(enclosure) and not enclosure.can_hold(after) { continue }
    return (size, meaning)
  }

  none
}

// This tells the character `'a'` from the lifetime `'a`.
fn Enclosure.can_hold(self, text: Str) -> Bool {
  if not @one_character or @escape_size(@open, text) is not none { return true }
  character = text.first_chars(1)
  @close_size(character, text[character.size..]) is not none
}

// Returns true if `text` starts with the marker, and neither of its ends is in the middle of a
// word. Here and below, `before` is what the line has just before `text`.
fn is_next(marker: Str, before: Str, text: Str) -> Bool {
  after = text.strip_prefix(marker) else return false
  not words.run_together(before, marker) and not words.run_together(marker, after)
}

// If `text` starts with the closing delimiter, and with no longer one, returns its size.
pub fn Enclosure.close_size(self, before: Str, text: Str) -> Size? {
  claim if result is some(cut) { is_cut(text, cut) }

  close = try @close
  if @open.size > close.size and @nests_at(before, text) { return none }
  if is_next(close, before, text) { close.size } else { none }
}

// If `text` starts with an escape, returns its size together with the character that it escapes.
pub fn Enclosure.escape_size(self, before: Str, text: Str) -> Size? {
  claim if result is some(cut) { is_cut(text, cut) }

  escape = try @escape
  escaped = try text.strip_prefix(escape)

  // In SQL a quote escapes only another quote, and otherwise ends the string.
  if @close == escape {
    return if is_next(escape + escape, before, text) { 2 * escape.size } else { none }
  }

  if not is_next(escape, before, text) { return none }
  if @close_size(before, text) is some(size) and size > escape.size { return none }
  escape.size + escaped.first_chars(1).size
}

pub fn Enclosure.nests_at(self, before: Str, text: Str) -> Bool {
  @nests and is_next(@open, before, text)
}
