// Ways to generate a description of a language, and lines that use its markers.
import ./language { BlockComment, Description, Marker, StringStyle }

// These begin with each other, and overlap with brackets, separators, names and numbers.
const markers: List<Text> =
  `' '' ''' \ \) + ++ ( (* *) [] . .. [. or r' 2> ≠ é`.words().list().map(marker => "{marker}")

const fillers: List<Text> = [" ", "\t", "(", ")", "[", "]", "\{", "}", "a", "_", "2", ";", "%", "§"]

pub type MarkerChoice = Int where 0 <= it < markers.size
pub type FillerChoice = Int where 0 <= it < fillers.size

// A string with no `close` of its own ends as it began.
pub data Quoting { close: MarkerChoice?, escape: Escape, multiline: Bool, one_character: Bool }
pub type Escape = absent | doubled | other(MarkerChoice)

pub type Role =
  | operator
  | line_comment
  | block_comment(close: MarkerChoice, nests: Bool)
  | string(Quoting)

pub data Rule { marker: MarkerChoice, role: Role }

// `described` picks one of the markers that the description uses.
pub type Part = described(u8) | marker(MarkerChoice) | filler(FillerChoice)

// Only the first rule for each marker counts, since the server refuses a marker with two meanings.
pub fn description_of(rules: [Rule]) -> Description {
  var description = Description {}, used = Set<Int>()
  for Rule { marker, role } in rules {
    if not used.add(marker) { continue }
    open = markers[marker]
    match role {
      :operator => description.operators[open] = "operator {marker}"
      :line_comment => description.line_comments.push(open)
      :block_comment(close, nests) =>
        description.block_comments.push(BlockComment { open, close: markers[close], nests })
      :string(quoting) => description.strings.push(style_of(marker, quoting))
    }
  }

  description
}

fn style_of(open: MarkerChoice, quoting: Quoting) -> StringStyle {
  Quoting { multiline, one_character, .. } = quoting
  close = markers[quoting.close else open]
  escape: Marker? = match quoting.escape {
    :absent => none
    :doubled => close
    :other(marker) => markers[marker]
  }

  StringStyle { open: markers[open], close, escape, multiline, one_character }
}

pub fn line_of(description: Description, parts: [Part]) -> Text {
  described = markers_in(description)
  parts
    .map(part => match part {
      :described(choice) => if described.is_empty() {
        ""
      } else {
        described[choice % described.size]
      }
      :marker(choice) => markers[choice]
      :filler(choice) => fillers[choice]
    })
    .join("")
}

fn markers_in(description: Description) -> List<Marker> {
  var found = description.operators.keys() + description.line_comments
  for comment in description.block_comments { found.append([comment.open, comment.close]) }

  for style in description.strings {
    found.append([style.open, style.close, style.escape else style.close])
  }

  found
}
