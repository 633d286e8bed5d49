// Words the insides of comments and strings, at normal detail.
import unicode
import ./language { Region }
import ./span { Span, is_cut }
import ./spelling
import ./utterance { Utterance, point_into }
import ./voice { Voice }
import ./words

// A comment's punctuation is left out, but a string's is part of its value.
pub fn speak(text: Span, region: Region, voice: Voice) -> List<Utterance> {
  claim point_into(result, text)

  var utterances = List<Utterance>()
  terms = text.split(term_size)
  for at, span in terms {
    is_point = span.text == "." and terms.get(at + 1)?.text.get(0) is some('0'..='9')
    is_silent = match region {
      :comment if is_point => false  // `.5` isn't 5 here either.
      :comment => words.starts_in_space(span.text) or span.text is "," | "." | ":" | ";" | "`"
      :string => span.text == " " and text.text != " "
    }

    if is_silent { continue }
    utterances.push(Utterance { text: say_term(span.text, voice), span })
  }

  utterances
}

// A term is a name, a contraction such as `don't`, or a run of one symbol.
fn term_size(text: Str) -> Size {
  require not text.is_empty()
  claim is_cut(text, result)

  size = words.name_size(text)
  if size == 0 { return words.run_size(text) }
  ending = words.name_size(text[size..].strip_prefix("'") else return size)
  if 1 <= ending <= 2 { size + 1 + ending } else { size }
}

fn say_term(term: Str, voice: Voice) -> Text {
  require not term.is_empty()

  if not words.starts_in_name(term) { return spelling.say_run(term) }
  (name, ending) = term.cut('\'')
  voice.say_name_or_hexadecimal(name)
    + if ending is some(letters) { "'{unicode.lower(letters)}" } else { "" }
}
