// Turns a line into utterances, at any level of detail.
import ./concise
import ./document { Reading }
import ./exact
import ./span { Span }
import ./spelling
import ./token { text_of }
import ./utterance { Utterance, are_exact, note, point_into, sound_alike, sources }
import ./voice { Detail, Voice }

pub fn speak(reading: Reading, voice: Voice) -> List<Utterance> {
  // At full detail every character is spoken, and so every operator and bracket is.
  claim if voice.detail is :full {
    are_exact(result) and sources(result) == text_of(reading.tokens)
  }

  claim if voice.detail is not :full {
    concise.covers_essentials(result, reading, reading.tokens.size)
  }

  claim match voice.detail {
    :brief | :normal => concise.covers_empty_pairs(result, reading, reading.tokens.size)
    :full => exact.spells_empty_pairs(result, reading, reading.tokens.size)
  }

  claim not result.is_empty()
  claim if reading.changed_indent() is some(indent) {
    indent.is_announced_by(result[0].text) and result[0].span == indent.span
  }

  claim point_into(result, reading.line)

  var utterances = List<Utterance>()
  if reading.indent is some(indent) and indent.change is some(change) {
    utterances.push(match change {
      :deeper => note(:indent, "to {indent.width}", indent.span)
      :shallower => note(:outdent, "to {indent.width}", indent.span)
      :unknown => note(:indent, "at {indent.width}", indent.span)
    })
  }

  utterances.append(indented_block_notes(reading, voice))
  utterances.append(match voice.detail {
    :brief | :normal => concise.speak(reading, voice)
    :full => exact.speak(reading, voice)
  })

  if reading.has_unclosed_string {
    utterances.push(note(:unclosed, "string", reading.line.after()))
  }

  if utterances.is_empty() { utterances.push(note(:blank, "", reading.line.after())) }
  utterances
}

fn indented_block_notes(reading: Reading, voice: Voice) -> List<Utterance> {
  claim if voice.detail is :full { are_exact(result) and sources(result).is_empty() }

  span = reading.indent?.span else return []
  spoken = if voice.detail is :brief { reading.ended.last_items(1) } else { reading.ended[..] }
  var notes = spoken.map(heading => ending_note(voice.say_label(heading.label), span, voice.detail))
  if reading.inside is some(heading) {
    text = spelling.announce_inside(voice.say_label(heading.label))
    notes.push(Utterance { text, span, is_note: true })
  }

  notes
}

fn ending_note(name: Str, span: Span, detail: Detail) -> Utterance {
  from span

  if detail is :full { return note(:closes, name, span) }
  Utterance { text: "end {name}", span, is_note: true }
}

// The readings may come from different languages, and from anywhere in their files, and she may
// have changed her abbreviations between them.
pub proof fn different_lines_sound_different(a: Reading, b: Reading, first: Voice, second: Voice) {
  require first.detail is :full, speak(a, first) returns _
  require second.detail is :full, speak(b, second) returns _
  claim if sound_alike(speak(a, first), speak(b, second)) { a.line.text == b.line.text }

  utterance.sound_decides_source(speak(a, first), speak(b, second))
}
