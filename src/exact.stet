// Speech at full detail, from which a listener could type the line again.
import ./bracket_rule
import ./brackets { Ending }
import ./document { Reading }
import ./span { Span, joined }
import ./spelling
import ./token { text_of }
import ./utterance { Utterance, are_exact, note, point_into, sources }
import ./voice { Voice }
import ./words

// True if every empty pair that opens among the first `count` tokens is spelled all at once.
pub spec fn spells_empty_pairs(utterances: [Utterance], reading: Reading, count: Int) -> Bool {
  count <= reading.tokens.size and every at in 0..count {
    if reading.tokens[at].kind is :open(_) and reading.empty_pairs[at] is some(pair) {
      any said in utterances {
        not said.is_note and said.span.has_columns(pair.start, pair.end())
      }
    }
  }
}

pub fn speak(reading: Reading, voice: Voice) -> List<Utterance> {
  claim are_exact(result) and sources(result) == text_of(reading.tokens)
  claim spells_empty_pairs(result, reading, reading.tokens.size)
  claim point_into(result, reading.line)

  // An empty pair may begin or end in the middle of an operator, so the line is cut by columns.
  var utterances = List<Utterance>(), rest = reading.line
  for at, token in reading.tokens {
    invariant are_exact(utterances)
      and sources(utterances) + rest.text.bytes == reading.line.text.bytes
    invariant rest.is_in(reading.line) and rest.end() == reading.line.end()
    invariant spells_empty_pairs(utterances, reading, at)

    // No opening bracket is spelled before its turn.
    invariant every later in at..reading.tokens.size {
      if reading.tokens[later].kind is :open(_) { rest.start <= reading.tokens[later].span.start }
    }

    utterances.append(spell_text(rest.take_before(token.span.start), voice))
    if not token.is_bracket() { continue }
    match bracket_rule.mention_of(reading, at, :full) {
      :empty_pair(pair) => {
        span = rest.take_before(pair.end())
        utterances.push(Utterance { text: spelling.spell(span.text), span })
      }
      :ending(ending) => {
        utterances.append(spell_text(rest.take_before(token.span.end()), voice))
        utterances.append(ending_notes(ending, token.span, voice))
      }
      :shape_only => {}  // It's spelled like any other text.
      :silent => {}      // It was spelled with its empty pair.
    }
  }

  utterances + spell_text(rest, voice)
}

fn ending_notes(ending: Ending, span: Span, voice: Voice) -> List<Utterance> {
  from span
  claim are_exact(result) and sources(result).is_empty()
  claim point_into(result, span)

  :closes(label, missing) = ending else return [note(:unmatched, "", span)]
  var notes = List<Utterance>()
  if not label.is_empty() { notes.push(note(:closes, voice.say_label(label), span)) }
  for shape in missing { notes.push(utterance.missing_bracket(shape, span)) }

  notes
}

// An expansion follows its abbreviation. If it replaced it, `buf` would sound like `buffer`.
fn spell_text(span: Span, voice: Voice) -> List<Utterance> {
  claim are_exact(result) and sources(result) == span.text.bytes
  claim point_into(result, span)

  var utterances = List<Utterance>()
  parts = span.split(words.part_size)
  for at, part in parts {
    invariant are_exact(utterances) and sources(utterances) == joined(parts[..at])

    utterances.append(spell_part(part))
    if voice.expansion(part.text) is some(expansion) {
      utterances.push(note(:meaning, expansion, part))
    }
  }

  utterances
}

fn spell_part(part: Span) -> List<Utterance> {
  claim are_exact(result) and sources(result) == part.text.bytes
  claim point_into(result, part)

  var utterances = List<Utterance>()
  pieces = part.split(spelling.piece_size)
  for at, piece in pieces {
    invariant are_exact(utterances) and sources(utterances) == joined(pieces[..at])

    utterances.push(Utterance { text: spelling.spell(piece.text), span: piece })
  }

  utterances
}
