// Speech at full detail, from which a listener could type the line again.
import ./blocks { Ending }
import ./document { Reading }
import ./phrase { Phrase, are_exact, note, point_into, sources }
import ./span { Span, joined }
import ./spelling
import ./token { Token, text_of }
import ./voice { Voice }
import ./words

pub fn speak(reading: Reading, voice: Voice) -> List<Phrase> {
  claim are_exact(result) and sources(result) == text_of(reading.tokens)
  claim point_into(result, reading.line)

  var phrases = List<Phrase>()
  for at, token in reading.tokens {
    invariant are_exact(phrases) and sources(phrases) == text_of(reading.tokens[..at])

    if not token.is_in_operator { phrases.append(spell_token(token, voice)) }
    if reading.notable_ending(at) is some(ending) {
      // These come straight after their bracket, even in the middle of an operator.
      later =
        phrases.split_off(phrases.partition_point(said => said.span.start <= token.span.start))
      phrases.append(ending_notes(ending, token.span, voice) + later)
    }
  }

  phrases
}

fn ending_notes(ending: Ending, span: Span, voice: Voice) -> List<Phrase> {
  from span
  claim are_exact(result) and sources(result).is_empty()
  claim point_into(result, span)

  :closes(label, missing) = ending else return [note(:unmatched, "", span)]
  var notes = List<Phrase>()
  if not label.is_empty() { notes.push(note(:closes, voice.say_label(label), span)) }
  for shape in missing { notes.push(phrase.missing_bracket(shape, span)) }

  notes
}

// An expansion follows its abbreviation. If it replaced it, `buf` would sound like `buffer`.
fn spell_token(token: Token, voice: Voice) -> List<Phrase> {
  claim are_exact(result) and sources(result) == token.span.text.bytes
  claim point_into(result, token.span)

  var phrases = List<Phrase>()
  all_words = token.span.split(words.piece_size)
  for at, word in all_words {
    invariant are_exact(phrases) and sources(phrases) == joined(all_words[..at])

    phrases.append(spell_word(word))
    if voice.expansion(word.text) is some(expansion) {
      phrases.push(note(:meaning, expansion, word))
    }
  }

  phrases
}

fn spell_word(word: Span) -> List<Phrase> {
  claim are_exact(result) and sources(result) == word.text.bytes
  claim point_into(result, word)

  var phrases = List<Phrase>()
  pieces = word.split(spelling.piece_size)
  for at, piece in pieces {
    invariant are_exact(phrases) and sources(phrases) == joined(pieces[..at])

    phrases.push(Phrase { text: spelling.spell(piece.text), span: piece })
  }

  phrases
}
