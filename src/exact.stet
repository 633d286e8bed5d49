// Speech at full detail, from which a listener could type the line again.
import ./brackets { Ending }
import ./document { Reading }
import ./phrase { Phrase, are_exact, note, point_into, sources }
import ./span { Span, joined }
import ./spelling
import ./token { text_of }
import ./voice { Voice }
import ./words

// True if every empty pair that opens among the first `count` tokens is spelled by one phrase.
pub spec fn spells_empty_pairs(phrases: [Phrase], reading: Reading, count: Int) -> Bool {
  count <= reading.tokens.size and every at in 0..count {
    if reading.tokens[at].kind is :open(_) and reading.empty_pairs[at] is some(pair) {
      any said in phrases {
        not said.is_note and said.span.has_columns(pair.start, pair.end())
      }
    }
  }
}

pub fn speak(reading: Reading, voice: Voice) -> List<Phrase> {
  claim are_exact(result) and sources(result) == text_of(reading.tokens)
  claim spells_empty_pairs(result, reading, reading.tokens.size)
  claim point_into(result, reading.line)

  // An empty pair may begin or end in the middle of an operator, so the line is cut by columns.
  var phrases = List<Phrase>(), rest = reading.line
  for at, token in reading.tokens {
    invariant are_exact(phrases) and sources(phrases) + rest.text.bytes == reading.line.text.bytes
    invariant rest.is_in(reading.line) and rest.end() == reading.line.end()
    invariant spells_empty_pairs(phrases, reading, at)

    // No opening bracket is spelled before its turn.
    invariant every later in at..reading.tokens.size {
      if reading.tokens[later].kind is :open(_) { rest.start <= reading.tokens[later].span.start }
    }

    phrases.append(spell_text(rest.take_before(token.span.start), voice))
    if token.kind is :open(_) and reading.empty_pairs[at] is some(pair) {
      span = rest.take_before(pair.end())
      phrases.push(Phrase { text: spelling.spell(span.text), span })
    } else if token.kind is :close(_) and reading.notable_ending(at) is some(ending) {
      phrases.append(spell_text(rest.take_before(token.span.end()), voice))
      phrases.append(ending_notes(ending, token.span, voice))
    }
  }

  phrases + spell_text(rest, voice)
}

fn ending_notes(ending: Ending, span: Span, voice: Voice) -> List<Phrase> {
  from span
  claim are_exact(result) and sources(result).is_empty()
  claim point_into(result, span)

  :closes(label, missing) = ending else return [note(:unmatched, "", span)]
  var notes = List<Phrase>()
  if not label.is_empty() { notes.push(note(:closes, voice.say_label(label), span)) }
  for shape in missing { notes.push(phrase.missing_bracket(shape, span)) }

  notes
}

// An expansion follows its abbreviation. If it replaced it, `buf` would sound like `buffer`.
fn spell_text(span: Span, voice: Voice) -> List<Phrase> {
  claim are_exact(result) and sources(result) == span.text.bytes
  claim point_into(result, span)

  var phrases = List<Phrase>()
  all_words = span.split(words.piece_size)
  for at, word in all_words {
    invariant are_exact(phrases) and sources(phrases) == joined(all_words[..at])

    phrases.append(spell_word(word))
    if voice.expansion(word.text) is some(expansion) {
      phrases.push(note(:meaning, expansion, word))
    }
  }

  phrases
}

fn spell_word(word: Span) -> List<Phrase> {
  claim are_exact(result) and sources(result) == word.text.bytes
  claim point_into(result, word)

  var phrases = List<Phrase>()
  pieces = word.split(spelling.piece_size)
  for at, piece in pieces {
    invariant are_exact(phrases) and sources(phrases) == joined(pieces[..at])

    phrases.push(Phrase { text: spelling.spell(piece.text), span: piece })
  }

  phrases
}
