// Speech at full detail, from which a listener could type the line again.
import ./phrase { Phrase, are_exact, sound_alike, sources }
import ./span { Span, joined }
import ./spelling
import ./words

pub fn speak(span: Span) -> List<Phrase> {
  claim are_exact(result) and sources(result) == span.text.bytes

  var phrases = List<Phrase>()
  all_words = span.split(words.piece_size)
  for at, word in all_words {
    invariant are_exact(phrases) and sources(phrases) == joined(all_words[..at])

    phrases.append(spell_word(word))
  }

  phrases
}

fn spell_word(word: Span) -> List<Phrase> {
  claim are_exact(result) and sources(result) == word.text.bytes

  var phrases = List<Phrase>()
  pieces = word.split(spelling.piece_size)
  for at, piece in pieces {
    invariant are_exact(phrases) and sources(phrases) == joined(pieces[..at])

    phrases.push(Phrase { text: spelling.spell(piece.text), span: piece })
  }

  phrases
}

pub proof fn different_lines_sound_different(a: Span, b: Span) {
  require speak(a) returns _, speak(b) returns _
  claim if sound_alike(speak(a), speak(b)) { a.text == b.text }

  phrase.sound_decides_source(speak(a), speak(b))
}
