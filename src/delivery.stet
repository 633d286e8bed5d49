// Puts a line's speech in the form that the editor gets, and states the rules in those terms.
import ./concise
import ./document { Reading }
import ./empty_pairs { is_empty_pair }
import ./protocol { Phrase }
import ./speech
import ./spelling { read_back }
import ./utterance { Utterance, sources }
import ./voice { Detail, Voice }

// True if the phrase has these words, and the columns of their source.
spec fn conveys(sent: Phrase, said: Utterance) -> Bool {
  sent.text == said.text and said.span.has_columns(sent.start, sent.end)
}

// True if there are phrases, each has the line's number, and only the last is marked as last.
spec fn are_labeled(phrases: [Phrase], number: Size) -> Bool {
  phrases.size > 0 and every at, sent in phrases {
    sent.line == number and sent.last == (at == phrases.size - 1)
  }
}

spec fn source_heard(sent: Phrase) -> [u8] {
  if read_back(sent.text) returns _ { read_back(sent.text).bytes } else { [] }
}

// True if the words alone give back the whole line, and each piece is at its phrase's columns.
spec fn is_whole_line_sent(phrases: [Phrase], line: Str) -> Bool {
  phrases.flat_map(sent => source_heard(sent)) == line.bytes and every sent in phrases {
    sent.start <= sent.end <= utf8_chars(line).size
      and if not source_heard(sent).is_empty() {
        utf8_chars(line)[sent.start..sent.end] == utf8_chars(source_heard(sent))
      }
  }
}

// True if every essential token has a phrase with its words, at its columns.
spec fn are_essentials_sent(phrases: [Phrase], reading: Reading) -> Bool {
  every at, token in reading.tokens {
    if concise.is_essential(reading, at) {
      any sent in phrases {
        concise.are_words_for(sent.text, token) and token.span.has_columns(sent.start, sent.end)
      }
    }
  }
}

// True if every empty pair has a phrase at the columns of all of it, which gives its shape. At full
// detail it stands for some text, which `is_whole_line_sent` then ties to those columns.
spec fn are_empty_pairs_sent(phrases: [Phrase], reading: Reading, detail: Detail) -> Bool {
  tokens = reading.tokens
  every open in 0..tokens.size {
    every close in 0..tokens.size {
      if tokens[open].kind is :open(shape)
          and is_empty_pair(reading.line.text, tokens, open, close) {
        any sent in phrases {
          sent.start == tokens[open].span.start
            and sent.end == tokens[close].span.start + 1
            and match detail {
              :full => not source_heard(sent).is_empty()
              :brief | :normal => sent.text == "empty {shape.name}s"
            }
        }
      }
    }
  }
}

// True if these phrases give her all that she's owed for a line at this level of detail.
pub spec fn are_faithful(
  phrases: [Phrase],
  number: Size,
  reading: Reading,
  detail: Detail,
) -> Bool {
  opaque
  are_labeled(phrases, number)
    and every sent in phrases { sent.start <= sent.end <= utf8_chars(reading.line.text).size }
    and if reading.changed_indent() is some(indent) {
      indent.is_announced_by(phrases[0].text)
        and indent.span.has_columns(phrases[0].start, phrases[0].end)
    }
    and are_empty_pairs_sent(phrases, reading, detail)
    and match detail {
      :full => is_whole_line_sent(phrases, reading.line.text)
      :brief | :normal => are_essentials_sent(phrases, reading)
    }
}

// The phrases have no ids until they're queued.
pub fn phrases_for(number: Size, reading: Reading, voice: Voice) -> List<Phrase> {
  claim are_faithful(result, number, reading, voice.detail)
  claim every sent in result { sent.id == 0 }
  claim result.size == speech.speak(reading, voice).size
    and every at, said in speech.speak(reading, voice) { conveys(result[at], said) }

  all_said = speech.speak(reading, voice)
  var phrases = List<Phrase>()
  for at, said in all_said {
    invariant phrases.size == at
    invariant every i in 0..at {
      conveys(phrases[i], all_said[i])
        and phrases[i].line == number
        and phrases[i].last == (i == all_said.size - 1)
    }

    phrases.push(Phrase {
      line: number,
      start: said.span.start,
      end: said.span.end(),
      text: said.text,
      last: at == all_said.size - 1,
    })
  }

  prove if voice.detail is :full {
    phrases.flat_map(sent => source_heard(sent)) == sources(all_said)
  } by {
    flat_map_same(phrases, sent => source_heard(sent), all_said, said => said.source())
  }

  phrases
}
