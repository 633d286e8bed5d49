// What the server remembers about one editor, and what each of its requests does.
import ./document { Document }
import ./language { Description, Language }
import ./protocol { Line, Phrase, Refusal, Reply, Request }
import ./speech
import ./voice { Voice }

const max_open_brackets = 10_000

pub type Session {
  language: Language = language.plain(),
  voice: Voice = Voice {},
  document: Document = Document(),
}

pub fn Session.new() -> Session { Session {} }

pub fn Session.handle(edit self, request: Request) -> List<Reply> fails Refusal {
  match request {
    :line(line) => return @speak(line)
    :language(description) => @set_language(description)
    :detail(choice) => @voice.detail = choice.level
    :abbreviations(list) => @voice.abbreviations = list.words
    :restart => @document = Document()
  }

  [:ok]
}

fn Session.set_language(edit self, description: Description) {
  @language = Language(description) catch e {
    fail Refusal { code: :invalid, message: "{e.marker} has two meanings" }
  }

  @document = Document()
}

fn Session.speak(edit self, line: Line) -> List<Reply> {
  if @document.open_brackets() > max_open_brackets {
    message = "over {max_open_brackets} brackets are open, so send a restart"
    fail Refusal { code: :too_deep, message, line: line.number }
  }

  reading = @document.read(@language, line.text)
  if line.quiet { return [] }

  phrases = speech.speak(reading, @voice)
  List.filled_by(phrases.size, i => Reply.phrase(Phrase {
    line: line.number,
    start: phrases[i].span.start,
    end: phrases[i].span.end(),
    text: phrases[i].text,
    last: i == phrases.size - 1,
  }))
}
