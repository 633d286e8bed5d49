// What the server remembers about one editor, and what each of its requests does.
import ./delivery
import ./document { Document }
import ./language { Description, Language }
import ./protocol { Line, Phrase, Refusal, Reply, Request }
import ./queue { Queue }
import ./voice { Voice }

const max_open_brackets = 10_000

// An interrupt is noticed between batches.
const max_batch_phrases = 128

pub type Session {
  language: Language = language.plain(),
  voice: Voice = Voice {},
  document: Document = Document(),
  pub readonly queue: Queue = Queue(),
}

pub fn Session.new() -> Session { Session {} }

// Returns the reply that's due at once, if there is one. It goes ahead of any queued phrases.
pub fn Session.handle(edit self, request: Request) -> Reply? {
  claim @queue.sent >= old @queue.sent and result is not some(:phrase(_))
  claim (request is :interrupt) == (result is some(:interrupted(_)))

  // An acknowledgment covers every phrase that has been made so far.
  claim if result is some(:interrupted(interruption)) {
    interruption.through == @queue.sent
      and @queue.sent == old @queue.sent + old @queue.waiting.size
      and @queue.waiting.is_empty()
  }

  @apply(request) catch refusal { :error(refusal) }
}

fn Session.apply(edit self, request: Request) -> Reply? fails Refusal {
  match request {
    :language(description) => @set_language(description)
    :abbreviations(list) => @voice.abbreviations = list.words
    :detail(choice) => @voice.detail = choice.level
    :pace(pace) => @queue.set_pace(pace.ahead)
    :restart => @document = Document()
    :line(line) => @add_line(line)
    :spoken(report) => @mark_spoken(report.id)
    :interrupt => return :interrupted(@queue.interrupt())
  }

  if request is :line(_) | :spoken(_) { none } else { :ok }
}

// Takes the next few phrases that the editor is ready for.
pub fn Session.next_batch(edit self) -> List<Reply> {
  claim @queue.sent == old @queue.sent + result.size
  claim every i, reply in result {
    reply is :phrase(phrase) and phrase.id == old @queue.sent + 1 + i
  }

  var batch = List<Reply>()
  while batch.size < max_batch_phrases {
    phrase = @queue.pop() else break
    batch.push(:phrase(phrase))
  }

  batch
}

fn Session.set_language(edit self, description: Description) {
  @language = Language(description) catch e {
    fail Refusal { code: :invalid, message: "{e.marker} has two meanings" }
  }

  @document = Document()
}

fn Session.mark_spoken(edit self, id: Size) {
  if not @queue.mark_spoken(id) {
    fail Refusal { code: :invalid, message: "phrase {id} hasn't been sent" }
  }
}

fn Session.add_line(edit self, line: Line) {
  claim @queue.sent == old @queue.sent

  if @document.open_brackets() > max_open_brackets {
    message = "over {max_open_brackets} brackets are open, so send a restart"
    fail Refusal { code: :too_deep, message, line: line.number }
  }

  // A line is read even if there's no room to speak it, so that later blocks get the right names.
  reading = @document.read(@language, line.text)
  if line.quiet { return }
  if @queue.is_full() {
    fail Refusal { code: :queue_full, message: "too many phrases are waiting", line: line.number }
  }

  for phrase in take delivery.phrases_for(line.number, reading, @voice) { @queue.push(phrase) }
}
