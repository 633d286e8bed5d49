// What the server remembers about one editor, and what each of its requests does.
import ./counter
import ./delivery
import ./document { Document, Reading }
import ./indentation { Hearing }
import ./language { Description, Language }
import ./protocol { Interruption, Line, Phrase, Refusal, RefusalCode, Reply, Request }
import ./queue { Queue }
import ./voice { Voice }
import ./whereabouts

const max_open_blocks = 10_000

// An interrupt is noticed between batches.
const max_batch_phrases = 128

pub type Session {
  language: Language = language.plain(),
  voice: Voice = Voice {},
  document: Document = Document(),
  indent_hearing: Hearing = :heard,
  pub readonly queue: Queue = Queue(),
}

pub fn Session.new() -> Session { Session {} }

// Returns the reply that's due at once, if there is one. It goes ahead of any queued phrases.
pub fn Session.handle(edit self, request: Request) -> Reply? {
  claim terminates
  claim @queue.sent >= old @queue.sent and result is not some(:phrase(_))
  claim (request is :interrupt) == (result is some(:interrupted(_)))

  // An acknowledgment covers every phrase that has been made so far.
  claim if result is some(:interrupted(interruption)) {
    interruption.through == @queue.sent
      and @queue.sent == old @queue.sent + old @queue.waiting.size
      and @queue.waiting.is_empty()
  }

  // A line or a `where` that's accepted adds its own phrases, in her voice, and nothing else adds
  // or drops any.
  claim match request {
    :line(line) if result is none and not line.quiet =>
      @queue.contents() == (old @queue).contents() + (old self).phrases_owed(line)
    :where if result is none =>
      @queue.contents() == (old @queue).contents() + whereabouts.answer(@document, @voice)
    :interrupt => @queue.waiting.is_empty()
    else => @queue.waiting == old @queue.waiting
  }

  // A line is refused only at a limit, and then she's told which line it was.
  claim if request is :line(line) {
    if (old @document).depth() > max_open_blocks {
      refuses(result, line, :too_deep)
    } else if (old @queue).is_full() and not line.quiet {
      refuses(result, line, :queue_full)
    } else {
      result is none
    }
  }

  // Only a full queue keeps her from learning where she is.
  claim if request is :where {
    if (old @queue).is_full() {
      result is some(:error(refusal)) and refusal.code is :queue_full and refusal.line is none
    } else {
      result is none
    }
  }

  // Each setting is the last one that she chose.
  spec was_paced = (old @queue).is_paced()
  claim @queue.is_paced() == if request is :pace(pace) { pace.ahead is not none } else { was_paced }
  claim @voice.detail == if request is :detail(choice) { choice.level } else { old @voice.detail }
  claim identical(
    @voice.abbreviations,
    if request is :abbreviations(list) { list.words } else { old @voice.abbreviations },
  )
  claim if request is :language(description) and result == :ok {
    identical(@language, Language(description))
  } else {
    identical(@language, old @language)
  }

  // Each line is read from where the last one left off, until she starts again.
  claim match request {
    :line(line) if not refuses(result, line, :too_deep) =>
      @document == (old self).after_reading(line).0
    :restart | :language(_) if result == :ok => @document == Document()
    else => @document == old @document
  }

  // A change of indentation is owed once it goes unheard, until it's announced or she starts again.
  spec changes_indent = request is :line(line)
    and (old @document).depth() <= max_open_blocks
    and (old self).after_reading(line).1.changed_indent() is not none
  claim match request {
    :line(line) if changes_indent and result is none and not line.quiet =>
      @indent_hearing is :unconfirmed(id) and id == (old @queue).last_id() + 1
    :line(_) if changes_indent => @indent_hearing is :unheard
    :interrupt if old @indent_hearing is :unconfirmed(id) and (id > old @queue.sent or was_paced) =>
      @indent_hearing is :unheard
    :spoken(report)
      if old @indent_hearing is :unconfirmed(id) and id <= report.id <= old @queue.sent =>
        @indent_hearing is :heard
    :restart | :language(_) if result == :ok => @indent_hearing is :heard
    else => @indent_hearing == old @indent_hearing
  }

  @apply(request) catch refusal { :error(refusal) }
}

spec fn refuses(reply: Reply?, line: Line, code: RefusalCode) -> Bool {
  reply is some(:error(refusal)) and refusal.code == code and refusal.line == line.number
}

// What she should hear if this line comes next. Only claims call this.
fn Session.phrases_owed(self, line: Line) -> List<Phrase> {
  delivery.phrases_for(line.number, @after_reading(line).1, @voice)
}

fn Session.after_reading(self, line: Line) -> (Document, Reading) {
  from line

  @document.after_reading(@language, line.text, line.number, @indent_hearing is :unheard)
}

fn Session.apply(edit self, request: Request) -> Reply? fails Refusal {
  match request {
    :language(description) => @set_language(description)
    :abbreviations(list) => @voice.abbreviations = list.words
    :detail(choice) => @voice.detail = choice.level
    :pace(pace) => @queue.set_pace(pace.ahead)
    :restart => @restart()
    :line(line) => @add_line(line)
    :spoken(report) => @mark_spoken(report.id)
    :interrupt => return :interrupted(@interrupt())
    :where => @answer_where()
  }

  if request is :line(_) | :spoken(_) | :where { none } else { :ok }
}

// Takes the next few phrases that the editor is ready for.
pub fn Session.next_batch(edit self) -> List<Reply> {
  claim terminates
  claim @indent_hearing == old @indent_hearing and @queue.is_paced() == (old @queue).is_paced()
  claim @queue.sent == old @queue.sent + result.size
  claim every i, reply in result {
    reply is :phrase(phrase) and phrase.id == old @queue.sent + 1 + i
  }

  // The batch is the front of the queue, and is only empty if nothing may be sent.
  claim result.is_empty() == not (old @queue).can_send()
  claim result.size <= old @queue.waiting.size
    and @queue.waiting.items() == (old @queue.waiting).items()[result.size..]
    and every i, reply in result { reply == :phrase((old @queue.waiting)[i]) }

  var batch = List<Reply>()
  while batch.size < max_batch_phrases {
    phrase = @queue.pop() else break
    batch.push(:phrase(phrase))
  }

  batch
}

fn Session.set_language(edit self, description: Description) {
  @language = Language(description) catch e {
    fail Refusal { code: :invalid, message: "{e.marker} has two meanings" }
  }

  @restart()
}

fn Session.restart(edit self) {
  @document = Document()
  @indent_hearing = :heard
}

// With no pace, an editor needn't report what it has spoken, so what it was sent counts as heard.
fn Session.interrupt(edit self) -> Interruption {
  if @indent_hearing is :unconfirmed(id) and (id > @queue.sent or @queue.is_paced()) {
    @indent_hearing = :unheard
  }

  @queue.interrupt()
}

fn Session.mark_spoken(edit self, id: Size) {
  if not @queue.mark_spoken(id) {
    fail Refusal { code: :invalid, message: "phrase {id} hasn't been sent" }
  }

  if @indent_hearing is :unconfirmed(announcement) and announcement <= id {
    @indent_hearing = :heard
  }
}

fn Session.add_line(edit self, line: Line) {
  claim @queue.sent == old @queue.sent

  if @document.depth() > max_open_blocks {
    counted = if @language.indented_blocks { "brackets and indented blocks" } else { "brackets" }
    message = "over {max_open_blocks} {counted} are open, so send a restart"
    fail Refusal { code: :too_deep, message, line: line.number }
  }

  // A line is read even if there's no room to speak it, so that later blocks get the right names.
  owes_indent = @indent_hearing is :unheard
  reading = @document.read(@language, line.text, line.number, owes_indent)

  // A change is unheard until its announcement is queued. So that's how it stays if the line is
  // quiet, or there's no room for it.
  has_announcement = reading.changed_indent() is not none
  if has_announcement { @indent_hearing = :unheard }
  if line.quiet { return }
  @check_room(line.number)

  // The announcement is its line's first phrase.
  if has_announcement {
    @indent_hearing = :unconfirmed(counter.add(@queue.last_id(), 1))
  }

  @queue.append(delivery.phrases_for(line.number, reading, @voice))
}

fn Session.answer_where(edit self) {
  @check_room(none)
  @queue.append(whereabouts.answer(@document, @voice))
}

fn Session.check_room(self, line: Int?) {
  if @queue.is_full() {
    fail Refusal { code: :queue_full, message: "too many phrases are waiting", line }
  }
}
