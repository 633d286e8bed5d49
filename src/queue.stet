// The phrases that are waiting to be sent to one editor. Their ids count up from 1.
import ./counter
import ./protocol { Interruption, Phrase }

// A queue this large is full. It can go over by one line, since a line is never cut short.
const max_bytes = 8 << 20

// Roughly what a phrase takes up besides its text.
const phrase_overhead = 80

// `sent` is the id of the last phrase that left the queue, and `spoken` of the last one that the
// editor is done with. Both count discarded phrases. No more than `ahead` are sent and unspoken.
pub type Queue {
  pub readonly waiting: Deque<Phrase> = Deque(),
  pub readonly sent: Size = 0,
  spoken: Size = 0,
  ahead: Size? = none,
  bytes: Size = 0,
}
  claim every i in 0..@waiting.size { @waiting[i].id == @sent + 1 + i }
  claim @spoken <= @sent
  claim @bytes == @waiting.items().sum(phrase => weight(phrase))

pub fn Queue.new() -> Queue { Queue {} }

pub fn Queue.last_id(self) -> Size { @sent + @waiting.size }

// The waiting phrases, as they were before they got their ids.
pub spec fn Queue.contents(self) -> [Phrase] {
  @waiting.items().map(phrase => Phrase { ..phrase, id: 0 })
}

pub fn Queue.is_paced(self) -> Bool { @ahead is not none }

pub fn Queue.is_full(self) -> Bool { @bytes >= max_bytes }

pub fn Queue.can_send(self) -> Bool {
  // She's never left in silence with phrases waiting, unless she has paused.
  claim if not @waiting.is_empty() and (@ahead is none or (@spoken == @sent and @ahead != 0)) {
    result
  }

  is_held = @ahead is some(limit) and @sent - @spoken >= limit
  not @waiting.is_empty() and not is_held
}

pub fn Queue.append(edit self, take phrases: List<Phrase>) {
  proved require every phrase in phrases { phrase.id == 0 }
  claim @sent == old @sent and @contents() == (old self).contents() + old phrases

  for phrase in take phrases { @push(phrase) }
}

// Adds a phrase, and gives it the next id.
fn Queue.push(edit self, take phrase: Phrase) {
  claim @sent == old @sent
  claim @waiting.items() == (old @waiting).items() + [Phrase { ..old phrase, id: @last_id() }]
  claim @contents() == (old self).contents() + [Phrase { ..old phrase, id: 0 }]

  phrase.id = counter.add(@last_id(), 1)
  @bytes = counter.add(@bytes, weight(phrase))
  @waiting.push_back(phrase)
}

// Returns the next phrase, if the editor is ready for it.
pub fn Queue.pop(edit self) -> Phrase? {
  claim (result is not none) == (old self).can_send()
  claim match result {
    some(phrase) => [phrase] + @waiting.items() == (old @waiting).items()
      and phrase.id == @sent
      and @sent == old @sent + 1
    none => identical(self, old self)
  }

  if not @can_send() { return none }
  phrase = try @waiting.pop_front()
  @bytes -= weight(phrase)
  @sent += 1
  prove every i in 0..@waiting.size { @waiting[i] == (old @waiting)[i + 1] }
  phrase
}

// The editor has silenced its synthesizer too, so nothing that it was sent holds up what's next.
pub fn Queue.interrupt(edit self) -> Interruption {
  claim @waiting.is_empty() and result.discarded == old @waiting.size
  claim result.through == @sent and @sent == old @sent + old @waiting.size
  claim @spoken == @sent and @ahead == old @ahead

  interruption = Interruption { through: @last_id(), discarded: @waiting.size }
  self = Queue { sent: interruption.through, spoken: interruption.through, ahead: @ahead }
  interruption
}

// An editor that wasn't pacing owes no reports for what it has been sent.
pub fn Queue.set_pace(edit self, ahead: Size?) {
  claim @waiting == old @waiting and @sent == old @sent
  claim @ahead == ahead

  if @ahead is none { @spoken = @sent }
  @ahead = ahead
}

// Returns false if there's no such phrase yet. An old id is fine, since a report can cross an
// interrupt.
pub fn Queue.mark_spoken(edit self, id: Size) -> Bool {
  claim @waiting == old @waiting and @sent == old @sent
  claim result == (id <= @sent) and @spoken >= old @spoken and if result { @spoken >= id }

  if id > @sent { return false }
  @spoken = max(@spoken, id)
  true
}

fn weight(phrase: Phrase) -> Size { phrase.text.size + phrase_overhead }
