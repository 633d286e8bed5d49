// The messages that an editor and the server exchange. Each is a JSON object on a line of its own.
import json { Json }
import ./language { Description, Wording }
import ./voice { Abbreviation, Detail }

pub const max_message_size = 1 << 20
pub const max_line_size = 64 << 10

pub type Request =
  | line(Line)
  | language(Description)
  | detail(DetailChoice)
  | abbreviations(Abbreviations)
  | restart
  | pace(Pace)
  | spoken(Spoken)
  | interrupt
  | where

pub Request is Json { tag = :member("type") }

pub type LineText = Text
  where it.size <= max_line_size, "must be at most 65536 bytes",
    not it.has('\n'), "must be a single line"

// The server makes no use of `number`, except to put it in its replies. A quiet line isn't
// spoken, and only tells the server what comes before the next one.
pub data Line { number: Size, text: LineText, quiet: Bool = false }

pub data DetailChoice { level: Detail }
pub data Abbreviations { words: Map<Abbreviation, Wording> }

// `ahead` is how many phrases may be sent and not yet spoken. Without it, there's no limit.
pub data Pace { ahead: Size? = none }

// Reports that the synthesizer has finished a phrase, and all those before it.
pub data Spoken { id: Size }

pub type Reply = phrase(Phrase) | ok | interrupted(Interruption) | error(Refusal)
pub Reply is Json { tag = :member("type") }

// The queue sets `id`. `last` marks the last phrase of a line, or of an answer to `where`.
pub data Phrase { id: Size = 0, line: Size, start: Size, end: Size, text: Text, last: Bool }

// `through` is the id of the last phrase from before the interrupt.
pub data Interruption { through: Size, discarded: Size }

pub type RefusalCode = malformed | invalid | too_long | too_deep | queue_full | server_full

// `line` is the refused request's `number`, if it had one, even if the request wasn't a line.
pub data Refusal { code: RefusalCode, message: Text, line: Int? = none }

pub fn parse(message: [u8]) -> Request fails Refusal {
  claim terminates

  json.decode_strict<Request>(message) catch e { fail refusal_of(message, "{e}") }
}

// A message with a type is a mistake in this protocol. Anything else isn't this protocol at all.
fn refusal_of(message: [u8], reason: Str) -> Refusal {
  malformed = Refusal { code: :malformed, message: reason }
  any_json = json.Options { allow_duplicates: true, keep_deeper_raw: true }
  document = json.parse_with(message, any_json) catch _ { return malformed }
  if document.at("type").as_text() is none { return malformed }
  Refusal { code: :invalid, message: reason, line: document.at("number").as_int() }
}

pub fn Reply.encode(self) -> Text {
  claim json.means(result, self)
  claim result.ends_with("\n") and not result.bytes[..result.size - 1].has('\n')

  json.encode(self) + "\n"
}

pub fn encode_all(replies: [Reply]) -> Text {
  claim terminates
  claim result.bytes == replies.flat_map(reply => reply.encode().bytes)

  var encoded = ""
  for at, reply in replies {
    // Without this, the proof takes a long search.
    invariant encoded.bytes == replies[..at].flat_map(done => done.encode().bytes)

    encoded += reply.encode()
  }

  encoded
}
