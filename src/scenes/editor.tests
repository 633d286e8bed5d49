// Plays an editor, against the real main on a simulated network and clock. The other files in this
// folder use it, and each tests one feature over a connection.
import json
import server/scenarios { write_bytes }
import /test/requests { line }
import /src/main
import /src/protocol { Reply }

pub fn with_server(scenario: fn()) {
  scenarios.run(main.main, settings: ["--listen", "127.0.0.1:8090"], scenario)
}

// Runs a scenario in which connection "a" has already made these settings.
pub fn with_editor(settings: [Text], scenario: fn()) {
  with_server(() => {
    expect hear("a", settings) == settings.map(_ => "<ok>").join(", ")
    scenario()
  })
}

pub fn numbered(texts: [Text]) -> List<Text> {
  List.filled_by(texts.size, at => line(texts[at], at + 1))
}

// Sends messages on the named connection, and returns what arrives within a second.
pub fn send(connection: Str, messages: [Text]) -> Text {
  text = messages.map(message => "{message}\n").join("")
  write_bytes(connection, text, 1s).bytes().utf8_lossy()
}

// Like `send`, but returns a short form of each reply.
pub fn hear(connection: Str, messages: [Text]) -> Text {
  replies = send(connection, messages)
  replies.lines().map(reply => summary(reply)).join(", ")
}

pub fn summary(reply: Str) -> Text {
  match json.try_decode<Reply>(reply) else panic("not a reply") {
    :phrase(phrase) => phrase.text
    :interrupted(interruption) => "<discarded {interruption.discarded}>"
    :ok => "<ok>"
    :error(refusal) => "<{refusal.code.name}>"
  }
}

// Like `hear`, but each phrase has its line and its columns.
pub fn locate(connection: Str, messages: [Text]) -> Text {
  send(connection, messages).lines().map(reply => located(reply)).join(" / ")
}

fn located(reply: Str) -> Text {
  some(:phrase(phrase)) = json.try_decode<Reply>(reply) else return summary(reply)
  "{phrase.text} ({phrase.line}, {phrase.start}-{phrase.end})"
}
