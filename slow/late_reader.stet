// Checks that an editor gets every phrase, though it closes its sending side and then reads nothing
// for seven minutes. Linux gives up on what a closed socket still holds in under six.
//
//     stet build && PROGRAM=tmp/main PORT=7071 stet run slow/late_reader.stet
import exec
import json
import net
import settings
import sockets
import streams { LineReader }
import tasks

const line_count = 400
const line_text = "total = total + price * count;"
const line_phrases: List<Text> = ["total", "equals", "total", "plus", "price", "star", "count"]

fn main() {
  program = Env.get("PROGRAM") else panic("PROGRAM isn't set")
  port = settings.port("PORT") else panic("PORT isn't set")
  command = exec.any_program(program, ["--listen", "127.0.0.1:{port}"])
  :started(server) = exec.start(command, exec.Start { output: :pipe, error: :inherit })
    else panic("the server didn't start")
  if Exec.stream(server, :output)?.next() is none { panic("the server didn't start") }

  editor = connect(port)
  for number in 1..=line_count {
    line = json.object().put("type", "line").put("number", number).put("text", line_text).finish()
    editor.add("{line}\n")
  }

  Net.shutdown(editor)
  _ = tasks.sleep(7m)

  // A reset makes a read fail.
  var replies = LineReader.new_fail_fast(1 << 20)
  for number in 1..=line_count {
    for text in line_phrases {
      if not editor.next_line(edit replies) { panic("the server closed the connection") }
      phrase = json.parse(replies.line())
      if phrase.at("line").int() != number or phrase.at("text").text() != text {
        panic("out of order")
      }
    }
  }

  if editor.next_line(edit replies) { panic("something followed the last phrase") }
  _ = exec.stop(server, :term, 10s)
}

// With a buffer that grows, the number of lines that overfill it would vary.
fn connect(port: net.Port) -> net.Conn {
  :ok(socket) = Sockets.open(:ipv4) else panic("there's no socket")
  :done = Sockets.set_option(socket, :receive_buffer, :number(64 << 10))
    else panic("the buffer wasn't set")
  :connected = Sockets.connect(socket, "127.0.0.1", port) else panic("it didn't connect")
  socket
}
