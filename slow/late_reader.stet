// Checks that an editor gets every phrase, though it closes its sending side and then reads nothing
// for seven minutes. Linux gives up on what a closed socket still holds in under six.
//
//     stet build && PROGRAM=tmp/main PORT=7071 stet run slow/late_reader.stet
import exec
import json
import net
import sockets
import streams { LineReader }
import tasks
import /test/built_server
import /test/requests

const line_count = 400
const line_text = "total = total + price * count;"
const line_phrases: List<Text> = ["total", "equals", "total", "plus", "price", "star", "count"]

fn main() {
  (server, port) = built_server.start()

  editor = connect(port)
  for number in 1..=line_count { editor.add(requests.line(line_text, number) + "\n") }

  Net.shutdown(editor)
  _ = tasks.sleep(7m)

  // A reset makes a read fail.
  var replies = LineReader.new_fail_fast(1 << 20)
  for number in 1..=line_count {
    for text in line_phrases {
      if not editor.next_line(edit replies) { panic("the server closed the connection") }
      phrase = json.parse(replies.line())
      if phrase.at("line").int() != number or phrase.at("text").text() != text {
        panic("out of order")
      }
    }
  }

  if editor.next_line(edit replies) { panic("something followed the last phrase") }
  _ = exec.stop(server, :term, 10s)
}

// With a buffer that grows, the number of lines that overfill it would vary.
fn connect(port: net.Port) -> net.Conn {
  :ok(socket) = Sockets.open(:ipv4) else panic("there's no socket")
  :done = Sockets.set_option(socket, :receive_buffer, :number(64 << 10))
    else panic("the buffer wasn't set")
  :connected = Sockets.connect(socket, "127.0.0.1", port) else panic("it didn't connect")
  socket
}
