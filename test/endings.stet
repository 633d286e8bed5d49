// Checks how the built server ends a connection whose editor hasn't read its phrases yet, which a
// simulation can't show. slow/late_reader.stet waits to see what closing too soon would lose.
import exec
import io
import net
import streams { LineReader }
import tasks
import unix
import ./built_server
import ./requests

// These have more phrases than the editor's socket holds, and fewer than the two sockets do.
const line = requests.line("total = total + price * count;")
const line_count = 400
const phrase_count = 2800

// The last two are followed by more than both sockets hold, which is written before any reading.
table Ending   | start: Str | filler_size: Size | error_count: Size {
  closed       | ""         | 0                 | 0
  half_message | `{"type"`  | 0                 | 0
  malformed    | "HELO\n"   | 16 << 20          | 1
  too_long     | ""         | 16 << 20          | 1
}

fn main() {
  if Process.system() is not :linux {
    skip_file = Env.get("SKIP_FILE") else panic("SKIP_FILE isn't set")
    return io.save("{skip_file}", "it counts the server's sockets in /proc")
  }

  (server, port) = built_server.start()

  readers = Ending.all.map(ending => finished_editor(port, ending))
  leavers = Ending.all.map(ending => finished_editor(port, ending))
  _ = tasks.sleep(3s)

  // The count falls by one for each editor only if its socket was kept until then, and no longer.
  files = open_files(server)
  for editor in leavers { Net.close(editor) }
  expect_open_files(server, files - leavers.size, "a socket didn't close as its editor left")

  for at, editor in readers {
    if count_replies(editor) != phrase_count + Ending.all[at].error_count {
      panic("a reply went missing")
    }
  }

  files_left = files - leavers.size - readers.size
  expect_open_files(server, files_left, "a socket didn't close as its editor finished reading")

  waiting = Ending.all.map(ending => finished_editor(port, ending))
  _ = tasks.sleep(3s)
  if exec.stop(server, :term, 1500ms) is not :exited(0) { panic("a shutdown waited for an editor") }
  for editor in waiting { _ = count_replies(editor) }  // It doesn't reset them either.
}

// Returns an editor that has sent all that it will, and has read nothing.
fn finished_editor(port: net.Port, ending: Ending) -> net.Conn {
  editor = net.connect("127.0.0.1", port)
  editor.add("{line}\n".repeat(line_count))
  _ = tasks.sleep(500ms)  // An error would drop the phrases that are still queued.
  editor.add(ending.start + "x".repeat(ending.filler_size))
  if ending.error_count == 0 { Net.shutdown(editor) }
  editor
}

// Reads up to a clean close, and fails at a reset.
fn count_replies(editor: net.Conn) -> Int {
  var replies = LineReader.new_fail_fast(1 << 20), count = 0
  while editor.next_line(edit replies) { count += 1 }
  count
}

fn open_files(server: exec.Child) -> Size { io.list_names("/proc/{Exec.pid(server)}/fd").size }

fn expect_open_files(server: exec.Child, count: Int, problem: Literal) {
  for _ in 0..100 {
    if open_files(server) == count { return }
    _ = tasks.sleep(100ms)
  }

  panic(problem)
}
