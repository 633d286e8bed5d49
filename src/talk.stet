// Handles one connection: it reads each request, and sends the replies.
import net
import tasks
import server/listener
import ./protocol { Refusal, Reply }
import ./session { Session }

// An editor may write a whole file before it reads anything.
const max_read_ahead = 8 << 20

const delivery_check_interval = 100ms

const never_woken = tasks.Notify.new()

pub const options: listener.Options = listener.Options {
  // An editor may be silent for hours, but not in the middle of a message.
  idle_timeout: forever,
  read_timeout: 60s,

  // One that reads at the speed of speech seems not to be reading at all, since its system reports
  // progress only every few thousand phrases.
  write_timeout: forever,
  shutdown_timeout: 4s,
  files_per_connection: 0,

  // A session with a full queue holds about this much. One that's at every limit at once can reach
  // 100 MB.
  memory_per_connection: 16 << 20,
  limits: tasks.Limits { cpu: :per_slice(10s), memory: 256 << 20 },
}

pub fn serve_editor(edit connection: listener.Connection) {
  // Unless the connection breaks or the server has to drop it, it's kept until the editor's system
  // has all that was sent, or the editor has gone, or the server is stopping.
  claim if succeeds or fails :closed | :idle | :too_long {
    last Net.unacked_bytes(_) returned 0
      or last Net.peek(_) returned :broken
      or listener.is_draining() returned true
      or last Timer.sleep(_) returned slept and slept is not :woke
  }

  handle_connection(edit connection) catch reason {
    if reason is :too_long {
      refusal = Refusal { code: :too_long, message: "a message must be at most 1 MiB" }
      send(edit connection, [:error(refusal)]) catch _ { fail listener.EndReason.aborted }
    }

    if reason is :closed | :idle | :too_long { finish_sending(edit connection) }
    fail reason
  }

  finish_sending(edit connection)
}

// After a few minutes, a system gives up on what a closed socket still holds, and resets its peer.
// So the socket stays open until there's nothing left in it.
fn finish_sending(edit connection: listener.Connection) {
  connection.mark_idle()
  socket = connection.socket
  Net.shutdown(socket)
  while Net.unacked_bytes(socket) > 0 {
    if Net.peek(socket) is :broken or listener.is_draining() or not discard_input(socket) {
      return Net.close(socket)  // Otherwise a shutdown would wait for the editor to read.
    }
  }
}

// After an error, the editor may have more to write before it reads. This waits a little for that,
// and returns false if the task is canceled.
fn discard_input(socket: net.Conn) -> Bool {
  var input = List<u8>()
  read = tasks.limit_waits(delivery_check_interval, () => Net.read(socket, edit input, 64 << 10))
  read is :ok(_) | :timed_out or Timer.sleep(delivery_check_interval) is :woke
}

// One task both reads and writes, so nothing can be sent between an interrupt and its reply.
pub fn handle_connection(edit connection: listener.Connection) {
  // Once an interrupt has been handled, no phrase from before it is sent.
  claim before send(_, replies) {
    every Session.handle(_, _) returned answer {
      if answer is some(:interrupted(interruption)) {
        every reply in replies {
          if reply is :phrase(phrase) { phrase.id > interruption.through }
        }
      }
    }
  }

  // Each message that's read is parsed, and nothing else is.
  claim after listener.Connection.read_line(_, _) returned line { protocol.parse(line) called }
  claim before protocol.parse(message) {
    last listener.Connection.read_line(_, _) returned line and line == message
  }

  // Each request is handled once, as it was parsed.
  claim before Session.handle(_, request) {
    last protocol.parse(_) returned parsed and identical(parsed, request)
  }

  claim before Session.handle(_, _) { Session.handle.calls.size < protocol.parse.calls.size }
  claim after protocol.parse(_) returned _ { Session.handle called or send failed _ }

  // What leaves the session is sent, and no other phrase is.
  claim after Session.next_batch(_) returned batch { send(_, batch) called }
  claim after Session.handle(_, _) returned some(reply) { send(_, [reply]) called }
  claim before send(_, replies) {
    if replies.any(reply => reply is :phrase(_)) {
      last Session.next_batch(_) returned batch and batch == replies
    }
  }

  // No phrase is sent twice, or ahead of an earlier one.
  claim before send(_, replies) {
    every send(_, earlier) returned _ {
      every first in earlier {
        every second in replies {
          if first is :phrase(a) and second is :phrase(b) { a.id < b.id }
        }
      }
    }
  }

  // There's no other way to the socket.
  claim never uses network.io except [
    send,
    listener.Connection.read_line,
    listener.Connection.wait_for,
  ]
  claim never uses listener.Connection.send except [send]
  claim never uses listener.Connection.send_while_reading except [send]

  var session = Session()
  loop {
    invariant every Session.handle(_, _) returned answer {
      if answer is some(:interrupted(interruption)) { interruption.through <= session.queue.sent }
    }

    invariant Session.handle.calls.size <= protocol.parse.calls.size
    invariant every send(_, earlier) returned _ {
      every reply in earlier {
        if reply is :phrase(phrase) { phrase.id <= session.queue.sent }
      }
    }

    // Requests that have arrived come first, since one of them may be an interrupt.
    if session.queue.can_send() and not has_request(edit connection) {
      send(edit connection, session.next_batch())
      continue
    }

    connection.mark_idle()  // A shutdown doesn't wait for a connection that is between requests.
    message = connection.read_line(protocol.max_message_size)
    request = protocol.parse(message) catch refusal {
      send(edit connection, [:error(refusal)])

      // The client may be speaking some other protocol.
      if refusal.code is :malformed { return }
      continue
    }

    // A request is only refused for lack of room if the editor is holding phrases back.
    while request is :line(_) | :where and session.queue.is_full() and session.queue.can_send() {
      send(edit connection, session.next_batch())
    }

    if session.handle(request) is some(reply) { send(edit connection, [reply]) }
  }
}

// A send only takes in input while it's blocked, so this looks at the socket too, without waiting.
fn has_request(edit connection: listener.Connection) -> Bool {
  if connection.buffered().has('\n') { return true }
  _ = connection.wait_for(never_woken, 0s, () => false)
  connection.buffered().has('\n')
}

fn send(edit connection: listener.Connection, replies: [Reply]) {
  claim before listener.Connection.send_while_reading(_, bytes, _) {
    bytes == protocol.encode_all(replies).bytes
  }

  claim listener.Connection.send_while_reading.calls.size == 1

  connection.send_while_reading(protocol.encode_all(replies), max_read_ahead)
}

// The listener calls this whenever a connection ends, unless serve_editor returned normally.
pub fn send_goodbye(socket: net.Conn, reason: listener.EndReason) {
  if reason is not :full { return }
  refusal = Refusal { code: :server_full, message: "the server is full" }
  _ = Net.write(socket, Reply.error(refusal).encode())
}
