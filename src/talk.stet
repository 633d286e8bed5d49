// Handles one connection: it reads each request, and sends the replies.
import net
import tasks
import server/listener
import ./protocol { Refusal, Reply }
import ./session { Session }

pub const options: listener.Options = listener.Options {
  // An editor may be silent for hours, but not in the middle of a message.
  idle_timeout: forever,
  read_timeout: 60s,
  shutdown_timeout: 4s,
  files_per_connection: 0,
  limits: tasks.Limits { cpu: :per_slice(10s), memory: 128 << 20 },
}

pub fn handle_connection(edit connection: listener.Connection) {
  var session = Session()
  loop {
    connection.mark_idle()  // A shutdown doesn't wait for a connection that is between requests.
    message = connection.read_line(protocol.max_message_size)
    replies = session.handle(protocol.parse(message)) catch refusal {
      connection.send(Reply.error(refusal).encode())

      // The client may be speaking some other protocol.
      if refusal.code is :malformed { return }
      continue
    }

    for reply in replies { connection.send(reply.encode()) }
  }
}

// The listener calls this whenever a connection ends, unless handle_connection returned normally.
pub fn send_goodbye(socket: net.Conn, reason: listener.EndReason) {
  refusal = match reason {
    :full => Refusal { code: :server_full, message: "the server is full" }
    :too_long => Refusal { code: :too_long, message: "a message must be at most 1 MiB" }
    :draining | :idle | :stopped(_) | :closed | :aborted => return
  }

  _ = Net.write(socket, Reply.error(refusal).encode())
}
