// speakable --listen HOST:PORT
//
// Rewrites the lines of code that an editor sends as phrases for a speech synthesizer.

must only panic explicitly

import cli
import net
import tasks
import server/listener
import ./counter
import ./talk

data Options is cli.Cli {
  listen: net.Address,  // where editors connect
}

// The exit code is 2 for a bad option, and 1 for any other failure.
fn main() {
  claim never panics except [counter.add]

  serve(cli.read<Options>("speakable").listen, talk.options)
}

fn serve(address: net.Address, options: listener.Options) {
  has_listened = listener.serve(
    address.host,
    address.port,
    options,
    port => Console.line("listening on {address.line_with_port(port)}"),
    connection => talk.serve_editor(edit connection),
    talk.send_goodbye,
  )
  if not has_listened { tasks.quit(1) }
}
