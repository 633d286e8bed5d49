// The server as a whole: it answers, fills up and shuts down. scenes/ has its features.
import server/scenarios { checkpoint, send_sigterm, write_bytes }
import /test/requests { line }
import ./scenes/editor { hear, send, summary, with_server }
import ./scenes/languages { quotes }

test "a line comes back as phrases, tied to their columns" with scenarios {
  with_server(() => {
    expect send("a", [line("élanVital + 1", 7)]).lines() == [
      `{"type":"phrase","id":1,"line":7,"start":0,"end":9,"text":"élan vital","last":false}`,
      `{"type":"phrase","id":2,"line":7,"start":10,"end":11,"text":"plus","last":false}`,
      `{"type":"phrase","id":3,"line":7,"start":12,"end":13,"text":"1","last":true}`,
    ]
  })
}

// The real limit depends on the machine's memory, and is in the thousands here.
fn main_for_two() -> u8 {
  flags = cli.read<Options>("speakable") catch _ { panic("the flags are invalid") }
  serve(flags.listen, listener.Options { ..talk.options, max_connections: 2 })
  0
}

test "a full server turns a newcomer away, and keeps the editors that it has" with scenarios {
  scenarios.run(main_for_two, settings: ["--listen", "127.0.0.1:8090"], () => {
    for name in ["a", "b"] { expect hear(name, [quotes]) == "<ok>" }

    scenarios.wait(1h)
    reply = write_bytes("c", "{line("x")}\n", 10s)
    expect summary(reply.bytes().utf8_lossy()) == "<server_full>"
    expect reply.is_closed()
    for name in ["a", "b"] { expect hear(name, [line("'x'")]) == "string, x, end string" }

    scenarios.close("b")
    expect hear("d", [line("hello")]) == "hello"
  })
}

test "an editor may be silent for hours, and a shutdown doesn't wait for it" with scenarios {
  with_server(() => {
    expect hear("a", [line("before")]) == "before"
    scenarios.wait(2h)
    expect hear("a", [line("after")]) == "after"

    since = checkpoint()
    send_sigterm()
    expect since.exit_codes() == [0]
    expect checkpoint().at - since.at < 1000
  })
}

test "a shutdown doesn't wait long for an editor that has stopped reading" with scenarios {
  with_server(() => {
    _ = write_bytes("a", line("word ".repeat(5000)) + "\n", 0s)
    scenarios.wait(2h)

    since = checkpoint()
    send_sigterm()
    expect since.exit_codes() == [0]
    expect checkpoint().at - since.at <= 4000
  })
}
