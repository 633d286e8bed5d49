// Sending phrases at the editor's pace, and interrupting them.
import tasks
import server/scenarios { write_bytes }
import /test/requests { interrupt, line, no_pace, pace, spoken, where_am_i }
import ./editor { hear, send, summary, with_editor, with_server }

test "a paced editor is sent phrases as it speaks them" with scenarios {
  with_server(() => {
    expect hear("a", [pace(2), line("a b c d e f g")]) == "<ok>, a, b"
    expect hear("a", [spoken(1)]) == "c"
    expect hear("a", [spoken(1)]) == ""
    expect hear("a", [spoken(3)]) == "d, e"
    expect hear("a", [no_pace]) == "<ok>, f, g"
  })
}

test "an answer to where counts toward the pace, until a report covers it" with scenarios {
  with_editor([pace(2)], () => {
    expect send("a", [where_am_i]).lines()
      == [`{"type":"phrase","id":1,"line":0,"start":0,"end":0,"text":"top level","last":true}`]
    expect hear("a", [line("a b c d e")]) == "a"
    expect hear("a", [spoken(2)]) == "b, c"
    expect hear("a", [spoken(3)]) == "d"
  })
}

test "an interrupt discards the queue, and a late report doesn't bring it back" with scenarios {
  with_server(() => {
    expect hear("a", [pace(1), line("a b c")]) == "<ok>, a"
    expect send("a", [interrupt]).lines() == [`{"type":"interrupted","through":3,"discarded":2}`]
    expect hear("a", [spoken(1)]) == ""
    expect hear("a", [line("x y")]) == "x"
  })
}

test "an interrupt overtakes the phrases that a slow reader hasn't been sent" with scenarios {
  with_server(() => {
    first = write_bytes("a", line("old ".repeat(5000)) + "\n", 0s)
    scenarios.wait(1s)  // The server sends until the connection is full.
    rest = send("a", [interrupt, line("new")])
    heard = (first.bytes().utf8_lossy() + rest).lines().map(reply => summary(reply))
    sent = heard.count(text => text == "old")
    expect sent < 5000
    expect heard[sent..] == ["<discarded {5000 - sent}>", "new"]
  })
}

test "editors that act at once don't interrupt each other" with scenarios {
  with_server(() => {
    heard = simulate(only: [], () => tasks.map(["a", "b", "c"], name => {
      first = hear(name, [pace(1), line("{name} more")])
      "{first}, {hear(name, [if name == "b" { interrupt } else { spoken(1) }])}"
    }))

    expect heard == ["<ok>, a, more", "<ok>, b, <discarded 1>", "<ok>, c, more"]
  })
}

test "an editor that's slow to read keeps its connection, and gets every phrase" with scenarios {
  with_server(() => {
    first = write_bytes("a", line("word ".repeat(5000)) + "\n", 0s)
    scenarios.wait(2m)  // The connection is full, while she listens to what she has been sent.
    rest = write_bytes("a", "", 1s)
    expect not rest.is_closed()
    expect concat([first.bytes(), rest.bytes()]).utf8_lossy().lines().size == 5000
  })
}

type Minutes = Int where 0 <= it <= 600

// After a long line, there are more phrases than a connection holds unread.
data Turn { is_long: Bool, pause: Minutes, reads: Bool }

test "however an editor spaces out its lines and its reading, it gets every phrase in order" (
  turns: [Turn; 3],
) with scenarios {
  with_server(() => {
    var owed = List<Text>(), received = List<u8>()
    for at, turn in turns {
      words = List.filled_by(if turn.is_long { 1000 } else { 1 }, word => "{at * 1000 + word}")
      owed.extend(words)
      received.extend(write_bytes("a", line(words.join(" ")) + "\n", 0s).bytes())
      scenarios.wait(1m * turn.pause)
      if turn.reads { received.extend(write_bytes("a", "", 1s).bytes()) }
    }

    received.extend(write_bytes("a", "", 1s).bytes())
    expect received.utf8_lossy().lines().size == owed.size
    expect received.utf8_lossy().lines().map(reply => summary(reply)) == owed
  })
}

test "half a request doesn't hold up the phrases before it" with scenarios {
  with_server(() => {
    expect summary(write_bytes("a", line("x") + "\n\{", 1s).bytes().utf8_lossy()) == "x"
  })
}
