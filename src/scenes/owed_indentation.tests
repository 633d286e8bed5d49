// When a change of indentation counts as unheard, and how she then hears it.
import server/scenarios
import /test/requests { detail, interrupt, line, no_pace, pace, restart, spoken }
import ./editor { hear, send, with_editor }
import ./languages { brackets_in_operators }

test "indentation that an interrupt discards is given by the next line with any" with scenarios {
  with_editor([brackets_in_operators, detail("brief")], () => {
    expect hear("a", [line("        a")]) == "indent to 8, a"
    expect hear("a", [pace(0), line("    b"), interrupt]) == "<ok>, <discarded 2>"
    expect hear("a", [no_pace, line("")]) == "<ok>, blank"
    expect send("a", [line("    c")]).lines() == [
      `{"type":"phrase","id":6,"line":1,"start":0,"end":4,"text":"indent at 4","last":false}`,
      `{"type":"phrase","id":7,"line":1,"start":4,"end":5,"text":"c","last":true}`,
    ]
    expect hear("a", [line("    d")]) == "d"
  })
}

test "a paced editor is owed its indentation until it reports it as spoken" with scenarios {
  with_editor([brackets_in_operators, detail("brief")], () => {
    expect hear("a", [pace(5), line("    a")]) == "<ok>, indent to 4, a"
    expect hear("a", [interrupt, line("b")]) == "<discarded 0>, indent at 0, b"
    expect hear("a", [interrupt]) == "<discarded 0>"
    expect send("a", [line("c")]).lines() == [
      `{"type":"phrase","id":5,"line":1,"start":0,"end":0,"text":"indent at 0","last":false}`,
      `{"type":"phrase","id":6,"line":1,"start":0,"end":1,"text":"c","last":true}`,
    ]
    expect hear("a", [spoken(5), interrupt, line("d")]) == "<discarded 0>, d"
  })
}

test "with no pace, indentation that was sent counts as heard" with scenarios {
  with_editor([brackets_in_operators, detail("brief")], () => {
    expect hear("a", [line("    a")]) == "indent to 4, a"
    expect hear("a", [interrupt, line("    b")]) == "<discarded 0>, b"
  })
}

test "indentation that a quiet line changes is owed, until a restart" with scenarios {
  with_editor([brackets_in_operators, detail("brief")], () => {
    expect hear("a", [line(`if a {`, quiet: true), line("    b", quiet: true), line("    c")])
      == "indent at 4, c"
    expect hear("a", [line("}")]) == "outdent to 0, end if"
    expect hear("a", [line("    d", quiet: true), restart, line("e")]) == "<ok>, e"
  })
}
