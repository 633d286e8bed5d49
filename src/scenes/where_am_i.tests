// The answers to `where`.
import server/scenarios
import /test/requests { abbreviation, detail, interrupt, line, no_pace, pace, restart, where_am_i }
import ./editor { hear, locate, numbered, send, with_editor }
import ./languages { brackets_in_operators, like_python, parser_class, unindented_python }

test "where gives each open bracket, innermost first, and nothing for indentation" with scenarios {
  with_editor([unindented_python, detail(each("brief", "normal", "full"))], () => {
    _ = send("a", numbered([`class Parser {`, `if (a) {`, "run(items["]))
    expect locate("a", [where_am_i])
      == "inside bracket of items (3, 9-10) / inside paren of run (3, 3-4)"
        + " / inside if (2, 7-8) / inside class parser (1, 13-14)"

    _ = send("a", [restart, line("if a:", 4), line("  b", 5)])
    expect locate("a", [where_am_i]) == "top level (0, 0-0)"
    expect hear("a", [line("c", 6)]) == "outdent to 0, c"
  })
}

test "where gives a bracket with no name by its shape, and uses her latest words" with scenarios {
  with_editor([brackets_in_operators, detail("brief")], () => {
    _ = send("a", [line(`#{ [| ( buf(`, 7), abbreviation("buf", "buffer")])
    expect locate("a", [where_am_i])
      == "inside paren of buffer (7, 11-12) / inside paren (7, 6-7)"
        + " / inside bracket (7, 3-4) / inside brace (7, 1-2)"
  })
}

test "where gives the indented blocks outside the brackets, until a restart" with scenarios {
  with_editor([like_python, abbreviation("buf", "buffer"), detail("brief")], () => {
    expect hear("a", numbered(parser_class)).ends_with("y, indent to 6, go, empty parens")
    expect locate("a", [where_am_i])
      == "inside for (3, 4-7) / inside async def read buffer (2, 2-7)"
        + " / inside class parser (1, 0-5)"

    expect locate("a", [line("  z", 5)])
      == "outdent to 2 (5, 0-2) / end async def read buffer (5, 0-2) / z (5, 2-3)"
    expect locate("a", [where_am_i]) == "inside class parser (1, 0-5)"
    expect locate("a", [line("  f(", 6, quiet: true), where_am_i])
      == "inside paren of f (6, 3-4) / inside class parser (1, 0-5)"
    expect locate("a", [restart, where_am_i]) == "<ok> / top level (0, 0-0)"
  })
}

test "an answer to where waits, takes ids and is discarded like any phrases" with scenarios {
  with_editor([like_python, detail("brief")], () => {
    expect hear("a", [pace(0), line(`if a {`), where_am_i, interrupt]) == "<ok>, <discarded 4>"
    expect send("a", [no_pace, where_am_i]).lines() == [
      `{"type":"ok"}`,
      `{"type":"phrase","id":5,"line":1,"start":5,"end":6,"text":"inside brace","last":true}`,
    ]
  })
}

test "where counts all but the innermost 20, even while lines are too deep" with scenarios {
  with_editor([like_python, detail("brief")], () => {
    expect hear("a", [line("(".repeat(10_001), quiet: true), line("a", 2)]) == "<too_deep>"
    named = List.filled_by(20, at => "inside paren (1, {10_000 - at}-{10_001 - at})")
    expect locate("a", [where_am_i]) == named.join(" / ") + " / 9981 more (1, 9980-9981)"
  })
}
