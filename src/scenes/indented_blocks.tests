// The blocks that indentation makes.
import server/scenarios
import /test/requests { abbreviation, detail, interrupt, line, no_pace, pace, where_am_i }
import ./editor { hear, locate, numbered, send, with_editor }
import ./languages { like_python, parser_class, unindented_python }

const only_if = `{"type":"language","indented_blocks":true,"blocks":["if"]}`

test "above brief detail, a statement says every block that it ends" with scenarios {
  (level, expected) = each(
    ("normal", "outdent to 2, end for, end async def read buffer, z"),
    ("full", "outdent to 2, closes for, closes async def read buffer, 2 spaces, z"),
  )
  with_editor([like_python, abbreviation("buf", "buffer"), detail(level)], () => {
    _ = send("a", numbered(parser_class))
    expect hear("a", [line("  z", 5)]) == expected
  })
}

test "only a statement ends a block, even if it has no indentation to announce" with scenarios {
  is_indented = each(false, true)
  with_editor([if is_indented { like_python } else { unindented_python }, detail("brief")], () => {
    lines = numbered([
      "def f(a,", "b):", "  if a: b", "  s = '''", "text'''", "", "# note", "  c", "# more",
    ])
    expect hear("a", lines)
      == "def, f, open paren, a, b, close paren of f, indent to 2, if, a, b, s, equals, string, "
        + "string, end string, blank, outdent to 0, comment, indent to 2, c, outdent to 0, comment"
    expect locate("a", [where_am_i, line("d", 10)])
      == if is_indented {
        "inside def f (1, 0-3) / end def f (10, 0-0) / d (10, 0-1)"
      } else {
        "top level (0, 0-0) / d (10, 0-1)"
      }
  })
}

test "after quiet lines, she hears which block she's in" with scenarios {
  with_editor([like_python, detail("brief")], () => {
    context = [
      line("def f():", 1, quiet: true),
      line("  if a:", 2, quiet: true),
      line("    b", 3, quiet: true),
    ]
    expect locate("a", context + [where_am_i]) == "inside if (2, 2-4) / inside def f (1, 0-3)"
    expect locate("a", [line("  else:", 4)])
      == "indent at 2 (4, 0-2) / end if (4, 0-2) / inside def f (4, 0-2) / else (4, 2-6)"
    expect hear("a", [where_am_i]) == "inside def f"
  })
}

test "an ending that's discarded isn't repeated, and any line may say what's left" with scenarios {
  (level, comment) = each(("brief", "comment"), ("normal", "comment"), ("full", "hash"))
  with_editor([like_python, abbreviation("buf", "buffer"), detail(level)], () => {
    _ = send("a", numbered(parser_class))
    _ = send("a", [pace(0), line("  z"), interrupt, no_pace])
    expect hear("a", [line(""), line("#")]) == "blank, indent at 0, inside class parser, {comment}"
    expect hear("a", [line("#")]) == comment
  })
}

test "where indentation makes blocks, a keyword doesn't name a brace" with scenarios {
  with_editor([only_if], () => {
    expect hear("a", [line(`if x in {1, 2}:`, 1)])
      == "if, x, in, open brace, 1, comma, 2, close brace, colon"
    expect hear("a", [line(`    y = {3}`, 2)]) == "indent to 4, y, equals, open brace, 3, end y"
    expect hear("a", [line(`if x in {`, 3)]) == "outdent to 0, end if, if, x, in, open brace"
    expect locate("a", [where_am_i]) == "inside brace (3, 8-9)"
    expect hear("a", [line("}:", 4)]) == "close brace, colon"
    expect hear("a", [line("    z", 5)]) == "indent to 4, z"
    expect locate("a", [where_am_i]) == "inside if (3, 0-2)"
  })
}

test "where indentation makes blocks, a keyword still names a paren" with scenarios {
  with_editor([only_if], () => {
    _ = send("a", [line("if (a and")])
    expect locate("a", [where_am_i]) == "inside paren of if (1, 3-4)"
    expect hear("a", [line("b):", 2)]) == "b, close paren of if, colon"
    expect hear("a", [line("  c", 3)]) == "indent to 2, c"
    expect hear("a", [line("d", 4)]) == "outdent to 0, end if, d"

    _ = send("b", [only_if, detail("full"), line("if (a and")])
    expect hear("b", [line("b):", 2)]) == "b, close paren, closes if, colon"
  })
}

test "a line of just a form feed is a statement" with scenarios {
  with_editor([only_if], () => {
    _ = send("a", numbered(["if a:", "  b"]))
    expect hear("a", [line("\u{c}", 3)]) == "outdent to 0, end if, character 12"
    expect hear("a", [where_am_i]) == "top level"
  })
}
