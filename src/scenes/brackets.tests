// Empty pairs, brackets in operators, and the names that braces get.
import server/scenarios
import /test/requests { abbreviation, detail, line, where_am_i }
import ./editor { hear, locate, send, with_editor }
import ./languages { brackets_in_operators }

const like_c = `{"type":"language","block_comments":[{"open":"/*","close":"*/"}],`
  + `"strings":[{"open":"'","close":"'"}],"operators":{"=":"gets"},`
  + `"blocks":["if"],"definitions":["class"]}`

test "an empty pair is one phrase, at the columns of all of it" with scenarios {
  with_editor([like_c, detail(each("brief", "normal"))], () => {
    expect send("a", [line("queue = [];")]).lines() == [
      `{"type":"phrase","id":1,"line":1,"start":0,"end":5,"text":"queue","last":false}`,
      `{"type":"phrase","id":2,"line":1,"start":6,"end":7,"text":"gets","last":false}`,
      `{"type":"phrase","id":3,"line":1,"start":8,"end":10,"text":"empty brackets","last":true}`,
    ]
    expect locate("a", [line(`class Box {}`)])
      == "class (1, 0-5) / box (1, 6-9) / empty braces (1, 10-12)"
    expect locate("a", [line(`if (ready( )) { }`)])
      == "if (1, 0-2) / ready (1, 4-9) / empty parens (1, 9-12) / empty braces (1, 14-17)"
    expect locate("a", [line("();")]) == "empty parens (1, 0-2)"
  })
}

test "an empty pair is one phrase at full detail too, and closes no name" with scenarios {
  with_editor([like_c, detail("full")], () => {
    expect hear("a", [line("queue = [];")])
      == "queue, space, equals, space, empty brackets, semicolon"
    expect locate("a", [line(`class Box {}`)])
      == "class (1, 0-5) / space (1, 5-6) / cap box (1, 6-9) / space (1, 9-10)"
        + " / empty braces (1, 10-12)"
  })
}

test "brackets around an empty pair are spoken as they would be around a name" with scenarios {
  with_editor([like_c, detail("normal")], () => {
    expect locate("a", [line("f(g(), [[]])")])
      == "f (1, 0-1) / g (1, 2-3) / empty parens (1, 3-5) / comma (1, 5-6)"
        + " / empty brackets (1, 8-10)"
    expect hear("a", [line("(a + f())")]) == "open paren, a, plus, f, empty parens, close paren"
    expect hear("a", [line(`if a {{}}`)]) == "if, a, open brace, empty braces, end if"
  })
}

test "brackets aren't an empty pair if they hold a comment, are text or don't match"
    with scenarios {
  with_editor([like_c, detail("normal")], () => {
    expect hear("a", [line("f(/* c */)")]) == "f, comment, c, end comment"
    expect hear("a", [line("'()'")]) == "string, open paren, close paren, end string"
    expect hear("a", [line("(]")]) == "open paren, unmatched close bracket"
  })
}

test "an empty pair renames no block, and a pair that's split isn't empty" with scenarios {
  with_editor([like_c, detail("brief")], () => {
    expect hear("a", [line(`if ready() {`, 1)]) == "if, ready, empty parens, open brace"
    expect hear("a", [line("run(", 2)]) == "run, open paren"
    expect hear("a", [line(")", 3)]) == "close paren of run"
    expect locate("a", [where_am_i]) == "inside if (1, 11-12)"
    expect hear("a", [line("}", 4)]) == "end if"
  })
}

test "a bracket in an operator doesn't make the wrong block end" with scenarios {
  with_editor([brackets_in_operators, detail("brief")], () => {
    expect hear("a", [line(`if (a) {`)]) == "if, a, open brace"
    expect hear("a", [line(`  x = #{1}`)]) == "indent to 2, x, gets, set, 1"
    expect hear("a", [line("}")]) == "outdent to 0, end if"
  })
}

test "a bracket in an operator is spoken after it, unless it has a partner" with scenarios {
  with_editor([brackets_in_operators, detail("brief")], () => {
    expect hear("a", [line("|]")]) == "close array, unmatched close bracket"
    expect hear("a", [line("x = [| 1 |]")]) == "x, gets, open array, 1, close array"
    expect hear("a", [line("[|")]) == "open array, open bracket"
  })
}

test "a keyword that's also an operator keeps its wording, and names its braces" with scenarios {
  language = `{"type":"language","blocks":["if","else"],"definitions":["fn"],`
    + `"operators":{"else":"otherwise","fn":"function"}}`
  with_editor([language, detail("brief")], () => {
    expect hear("a", [line(`if (a) { b(); } else {`)])
      == "if, a, b, empty parens, otherwise, open brace"
    expect locate("a", [where_am_i]) == "inside else (1, 21-22)"
    expect hear("a", [line("}")]) == "end else"
    expect hear("a", [line(`fn main() {`)]) == "function, main, empty parens, open brace"
    expect hear("a", [line("}")]) == "end f n main"
  })
}

test "a keyword in a function's result doesn't rename the function" with scenarios {
  language = `{"type":"language","definitions":["fn","impl","class"],"operators":{"->":"arrow"}}`
  with_editor([language], () => {
    _ = send("a", [line(`fn get() -> impl Iterator {`)])
    expect hear("a", [where_am_i]) == "inside f n get"
    expect hear("a", [line("}")]) == "end f n get"

    _ = send("a", [line(`template <class T> class Box {`)])
    expect hear("a", [line("}")]) == "end class box"
    _ = send("a", [line(`fn a() {} fn b() {`)])
    expect hear("a", [line("}")]) == "end f n b"
  })
}

test "a block's name is cut short at 200 bytes as spoken" with scenarios {
  with_editor([abbreviation("a", "x".repeat(100))], () => {
    _ = send("a", [line(`a_a_a {`)])
    expect hear("a", [line("}", 2)]) == "end {"x".repeat(100)} {"x".repeat(99)}"
  })
}
