// These tests run the real main on a simulated network and clock.
import json
import tasks
import server/scenarios { checkpoint, send_sigterm, write_bytes }
import /test/requests {
  abbreviation, detail, interrupt, line, no_pace, pace, restart, spoken, where_am_i,
}
import ./protocol { Reply }

fn with_server(scenario: fn()) {
  scenarios.run(main, settings: ["--listen", "127.0.0.1:8090"], scenario)
}

// Runs a scenario in which connection "a" has already made these settings.
fn with_editor(settings: [Text], scenario: fn()) {
  with_server(() => {
    expect hear("a", settings) == settings.map(_ => "<ok>").join(", ")
    scenario()
  })
}

// Sends messages on the named connection, and returns what arrives within a second.
fn send(connection: Str, messages: [Text]) -> Text {
  text = messages.map(message => "{message}\n").join("")
  write_bytes(connection, text, 1s).bytes().utf8_lossy()
}

// Like `send`, but returns a short form of each reply.
fn hear(connection: Str, messages: [Text]) -> Text {
  replies = send(connection, messages)
  replies.lines().map(reply => summary(reply)).join(", ")
}

fn summary(reply: Str) -> Text {
  match json.try_decode<Reply>(reply) else panic("not a reply") {
    :phrase(phrase) => phrase.text
    :interrupted(interruption) => "<discarded {interruption.discarded}>"
    :ok => "<ok>"
    :error(refusal) => "<{refusal.code.name}>"
  }
}

// Like `hear`, but each phrase has its line and its columns.
fn locate(connection: Str, messages: [Text]) -> Text {
  send(connection, messages).lines().map(reply => located(reply)).join(" / ")
}

fn located(reply: Str) -> Text {
  some(:phrase(phrase)) = json.try_decode<Reply>(reply) else return summary(reply)
  "{phrase.text} ({phrase.line}, {phrase.start}-{phrase.end})"
}

const quotes = `{"type":"language","strings":[{"open":"'","close":"'","escape":"^"}]}`

const brackets_in_operators = `{"type":"language","blocks":["if"],`
  + `"operators":{"=":"gets","#{":"set","[|":"open array","|]":"close array"}}`

const like_c = `{"type":"language","block_comments":[{"open":"/*","close":"*/"}],`
  + `"strings":[{"open":"'","close":"'"}],"operators":{"=":"gets"},`
  + `"blocks":["if"],"definitions":["class"]}`

const like_python = `{"type":"language","line_comments":["#"],"indented_blocks":true,`
  + `"strings":[{"open":"'''","close":"'''","multiline":true}],`
  + `"blocks":["if","else","for","async"],"definitions":["def","class"]}`

const unindented_python = like_python.replace(`"indented_blocks":true,`, "")

test "a line comes back as phrases, tied to their columns" with scenarios {
  with_server(() => {
    expect send("a", [line("élanVital + 1", 7)]).lines() == [
      `{"type":"phrase","id":1,"line":7,"start":0,"end":9,"text":"élan vital","last":false}`,
      `{"type":"phrase","id":2,"line":7,"start":10,"end":11,"text":"plus","last":false}`,
      `{"type":"phrase","id":3,"line":7,"start":12,"end":13,"text":"1","last":true}`,
    ]
  })
}

test "each editor has its own language" with scenarios {
  with_server(() => {
    expect hear("a", [quotes, line("'x")]) == "<ok>, string, x, unclosed string"
    expect hear("b", [line("'x")]) == "tick, x"
  })
}

test "a level of detail applies to the lines that follow it" with scenarios {
  with_server(() => {
    expect hear("a", [line("isOn")]) == "is on"
    expect hear("a", [detail("full"), line("isOn")]) == "<ok>, is, cap on"
  })
}

test "a list of abbreviations replaces the one before" with scenarios {
  with_server(() => {
    expect hear("a", [abbreviation("idx", "index"), line("maxIdx")]) == "<ok>, max index"
    expect hear("a", [abbreviation("max", "maximum"), line("maxIdx")]) == "<ok>, maximum idx"
  })
}

test "a quiet line counts as context, until a restart" with scenarios {
  with_server(() => {
    quiet = line("'^", quiet: true)
    expect hear("a", [quotes, quiet, line("x")]) == "<ok>, x, unclosed string"
    expect hear("a", [quiet, restart, line("x")]) == "<ok>, x"
  })
}

test "a paced editor is sent phrases as it speaks them" with scenarios {
  with_server(() => {
    expect hear("a", [pace(2), line("a b c d e f g")]) == "<ok>, a, b"
    expect hear("a", [spoken(1)]) == "c"
    expect hear("a", [spoken(1)]) == ""
    expect hear("a", [spoken(3)]) == "d, e"
    expect hear("a", [no_pace]) == "<ok>, f, g"
  })
}

test "an interrupt discards the queue, and a late report doesn't bring it back" with scenarios {
  with_server(() => {
    expect hear("a", [pace(1), line("a b c")]) == "<ok>, a"
    expect send("a", [interrupt]).lines() == [`{"type":"interrupted","through":3,"discarded":2}`]
    expect hear("a", [spoken(1)]) == ""
    expect hear("a", [line("x y")]) == "x"
  })
}

test "indentation that an interrupt discards is given by the next line with any" with scenarios {
  with_editor([brackets_in_operators, detail("brief")], () => {
    expect hear("a", [line("        a")]) == "indent to 8, a"
    expect hear("a", [pace(0), line("    b"), interrupt]) == "<ok>, <discarded 2>"
    expect hear("a", [no_pace, line("")]) == "<ok>, blank"
    expect send("a", [line("    c")]).lines() == [
      `{"type":"phrase","id":6,"line":1,"start":0,"end":4,"text":"indent at 4","last":false}`,
      `{"type":"phrase","id":7,"line":1,"start":4,"end":5,"text":"c","last":true}`,
    ]
    expect hear("a", [line("    d")]) == "d"
  })
}

test "a paced editor is owed its indentation until it reports it as spoken" with scenarios {
  with_editor([brackets_in_operators, detail("brief")], () => {
    expect hear("a", [pace(5), line("    a")]) == "<ok>, indent to 4, a"
    expect hear("a", [interrupt, line("b")]) == "<discarded 0>, indent at 0, b"
    expect hear("a", [interrupt]) == "<discarded 0>"
    expect send("a", [line("c")]).lines() == [
      `{"type":"phrase","id":5,"line":1,"start":0,"end":0,"text":"indent at 0","last":false}`,
      `{"type":"phrase","id":6,"line":1,"start":0,"end":1,"text":"c","last":true}`,
    ]
    expect hear("a", [spoken(5), interrupt, line("d")]) == "<discarded 0>, d"
  })
}

test "with no pace, indentation that was sent counts as heard" with scenarios {
  with_editor([brackets_in_operators, detail("brief")], () => {
    expect hear("a", [line("    a")]) == "indent to 4, a"
    expect hear("a", [interrupt, line("    b")]) == "<discarded 0>, b"
  })
}

test "indentation that a quiet line changes is owed, until a restart" with scenarios {
  with_editor([brackets_in_operators, detail("brief")], () => {
    expect hear("a", [line(`if a {`, quiet: true), line("    b", quiet: true), line("    c")])
      == "indent at 4, c"
    expect hear("a", [line("}")]) == "outdent to 0, end if"
    expect hear("a", [line("    d", quiet: true), restart, line("e")]) == "<ok>, e"
  })
}

test "a bracket in an operator doesn't make the wrong block end" with scenarios {
  with_editor([brackets_in_operators, detail("brief")], () => {
    expect hear("a", [line(`if (a) {`)]) == "if, a, open brace"
    expect hear("a", [line(`  x = #{1}`)]) == "indent to 2, x, gets, set, 1"
    expect hear("a", [line("}")]) == "outdent to 0, end if"
  })
}

test "a bracket in an operator is spoken after it, unless it has a partner" with scenarios {
  with_editor([brackets_in_operators, detail("brief")], () => {
    expect hear("a", [line("|]")]) == "close array, unmatched close bracket"
    expect hear("a", [line("x = [| 1 |]")]) == "x, gets, open array, 1, close array"
    expect hear("a", [line("[|")]) == "open array, open bracket"
  })
}

test "brief speech keeps a dot that's next to another" with scenarios {
  with_editor([brackets_in_operators, detail("brief")], () => {
    expect hear("a", [line("f(...rest)")]) == "f, dot, dot, dot, rest"
    expect hear("a", [line("x = ...")]) == "x, gets, dot, dot, dot"
    expect hear("a", [line("0..9")]) == "0, dot, dot, 9"
    expect hear("a", [line("a.b")]) == "a, b"
  })
}

fn numbered(texts: [Text]) -> List<Text> {
  List.filled_by(texts.size, at => line(texts[at], at + 1))
}

test "where gives each open bracket, innermost first, and nothing for indentation" with scenarios {
  with_editor([unindented_python, detail(each("brief", "normal", "full"))], () => {
    _ = send("a", numbered([`class Parser {`, `if (a) {`, "run(items["]))
    expect locate("a", [where_am_i])
      == "inside bracket of items (3, 9-10) / inside paren of run (3, 3-4)"
        + " / inside if (2, 7-8) / inside class parser (1, 13-14)"

    _ = send("a", [restart, line("if a:", 4), line("  b", 5)])
    expect locate("a", [where_am_i]) == "top level (0, 0-0)"
    expect hear("a", [line("c", 6)]) == "outdent to 0, c"
  })
}

test "where gives a bracket with no name by its shape, and uses her latest words" with scenarios {
  with_editor([brackets_in_operators, detail("brief")], () => {
    _ = send("a", [line(`#{ [| ( buf(`, 7), abbreviation("buf", "buffer")])
    expect locate("a", [where_am_i])
      == "inside paren of buffer (7, 11-12) / inside paren (7, 6-7)"
        + " / inside bracket (7, 3-4) / inside brace (7, 1-2)"
  })
}

test "an answer to where waits, takes ids and is discarded like any phrases" with scenarios {
  with_editor([like_python, detail("brief")], () => {
    expect hear("a", [pace(0), line(`if a {`), where_am_i, interrupt]) == "<ok>, <discarded 4>"
    expect send("a", [no_pace, where_am_i]).lines() == [
      `{"type":"ok"}`,
      `{"type":"phrase","id":5,"line":1,"start":5,"end":6,"text":"inside brace","last":true}`,
    ]
  })
}

test "where counts all but the innermost 20, even while lines are too deep" with scenarios {
  with_editor([like_python, detail("brief")], () => {
    expect hear("a", [line("(".repeat(10_001), quiet: true), line("a", 2)]) == "<too_deep>"
    named = List.filled_by(20, at => "inside paren (1, {10_000 - at}-{10_001 - at})")
    expect locate("a", [where_am_i]) == named.join(" / ") + " / 9981 more (1, 9980-9981)"
  })
}

const parser_class: List<Text> = [
  "class Parser:",
  "  async def readBuf():",
  "    for x in y:",
  "      go()",
]

test "where gives the indented blocks outside the brackets, until a restart" with scenarios {
  with_editor([like_python, abbreviation("buf", "buffer"), detail("brief")], () => {
    expect hear("a", numbered(parser_class)).ends_with("y, indent to 6, go, empty parens")
    expect locate("a", [where_am_i])
      == "inside for (3, 4-7) / inside async def read buffer (2, 2-7)"
        + " / inside class parser (1, 0-5)"

    expect locate("a", [line("  z", 5)])
      == "outdent to 2 (5, 0-2) / end async def read buffer (5, 0-2) / z (5, 2-3)"
    expect locate("a", [where_am_i]) == "inside class parser (1, 0-5)"
    expect locate("a", [line("  f(", 6, quiet: true), where_am_i])
      == "inside paren of f (6, 3-4) / inside class parser (1, 0-5)"
    expect locate("a", [restart, where_am_i]) == "<ok> / top level (0, 0-0)"
  })
}

test "above brief detail, a statement says every block that it ends" with scenarios {
  (level, expected) = each(
    ("normal", "outdent to 2, end for, end async def read buffer, z"),
    ("full", "outdent to 2, closes for, closes async def read buffer, 2 spaces, z"),
  )
  with_editor([like_python, abbreviation("buf", "buffer"), detail(level)], () => {
    _ = send("a", numbered(parser_class))
    expect hear("a", [line("  z", 5)]) == expected
  })
}

test "only a statement ends a block, even if it has no indentation to announce" with scenarios {
  is_indented = each(false, true)
  with_editor([if is_indented { like_python } else { unindented_python }, detail("brief")], () => {
    lines = numbered([
      "def f(a,", "b):", "  if a: b", "  s = '''", "text'''", "", "# note", "  c", "# more",
    ])
    expect hear("a", lines)
      == "def, f, open paren, a, b, close paren of f, indent to 2, if, a, b, s, equals, string, "
        + "string, end string, blank, outdent to 0, comment, indent to 2, c, outdent to 0, comment"
    expect locate("a", [where_am_i, line("d", 10)])
      == if is_indented {
        "inside def f (1, 0-3) / end def f (10, 0-0) / d (10, 0-1)"
      } else {
        "top level (0, 0-0) / d (10, 0-1)"
      }
  })
}

test "after quiet lines, she hears which block she's in" with scenarios {
  with_editor([like_python, detail("brief")], () => {
    context = [
      line("def f():", 1, quiet: true),
      line("  if a:", 2, quiet: true),
      line("    b", 3, quiet: true),
    ]
    expect locate("a", context + [where_am_i]) == "inside if (2, 2-4) / inside def f (1, 0-3)"
    expect locate("a", [line("  else:", 4)])
      == "indent at 2 (4, 0-2) / end if (4, 0-2) / inside def f (4, 0-2) / else (4, 2-6)"
    expect hear("a", [where_am_i]) == "inside def f"
  })
}

test "an ending that's discarded isn't repeated, and any line may say what's left" with scenarios {
  (level, comment) = each(("brief", "comment"), ("normal", "comment"), ("full", "hash"))
  with_editor([like_python, abbreviation("buf", "buffer"), detail(level)], () => {
    _ = send("a", numbered(parser_class))
    _ = send("a", [pace(0), line("  z"), interrupt, no_pace])
    expect hear("a", [line(""), line("#")]) == "blank, indent at 0, inside class parser, {comment}"
    expect hear("a", [line("#")]) == comment
  })
}

test "where indentation makes blocks, a keyword doesn't name a brace" with scenarios {
  with_editor([`{"type":"language","indented_blocks":true,"blocks":["if"]}`], () => {
    expect hear("a", [line(`if x in {1, 2}:`, 1)])
      == "if, x, in, open brace, 1, comma, 2, close brace, colon"
    expect hear("a", [line(`    y = {3}`, 2)]) == "indent to 4, y, equals, open brace, 3, end y"
    expect hear("a", [line(`if x in {`, 3)]) == "outdent to 0, end if, if, x, in, open brace"
    expect locate("a", [where_am_i]) == "inside brace (3, 8-9)"
    expect hear("a", [line("}:", 4)]) == "close brace, colon"
    expect hear("a", [line("    z", 5)]) == "indent to 4, z"
    expect locate("a", [where_am_i]) == "inside if (3, 0-2)"
  })
}

test "indented blocks count toward the limit along with brackets" with scenarios {
  with_editor([like_python, detail("brief")], () => {
    deep = [line("if a:", quiet: true), line(" if " + "(".repeat(9999), quiet: true)]
    expect hear("a", deep + [line("(", quiet: true)]) == ""
    expect hear("a", [line(")")]) == "<too_deep>"
    expect hear("a", [where_am_i]).ends_with("inside paren, 9981 more")
  })
}

test "an empty pair is one phrase, at the columns of all of it" with scenarios {
  with_editor([like_c, detail(each("brief", "normal"))], () => {
    expect send("a", [line("queue = [];")]).lines() == [
      `{"type":"phrase","id":1,"line":1,"start":0,"end":5,"text":"queue","last":false}`,
      `{"type":"phrase","id":2,"line":1,"start":6,"end":7,"text":"gets","last":false}`,
      `{"type":"phrase","id":3,"line":1,"start":8,"end":10,"text":"empty brackets","last":true}`,
    ]
    expect locate("a", [line(`class Box {}`)])
      == "class (1, 0-5) / box (1, 6-9) / empty braces (1, 10-12)"
    expect locate("a", [line(`if (ready( )) { }`)])
      == "if (1, 0-2) / ready (1, 4-9) / empty parens (1, 9-12) / empty braces (1, 14-17)"
    expect locate("a", [line("();")]) == "empty parens (1, 0-2)"
  })
}

test "an empty pair is one phrase at full detail too, and closes no name" with scenarios {
  with_editor([like_c, detail("full")], () => {
    expect hear("a", [line("queue = [];")])
      == "queue, space, equals, space, empty brackets, semicolon"
    expect locate("a", [line(`class Box {}`)])
      == "class (1, 0-5) / space (1, 5-6) / cap box (1, 6-9) / space (1, 9-10)"
        + " / empty braces (1, 10-12)"
  })
}

test "brackets around an empty pair are spoken as they would be around a name" with scenarios {
  with_editor([like_c, detail("normal")], () => {
    expect locate("a", [line("f(g(), [[]])")])
      == "f (1, 0-1) / g (1, 2-3) / empty parens (1, 3-5) / comma (1, 5-6)"
        + " / empty brackets (1, 8-10)"
    expect hear("a", [line("(a + f())")]) == "open paren, a, plus, f, empty parens, close paren"
    expect hear("a", [line(`if a {{}}`)]) == "if, a, open brace, empty braces, end if"
  })
}

test "brackets aren't an empty pair if they hold a comment, are text or don't match"
    with scenarios {
  with_editor([like_c, detail("normal")], () => {
    expect hear("a", [line("f(/* c */)")]) == "f, comment, c, end comment"
    expect hear("a", [line("'()'")]) == "string, open paren, close paren, end string"
    expect hear("a", [line("(]")]) == "open paren, unmatched close bracket"
  })
}

test "an empty pair renames no block, and a pair that's split isn't empty" with scenarios {
  with_editor([like_c, detail("brief")], () => {
    expect hear("a", [line(`if ready() {`, 1)]) == "if, ready, empty parens, open brace"
    expect hear("a", [line("run(", 2)]) == "run, open paren"
    expect hear("a", [line(")", 3)]) == "close paren of run"
    expect locate("a", [where_am_i]) == "inside if (1, 11-12)"
    expect hear("a", [line("}", 4)]) == "end if"
  })
}

test "a string doesn't end in the middle of a word" with scenarios {
  language = `{"type":"language","blocks":["if"],`
    + `"strings":[{"open":"<<EOF","close":"EOF","multiline":true}]}`
  with_editor([language], () => {
    _ = send("a", numbered([`if (a) {`, "print <<EOF"]))
    expect hear("a", [line("got EOFError }", 3)]) == "got, eof error, close brace"
    expect hear("a", [line("MyEOF EOF_2", 4)]) == "my eof, eof 2"
    expect locate("a", [line("EOF;", 5)]) == "end string (5, 0-3)"
    expect locate("a", [where_am_i]) == "inside if (1, 7-8)"
    expect hear("a", [line("}", 6)]) == "end if"
  })
}

test "a comment doesn't end or nest in the middle of a word" with scenarios {
  language = `{"type":"language","block_comments":[{"open":"=begin","close":"=end","nests":true}]}`
  with_editor([language], () => {
    expect hear("a", [line("=begin")]) == "comment"
    expect hear("a", [line("url=endpoint")]) == "url, equals, endpoint"
    expect hear("a", [line("x=beginning")]) == "x, equals, beginning"
    expect hear("a", [line("=end")]) == "end comment"
    expect hear("a", [line("a, b")]) == "a, comma, b"
  })
}

test "a keyword that's also an operator keeps its wording, and names its braces" with scenarios {
  language = `{"type":"language","blocks":["if","else"],"definitions":["fn"],`
    + `"operators":{"else":"otherwise","fn":"function"}}`
  with_editor([language, detail("brief")], () => {
    expect hear("a", [line(`if (a) { b(); } else {`)])
      == "if, a, b, empty parens, otherwise, open brace"
    expect locate("a", [where_am_i]) == "inside else (1, 21-22)"
    expect hear("a", [line("}")]) == "end else"
    expect hear("a", [line(`fn main() {`)]) == "function, main, empty parens, open brace"
    expect hear("a", [line("}")]) == "end f n main"
  })
}

test "a keyword in a function's result doesn't rename the function" with scenarios {
  language = `{"type":"language","definitions":["fn","impl","class"],"operators":{"->":"arrow"}}`
  with_editor([language], () => {
    _ = send("a", [line(`fn get() -> impl Iterator {`)])
    expect hear("a", [where_am_i]) == "inside f n get"
    expect hear("a", [line("}")]) == "end f n get"

    _ = send("a", [line(`template <class T> class Box {`)])
    expect hear("a", [line("}")]) == "end class box"
    _ = send("a", [line(`fn a() {} fn b() {`)])
    expect hear("a", [line("}")]) == "end f n b"
  })
}

test "a number is one phrase, which gives its value" with scenarios {
  with_editor([detail(each("brief", "normal"))], () => {
    for (number, words) in [
      ("1.0_8", "1.0 underscore 8"),
      ("1_000_000", "1000000"),
      ("3.141_592", "3.141592"),
      ("1_0000", "1 underscore 0000"),
      ("1_000u32", "1000 u 32"),
      ("0xFF_u8", "0 x f f u 8"),
      ("0xfe10", "0 x f e 10"),
      ("0XAB", "0 x a b"),
    ] {
      expect locate("a", [line(number)]) == "{words} (1, 0-{number.size})"
    }

    expect hear("a", [detail("full"), line("0xfe10")]) == "<ok>, number 0, xfe, number 10"
  })
}

test "a hexadecimal number in a comment or a string takes no abbreviation" with scenarios {
  language = `{"type":"language","line_comments":["#"],"strings":[{"open":"'","close":"'"}]}`
  with_editor([language, abbreviation("db", "database")], () => {
    expect hear("a", [line("# mask 0xDB db")]) == "comment, mask, 0 x d b, database"
    expect hear("a", [line("'0xDB'")]) == "string, 0 x d b, end string"
  })
}

test "an interrupt overtakes the phrases that a slow reader hasn't been sent" with scenarios {
  with_server(() => {
    first = write_bytes("a", line("old ".repeat(5000)) + "\n", 0s)
    scenarios.wait(1s)  // The server sends until the connection is full.
    rest = send("a", [interrupt, line("new")])
    heard = (first.bytes().utf8_lossy() + rest).lines().map(reply => summary(reply))
    sent = heard.count(text => text == "old")
    expect sent < 5000
    expect heard[sent..] == ["<discarded {5000 - sent}>", "new"]
  })
}

test "an editor that's slow to read keeps its connection, and gets every phrase" with scenarios {
  with_server(() => {
    first = write_bytes("a", line("word ".repeat(5000)) + "\n", 0s)
    scenarios.wait(2m)  // The connection is full, while she listens to what she has been sent.
    rest = write_bytes("a", "", 1s)
    expect not rest.is_closed()
    expect concat([first.bytes(), rest.bytes()]).utf8_lossy().lines().size == 5000
  })
}

type Minutes = Int where 0 <= it <= 600

// After a long line, there are more phrases than a connection holds unread.
data Turn { is_long: Bool, pause: Minutes, reads: Bool }

test "however an editor spaces out its lines and its reading, it gets every phrase in order" (
  turns: [Turn; 3],
) with scenarios {
  with_server(() => {
    var owed = List<Text>(), received = List<u8>()
    for at, turn in turns {
      words = List.filled_by(if turn.is_long { 1000 } else { 1 }, word => "{at * 1000 + word}")
      owed.extend(words)
      received.extend(write_bytes("a", line(words.join(" ")) + "\n", 0s).bytes())
      scenarios.wait(1m * turn.pause)
      if turn.reads { received.extend(write_bytes("a", "", 1s).bytes()) }
    }

    received.extend(write_bytes("a", "", 1s).bytes())
    expect received.utf8_lossy().lines().size == owed.size
    expect received.utf8_lossy().lines().map(reply => summary(reply)) == owed
  })
}

test "half a request doesn't hold up the phrases before it" with scenarios {
  with_server(() => {
    expect summary(write_bytes("a", line("x") + "\n\{", 1s).bytes().utf8_lossy()) == "x"
  })
}

test "editors that act at once don't interrupt each other" with scenarios {
  with_server(() => {
    heard = simulate(only: [], () => tasks.map(["a", "b", "c"], name => {
      first = hear(name, [pace(1), line("{name} more")])
      "{first}, {hear(name, [if name == "b" { interrupt } else { spoken(1) }])}"
    }))

    expect heard == ["<ok>, a, more", "<ok>, b, <discarded 1>", "<ok>, c, more"]
  })
}

test "too many open brackets are refused, until a restart" with scenarios {
  with_server(() => {
    deep = line("(".repeat(10_000), quiet: true)
    expect hear("a", [deep, line("(")]) == "open paren"
    expect hear("a", [line("x")]) == "<too_deep>"
    expect hear("a", [restart, line("x")]) == "<ok>, x"
  })
}

test "an invalid request is refused, and the connection carries on" with scenarios {
  with_server(() => {
    request = each(
      `{"type":"sing"}`,
      `{"type":"line","number":1}`,
      `{"type":"line","number":1,"text":"x","loud":true}`,
      `{"type":"language","line_comments":[""]}`,
      `{"type":"language","operators":{"+":" "}}`,
      `{"type":"language","line_comments":["#"],"operators":{"#":"length"}}`,
      `{"type":"language","operators":{"+":"plus","+":"add"}}`,
      abbreviation("my_buf", "my buffer"),
      `{"type":"abbreviations","words":{"buf":"buffer","buf":"buffer"}}`,
      abbreviation("buf", "x".repeat(101)),
      `{"type":"language","line_comments":["` + "#".repeat(33) + `"]}`,
      `{"type":"language","tab_width":0}`,
      spoken(1),
      line("x", -1),
      line("two\nlines"),
      line("x".repeat(65_537)),
    )
    expect hear("a", [request, line("next")]) == "<invalid>, next"
  })
}

test "a refused line is named" with scenarios {
  with_server(() => {
    reply = json.parse(send("a", [line("two\nlines", 12)]))
    expect reply.at("line").int() == 12
    expect reply.at("message").text() == `"text": must be a single line`
  })
}

test "a message in some other protocol closes the connection" with scenarios {
  with_server(() => {
    reply = write_bytes("a", "{each("HELO there", "42", "")}\n{line("x")}\n", 1s)
    expect summary(reply.bytes().utf8_lossy()) == "<malformed>"
    expect reply.is_closed()
  })
}

test "a message of 1 MiB is read, and a longer one closes only its own connection" with scenarios {
  with_server(() => {
    longest = line("fits").pad_end(1 << 20)
    expect hear("a", [longest]) == "fits"

    reply = write_bytes("b", "{longest} \n{line("x")}\n", 5s)
    expect summary(reply.bytes().utf8_lossy()) == "<too_long>"
    expect reply.is_closed()
    expect hear("a", [line("still")]) == "still"
  })
}

// The real limit depends on the machine's memory, and is in the thousands here.
fn main_for_two() -> u8 {
  flags = cli.read<Options>("speakable") catch _ { panic("the flags are invalid") }
  serve(flags.listen, listener.Options { ..talk.options, max_connections: 2 })
  0
}

test "a full server turns a newcomer away, and keeps the editors that it has" with scenarios {
  scenarios.run(main_for_two, settings: ["--listen", "127.0.0.1:8090"], () => {
    for name in ["a", "b"] { expect hear(name, [quotes]) == "<ok>" }

    scenarios.wait(1h)
    reply = write_bytes("c", "{line("x")}\n", 10s)
    expect summary(reply.bytes().utf8_lossy()) == "<server_full>"
    expect reply.is_closed()
    for name in ["a", "b"] { expect hear(name, [line("'x'")]) == "string, x, end string" }

    scenarios.close("b")
    expect hear("d", [line("hello")]) == "hello"
  })
}

test "an editor may be silent for hours, and a shutdown doesn't wait for it" with scenarios {
  with_server(() => {
    expect hear("a", [line("before")]) == "before"
    scenarios.wait(2h)
    expect hear("a", [line("after")]) == "after"

    since = checkpoint()
    send_sigterm()
    expect since.exit_codes() == [0]
    expect checkpoint().at - since.at < 1000
  })
}

test "a shutdown doesn't wait long for an editor that has stopped reading" with scenarios {
  with_server(() => {
    _ = write_bytes("a", line("word ".repeat(5000)) + "\n", 0s)
    scenarios.wait(2h)

    since = checkpoint()
    send_sigterm()
    expect since.exit_codes() == [0]
    expect checkpoint().at - since.at <= 4000
  })
}
