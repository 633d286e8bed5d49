// The requests that are refused, and which of them close the connection.
import json
import server/scenarios { write_bytes }
import /test/requests {
  abbreviation, detail, interrupt, line, no_pace, pace, restart, spoken, where_am_i,
}
import ./editor { hear, numbered, send, summary, with_editor, with_server }
import ./languages { like_python }

test "an invalid request is refused, and the connection carries on" with scenarios {
  with_server(() => {
    request = each(
      `{"type":"sing"}`,
      `{"type":"line","number":1}`,
      `{"type":"line","number":1,"text":"x","loud":true}`,
      `{"type":"language","line_comments":[""]}`,
      `{"type":"language","operators":{"+":" "}}`,
      `{"type":"language","line_comments":["#"],"operators":{"#":"length"}}`,
      `{"type":"language","operators":{"+":"plus","+":"add"}}`,
      abbreviation("my_buf", "my buffer"),
      `{"type":"abbreviations","words":{"buf":"buffer","buf":"buffer"}}`,
      abbreviation("buf", "x".repeat(101)),
      `{"type":"language","line_comments":["` + "#".repeat(33) + `"]}`,
      `{"type":"language","tab_width":0}`,
      spoken(1),
      line("x", -1),
      line("two\nlines"),
      line("x".repeat(65_537)),
    )
    expect hear("a", [request, line("next")]) == "<invalid>, next"
  })
}

test "a refused line is named" with scenarios {
  with_server(() => {
    reply = json.parse(send("a", [line("two\nlines", 12)]))
    expect reply.at("line").int() == 12
    expect reply.at("message").text() == `"text": must be a single line`
  })
}

test "an invalid request's number comes back as a line, even if it isn't one" with scenarios {
  with_server(() => {
    reply = json.parse(send("a", [`{"type":"where","number":4}`]))
    expect reply.at("code").text() == "invalid" and reply.at("line").int() == 4
  })
}

test "a language that's refused leaves the old one, and its open blocks" with scenarios {
  with_editor([`{"type":"language","blocks":["if"],"operators":{"=":"gets"}}`], () => {
    _ = send("a", [line(`if a {`)])
    ambiguous = `{"type":"language","line_comments":["#"],"operators":{"#":"length"}}`
    expect send("a", [ambiguous]).lines()
      == [`{"type":"error","code":"invalid","message":"# has two meanings"}`]
    expect hear("a", [line("b = c }", 2)]) == "b, gets, c, end if"
  })
}

test "a paused editor's full queue refuses a line, which still opens its block" with scenarios {
  with_editor([pace(0)], () => {
    longest = "+".repeat(65_536)
    refusal = json.parse(send("a", numbered([longest, longest, `colors = {`])))
    expect refusal.at("code").text() == "queue_full" and refusal.at("line").int() == 3
    expect send("a", [interrupt]).lines()
      == [`{"type":"interrupted","through":131072,"discarded":131072}`]
    expect send("a", [no_pace, line("}", 4)]).lines() == [
      `{"type":"ok"}`,
      `{"type":"phrase","id":131073,"line":4,"start":0,"end":1,"text":"end colors","last":true}`,
    ]
  })
}

test "too many open brackets are refused, until a restart" with scenarios {
  with_server(() => {
    deep = line("(".repeat(10_000), quiet: true)
    expect hear("a", [deep, line("(")]) == "open paren"
    expect hear("a", [line("x")]) == "<too_deep>"
    expect hear("a", [restart, line("x")]) == "<ok>, x"
  })
}

test "indented blocks count toward the limit along with brackets" with scenarios {
  with_editor([like_python, detail("brief")], () => {
    deep = [line("if a:", quiet: true), line(" if " + "(".repeat(9999), quiet: true)]
    expect hear("a", deep + [line("(", quiet: true)]) == ""
    expect hear("a", [line(")")]) == "<too_deep>"
    expect hear("a", [where_am_i]).ends_with("inside paren, 9981 more")
  })
}

test "a message in some other protocol closes the connection" with scenarios {
  with_server(() => {
    reply = write_bytes("a", "{each("HELO there", "42", "")}\n{line("x")}\n", 1s)
    expect summary(reply.bytes().utf8_lossy()) == "<malformed>"
    expect reply.is_closed()
  })
}

test "a message of 1 MiB is read, and a longer one closes only its own connection" with scenarios {
  with_server(() => {
    longest = line("fits").pad_end(1 << 20)
    expect hear("a", [longest]) == "fits"

    reply = write_bytes("b", "{longest} \n{line("x")}\n", 5s)
    expect summary(reply.bytes().utf8_lossy()) == "<too_long>"
    expect reply.is_closed()
    expect hear("a", [line("still")]) == "still"
  })
}
