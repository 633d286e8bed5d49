// Dots, numbers, comments and strings.
import server/scenarios
import /test/requests { abbreviation, detail, line, where_am_i }
import ./editor { hear, locate, numbered, send, with_editor }
import ./languages { brackets_in_operators }

const hash_comments = `{"type":"language","line_comments":["#"]}`

test "brief speech keeps a dot that's next to another" with scenarios {
  with_editor([brackets_in_operators, detail("brief")], () => {
    expect hear("a", [line("f(...rest)")]) == "f, dot, dot, dot, rest"
    expect hear("a", [line("x = ...")]) == "x, gets, dot, dot, dot"
    expect hear("a", [line("0..9")]) == "0, dot, dot, 9"
    expect hear("a", [line("a.b")]) == "a, b"
  })
}

test "a number is one phrase, which gives its value" with scenarios {
  with_editor([detail(each("brief", "normal"))], () => {
    for (number, words) in [
      ("1.0_8", "1.0 underscore 8"),
      ("1_000_000", "1000000"),
      ("3.141_592", "3.141592"),
      ("1_0000", "1 underscore 0000"),
      ("1_000u32", "1000 u 32"),
      ("0xFF_u8", "0 x f f u 8"),
      ("0xfe10", "0 x f e 10"),
      ("0XAB", "0 x a b"),
    ] {
      expect locate("a", [line(number)]) == "{words} (1, 0-{number.size})"
    }

    expect hear("a", [detail("full"), line("0xfe10")]) == "<ok>, number 0, xfe, number 10"
  })
}

test "a hexadecimal number in a comment or a string takes no abbreviation" with scenarios {
  language = `{"type":"language","line_comments":["#"],"strings":[{"open":"'","close":"'"}]}`
  with_editor([language, abbreviation("db", "database")], () => {
    expect hear("a", [line("# mask 0xDB db")]) == "comment, mask, 0 x d b, database"
    expect hear("a", [line("'0xDB'")]) == "string, 0 x d b, end string"
  })
}

test "an underscore joins hexadecimal digits in code, and parts them in a comment" with scenarios {
  with_editor([hash_comments], () => {
    expect hear("a", [line("0x12_34")]) == "0 x 1234"
    expect hear("a", [line("# 0x12_34")]) == "comment, 0 x 12 34"
  })
}

test "a doubled underscore is silent, and a fraction of letters is a name" with scenarios {
  with_editor([hash_comments], () => {
    expect hear("a", [line("1__2")]) == "12"
    expect hear("a", [line("0x1.fep3")]) == "0 x 1, dot, fep 3"
  })
}

test "a run of one symbol in a comment is counted, even if it's punctuation" with scenarios {
  with_editor([hash_comments], () => {
    expect locate("a", [line("# 2**8 a::b")])
      == "comment (1, 0-1) / 2 (1, 2-3) / 2 star (1, 3-5) / 8 (1, 5-6)"
        + " / a (1, 7-8) / 2 colon (1, 8-10) / b (1, 10-11)"
  })
}

test "an accent that's taken for the end of a contraction isn't named" with scenarios {
  with_editor([hash_comments], () => {
    expect hear("a", [line("# u'\u{301}'")]) == "comment, u'\u{301}, tick"
    expect hear("a", [line("# '\u{301}'")]) == "comment, tick, character 769, tick"
  })
}

test "a string doesn't end in the middle of a word" with scenarios {
  language = `{"type":"language","blocks":["if"],`
    + `"strings":[{"open":"<<EOF","close":"EOF","multiline":true}]}`
  with_editor([language], () => {
    _ = send("a", numbered([`if (a) {`, "print <<EOF"]))
    expect hear("a", [line("got EOFError }", 3)]) == "got, eof error, close brace"
    expect hear("a", [line("MyEOF EOF_2", 4)]) == "my eof, eof 2"
    expect locate("a", [line("EOF;", 5)]) == "end string (5, 0-3)"
    expect locate("a", [where_am_i]) == "inside if (1, 7-8)"
    expect hear("a", [line("}", 6)]) == "end if"
  })
}

test "a comment doesn't end or nest in the middle of a word" with scenarios {
  language = `{"type":"language","block_comments":[{"open":"=begin","close":"=end","nests":true}]}`
  with_editor([language], () => {
    expect hear("a", [line("=begin")]) == "comment"
    expect hear("a", [line("url=endpoint")]) == "url, equals, endpoint"
    expect hear("a", [line("x=beginning")]) == "x, equals, beginning"
    expect hear("a", [line("=end")]) == "end comment"
    expect hear("a", [line("a, b")]) == "a, comma, b"
  })
}
