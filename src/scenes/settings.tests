// Each editor's language, level of detail, abbreviations and context.
import server/scenarios
import /test/requests { abbreviation, detail, line, restart }
import ./editor { hear, with_server }
import ./languages { quotes }

test "each editor has its own language" with scenarios {
  with_server(() => {
    expect hear("a", [quotes, line("'x")]) == "<ok>, string, x, unclosed string"
    expect hear("b", [line("'x")]) == "tick, x"
  })
}

test "a level of detail applies to the lines that follow it" with scenarios {
  with_server(() => {
    expect hear("a", [line("isOn")]) == "is on"
    expect hear("a", [detail("full"), line("isOn")]) == "<ok>, is, cap on"
  })
}

test "a list of abbreviations replaces the one before" with scenarios {
  with_server(() => {
    expect hear("a", [abbreviation("idx", "index"), line("maxIdx")]) == "<ok>, max index"
    expect hear("a", [abbreviation("max", "maximum"), line("maxIdx")]) == "<ok>, maximum idx"
  })
}

test "a quiet line counts as context, until a restart" with scenarios {
  with_server(() => {
    quiet = line("'^", quiet: true)
    expect hear("a", [quotes, quiet, line("x")]) == "<ok>, x, unclosed string"
    expect hear("a", [quiet, restart, line("x")]) == "<ok>, x"
  })
}

test "a line may say that it isn't quiet" with scenarios {
  with_server(() => {
    expect hear("a", [`{"type":"line","number":1,"text":"x","quiet":false}`]) == "x"
  })
}
