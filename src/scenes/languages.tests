// The languages, and the code, that several files of scenes share.

pub const quotes = `{"type":"language","strings":[{"open":"'","close":"'","escape":"^"}]}`

pub const brackets_in_operators = `{"type":"language","blocks":["if"],`
  + `"operators":{"=":"gets","#{":"set","[|":"open array","|]":"close array"}}`

pub const like_python = `{"type":"language","line_comments":["#"],"indented_blocks":true,`
  + `"strings":[{"open":"'''","close":"'''","multiline":true}],`
  + `"blocks":["if","else","for","async"],"definitions":["def","class"]}`

pub const unindented_python = like_python.replace(`"indented_blocks":true,`, "")

pub const parser_class: List<Text> = [
  "class Parser:",
  "  async def readBuf():",
  "    for x in y:",
  "      go()",
]
