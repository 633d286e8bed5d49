// Keeps track of the blocks that indentation makes, and guesses their headings without a grammar.
import ./label { Label, counts_as_name, max_name_chars }
import ./language { Language }
import ./span { Place }
import ./token { Token }

// As in `async def fetch`.
const max_heading_words = 3

// `width` is the heading's own indentation, and `place` is its first keyword's.
pub data Heading { label: Label, width: Int, place: Place }

// `pending` is the last statement, if that was a heading. The next decides whether it has a block.
pub type Outline { pub readonly open: List<Heading> = [], pending: Heading? = none }
  claim every inner in 0..@open.size {
    every outer in 0..inner { @open[outer].width < @open[inner].width }
  }
  claim if @pending is some(last) {
    every heading in @open { heading.width < last.width }
  }

pub fn Outline.new() -> Outline { Outline {} }

// True if a statement at this width ends just the blocks whose headings are at least as deep,
// innermost first, and opens a block only for a shallower heading that's just before it.
pub spec fn nests_by_width(earlier: Outline, width: Int, ended: [Heading], later: Outline) -> Bool {
  kept = earlier.open.size - ended.size
  every heading in later.open { heading.width < width }
    and every heading in ended { heading.width >= width }
    and if earlier.pending is some(last) and last.width < width {
      later.open == earlier.open + [last] and ended.is_empty()
    } else {
      kept >= 0 and later.open == earlier.open[..kept] and ended == earlier.open[kept..].reversed()
    }
}

// Takes in a statement that's indented by `width`, and returns the blocks that it ends, innermost
// first.
pub fn Outline.follow(
  edit self,
  language: Language,
  tokens: [Token],
  width: Int,
  line_number: Size,
) -> List<Heading> {
  claim nests_by_width(old self, width, result, self)

  if @pending.take() is some(heading) and heading.width < width { @open.push(heading) }
  @pending = heading_of(language, tokens, width, line_number)
  @open.split_off(@open.partition_point(heading => heading.width < width)).reversed()
}

fn heading_of(language: Language, tokens: [Token], width: Int, line_number: Size) -> Heading? {
  code = start_of_code(tokens)
  first = try code.first()
  if not is_keyword(language, first) { return none }

  var words: List<Str> = [first.span.text]
  if language.block_keywords.has(first.span.text)
      and code.get(1) is some(second)
      and is_keyword(language, second) {
    words.push(second.span.text)
  }

  is_definition = language.definition_keywords.has(words[words.size - 1])
  if is_definition and code.get(words.size) is some(next) and counts_as_name(language, next) {
    words.push(next.span.text)
  }

  label: Label = words.map(word => copy word.first_chars(max_name_chars))
  Heading { label, width, place: first.span.place_on(line_number) }
}

fn start_of_code(tokens: [Token]) -> List<Token> {
  var code = List<Token>()
  for token in tokens {
    if not token.is_filler() { code.push(token) }
    if code.size == max_heading_words { break }
  }

  code
}

fn is_keyword(language: Language, token: Token) -> Bool {
  counts_as_name(language, token) and language.is_keyword(token.span.text)
}
