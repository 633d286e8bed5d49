// Follows a file from line to line, and works out what there is to say about each.
import ./blocks { Blocks, Ending }
import ./indentation { IndentChange }
import ./language { Language }
import ./pairs { Pairing }
import ./scanner { Scanner }
import ./span { Span }
import ./token { Token, text_of }

pub type Document {
  scanner: Scanner = Scanner(),
  blocks: Blocks = Blocks(),
  indent_width: Size = 0,
}

pub fn Document.new() -> Document { Document {} }

pub fn Document.open_brackets(self) -> Size { @blocks.depth() }

// What is known about a line, whatever the level of detail. `pairings` and `endings` have an entry
// for each token.
pub data Reading {
  tokens: List<Token>,
  pairings: List<Pairing?>,
  endings: List<Ending?>,
  indent: IndentChange?,
  has_unclosed_string: Bool,
}

pub fn Document.read(edit self, language: Language, line: Str) -> Reading {
  from line
  claim text_of(result.tokens) == line.bytes
  claim pairs.are_sound(result.pairings, result.tokens)

  scanned = @scanner.scan(language, line)
  indent = indentation.change(line, scanned.tokens, @indent_width, language.tab_width)
  if indent is some(change) { @indent_width = change.width }
  pairings = pairs.find(scanned.tokens)
  endings = @blocks.follow(language, scanned.tokens, pairings)
  Reading {
    tokens: scanned.tokens,
    pairings,
    endings,
    indent,
    has_unclosed_string: scanned.has_unclosed_string,
  }
}

// Returns what the token ends, if that's worth hearing. It isn't for a parenthesis or a square
// bracket whose partner she has only just heard.
pub fn Reading.notable_ending(self, at: Size) -> Ending? {
  if @pairings[at] is not none and @tokens[at].kind is not :close(:brace) { return none }
  @endings[at]
}

// Returns an empty span at the end of the line.
pub fn Reading.end(self) -> Span { Span { text: "", start: @tokens.last()?.span.end() else 0 } }
