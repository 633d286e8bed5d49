// Follows a file from line to line, and works out what there is to say about each.
import ./brackets { Brackets, Ending }
import ./empty_pairs
import ./indentation { Indent }
import ./label { Label }
import ./language { Language }
import ./outline { Heading, Outline }
import ./pairs { Pairing }
import ./scanner { Scanner }
import ./span { Place, Span }
import ./token { Shape, Token, are_in_order, brackets_are_visible, hide_no_bracket, text_of }

// There are two kinds of block. `brackets` has those that a bracket opens, and `outline` those that
// indentation makes.
pub type Document {
  scanner: Scanner = Scanner(),
  brackets: Brackets = Brackets(),
  outline: Outline = Outline(),
  indent_width: Int = 0,
}

pub fn Document.new() -> Document { Document {} }

// Returns how many blocks are open, with or without brackets.
pub fn Document.depth(self) -> Size { @brackets.depth() + @outline.open.size }

// An indented block has no shape.
pub data OpenBlock { shape: Shape?, label: Label, place: Place }

// The blocks that are open, outermost first.
pub spec fn Document.open_blocks(self) -> [OpenBlock] {
  @outline.open.map(open => OpenBlock { shape: none, label: open.label, place: open.place })
    + @brackets.open.map(open => OpenBlock {
      shape: open.shape,
      label: open.label,
      place: open.place,
    })
}

// Returns one of the open blocks, counting outward from the innermost, which is 0.
pub fn Document.open_block(self, at: Size) -> OpenBlock {
  require at < @depth()
  claim result == @open_blocks()[@open_blocks().size - 1 - at]

  // No statement begins inside a bracket, so every bracket is inside all the indented blocks.
  if at < @brackets.depth() {
    bracket = @brackets.open[@brackets.depth() - 1 - at]
    return OpenBlock { shape: bracket.shape, label: bracket.label, place: bracket.place }
  }

  heading = @outline.open[@depth() - 1 - at]
  OpenBlock { shape: none, label: heading.label, place: heading.place }
}

// What is known about a line, whatever the level of detail. `ended` has the indented blocks that it
// ends, innermost first. If its indentation was owed, `inside` is the innermost that's left open.
pub type Reading {
  pub readonly line: Span,
  pub readonly tokens: List<Token>,
  pub readonly pairings: List<Pairing?>,
  pub readonly empty_pairs: List<Span?>,
  pub readonly endings: List<Ending?>,
  pub readonly indent: Indent?,
  pub readonly ended: List<Heading>,
  pub readonly inside: Heading?,
  pub readonly has_unclosed_string: Bool,
}
  claim @line.start == 0 and text_of(@tokens) == @line.text.bytes
  claim @pairings.size == @tokens.size and @endings.size == @tokens.size
  claim hide_no_bracket(@tokens) and pairs.are_sound(@pairings, @tokens)
  claim every token in @tokens { token.span.is_in(@line) and not token.span.text.is_empty() }
  claim are_in_order(@tokens) and brackets_are_visible(@tokens, @line.text)
  claim empty_pairs.are_sound(@empty_pairs, @line, @tokens, @pairings)
  claim empty_pairs.miss_none(@empty_pairs, @line, @tokens, @pairings)
  claim if @indent is some(own) { own.span.is_in(@line) } else { @ended.is_empty() }

// Returns the line's indentation, if that's to be announced.
pub fn Reading.changed_indent(self) -> Indent? {
  indent = try @indent
  if indent.change is none { none } else { indent }
}

// With `owes_indent`, the line's indentation counts as a change whatever its width.
pub fn Document.read(
  edit self,
  language: Language,
  text: Str,
  number: Size = 0,
  owes_indent: Bool = false,
) -> Reading {
  from text
  claim result.line.text == text
  claim every token in result.tokens { token.kind.suits(token.span.text, language) }
  claim scanner.keeps_to_markers(old @scanner, result.tokens, @scanner)

  // A new width is always reported, and one that's owed is reported by any line that has one.
  claim @indent_width == (result.changed_indent()?.width else old @indent_width)
  claim if owes_indent and indentation.is_present(result.tokens) {
    result.changed_indent()?.change is some(:unknown)
  }

  // Only a statement opens or ends an indented block, and only in a language that has them.
  claim if language.indented_blocks
      and indentation.is_present(result.tokens)
      and (old @brackets).open.is_empty()
      and any token in result.tokens { not token.is_filler() } {
    outline.nests_by_width(old @outline, @indent_width, result.ended, @outline)
  } else {
    @outline == old @outline and result.ended.is_empty()
  }

  line = Span(text)
  scanned = @scanner.scan(language, text)
  known_width: Int? = if owes_indent { none } else { @indent_width }
  indent = indentation.measure(line, scanned.tokens, language.tab_width, known_width)
  if indent is some(own) { @indent_width = own.width }

  var ended = List<Heading>()
  if language.indented_blocks and indent is some(own) and @is_statement(scanned.tokens) {
    ended = @outline.follow(language, scanned.tokens, own.width, number)
  }

  pairings = pairs.find(scanned.tokens)
  endings = @brackets.follow(language, scanned.tokens, pairings, number)
  Reading {
    line,
    tokens: scanned.tokens,
    pairings,
    empty_pairs: empty_pairs.find(line, scanned.tokens, pairings),
    endings,
    indent,
    ended,
    inside: if owes_indent and indent is not none { @outline.open.last() } else { none },
    has_unclosed_string: scanned.has_unclosed_string,
  }
}

// Given that the next line has an indentation of its own, returns true if it's a statement.
fn Document.is_statement(self, tokens: [Token]) -> Bool {
  @brackets.depth() == 0 and tokens.any(token => not token.is_filler())
}

// Does what `read` does, to a copy, since a claim can't call a method that edits.
pub fn Document.after_reading(
  self,
  language: Language,
  text: Str,
  number: Size,
  owes_indent: Bool,
) -> (Document, Reading) {
  from text

  var document = copy self
  reading = document.read(language, text, number, owes_indent)
  (document, reading)
}
