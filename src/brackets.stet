// Keeps track of the brackets that are open, to say what each closing one ends.
import ./label { Label }
import ./language { Language }
import ./lead_in { LeadIn }
import ./pairs { Pairing }
import ./span { Place }
import ./token { Shape, Token }

// What a closing bracket does. `missing` lists the brackets inside its pair that were never
// closed, innermost first.
pub type Ending = stray | closes(label: Label, missing: List<Shape>)

// `outer` is the lead-in that carries on once the bracket is closed.
pub data OpenBracket { shape: Shape, label: Label, place: Place, outer: LeadIn, is_in_brace: Bool }

fn OpenBracket.has_brace(self) -> Bool { @shape is :brace or @is_in_brace }

pub type Brackets { pub readonly open: List<OpenBracket> = [], lead_in: LeadIn = LeadIn() }
  claim every at, bracket in @open {
    bracket.is_in_brace == (at > 0 and @open[at - 1].has_brace())
  }

pub fn Brackets.new() -> Brackets { Brackets {} }

pub fn Brackets.depth(self) -> Size { @open.size }

// Takes in a line, and returns an entry for each token, which is none unless it's a closing
// bracket.
pub fn Brackets.follow(
  edit self,
  language: Language,
  tokens: [Token],
  pairings: [Pairing?],
  line_number: Size,
) -> List<Ending?> {
  require pairings.size == tokens.size

  first = tokens.first_where(token => not is_passed_over(token))
  if first is some(token) and not @lead_in.continues_with(language, token) { @lead_in = LeadIn() }

  var endings: List<Ending?> = List.filled(tokens.size, none)
  for at, token in tokens {
    if is_passed_over(token) { continue }
    @lead_in.add(language, token)
    if token.kind is :open(shape) { @enter(language, shape, token.span.place_on(line_number)) }
    if token.kind is :close(shape) { endings[at] = @leave(shape, pairings[at] is not none) }
  }

  endings
}

// An operator with brackets counts as just those, so that blocks get the names that they would
// alone.
fn is_passed_over(token: Token) -> Bool { token.is_filler() or token.holds_brackets() }

fn Brackets.enter(edit self, language: Language, shape: Shape, place: Place) {
  label = @lead_in.label_for(language, shape)
  is_in_brace = @open.last() is some(last) and last.has_brace()
  outer = replace(edit @lead_in, LeadIn())
  @open.push(OpenBracket { shape, label, place, outer, is_in_brace })
}

// A brace also ends any other brackets that were left open inside it, so that one slip doesn't
// misname every block in the rest of the file.
fn Brackets.leave(edit self, shape: Shape, is_on_one_line: Bool) -> Ending {
  innermost = @open.last() else return :stray
  if innermost.shape != shape and not (shape is :brace and innermost.is_in_brace) { return :stray }

  var missing = List<Shape>()
  loop {
    invariant @open.last() is some(last)
      and (last.shape == shape or (shape is :brace and last.is_in_brace))

    bracket = @open.pop() else never
    if bracket.shape == shape {
      @lead_in = bracket.outer
      if shape is :brace { @lead_in.close_brace(is_on_one_line) }
      return :closes(bracket.label, missing)
    }

    missing.push(bracket.shape)
  }
}
