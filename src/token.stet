// The parts that a line of code is made of.
import ./language { Region, Wording }
import ./span { Span }

pub type Shape = paren | bracket | brace

pub type Kind =
  | space
  | name
  | number
  | operator(Wording)
  | open(Shape)
  | close(Shape)
  | separator  // one of , . : ;
  | symbol     // any other character
  | region_start(Region)
  | region_text(Region)
  | region_end(region: Region, began_earlier: Bool)

pub data Token { kind: Kind, span: Span }

// A symbol that the description leaves out may well be an operator, so it's treated as one.
pub fn Token.is_operator(self) -> Bool { @kind is :operator(_) | :symbol }

pub fn Token.is_bracket(self) -> Bool { @kind is :open(_) | :close(_) }

// True of spaces and comments, which make no difference to what the code means.
pub fn Token.is_filler(self) -> Bool {
  @kind is :space | :region_start(:comment) | :region_text(:comment) | :region_end(:comment, _)
}

pub spec fn text_of(tokens: [Token]) -> [u8] { tokens.flat_map(token => token.span.text.bytes) }
