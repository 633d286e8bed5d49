// What a block is called, whether a bracket or indentation makes it.
import ./language { Language }
import ./token { Token }

// Each open block keeps a copy of its label, so the names in one are cut short.
pub const max_name_chars = 64

// The names that a block is known by, such as ["fn", "main"] or ["else", "if"]. There may be none.
pub type Label = List<Text>

// She may have described a keyword as an operator too, to choose how it's spoken. Blocks are named
// as if she hadn't, so it's a name, or a number if it begins with a digit.
pub fn counts_as_name(language: Language, token: Token) -> Bool {
  text = token.span.text
  token.kind is :name
    or (token.kind is :operator(_)
      and language.is_keyword(text)
      and text.get(0) is not some('0'..='9'))
}
