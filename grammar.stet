// What the claims say of tokens, without the reader's stack or its powers. None of this is
// compiled.

part of fixity

// The indexes of the parentheses that these tokens leave open, from the outermost to the innermost.
pub spec fn left_open<Atom, Symbol>(tokens: [Token<Atom, Symbol>]) -> [Int] {
  claim every at in result { 0 <= at < tokens.size and tokens[at] is :open }

  token = tokens.last() else return []
  earlier = left_open(tokens[..tokens.size - 1])
  match token {
    :open => earlier + [tokens.size - 1]
    :close => earlier[..max(earlier.size - 1, 0)]
    :atom(_) | :symbol(_) => earlier
  }
}
