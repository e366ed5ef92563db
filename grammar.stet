// What the claims say of tokens, without the reader's stack or its powers. None of this is
// compiled.

part of fixity

// The indexes of the parentheses that these tokens leave open, from the outermost to the innermost.
pub spec fn left_open<Atom, Symbol>(tokens: [Token<Atom, Symbol>]) -> [Int] {
  claim every at in result { 0 <= at < tokens.size and tokens[at] is :open }

  token = tokens.last() else return []
  earlier = left_open(tokens[..tokens.size - 1])
  match token {
    :open => earlier + [tokens.size - 1]
    :close => earlier[..max(earlier.size - 1, 0)]
    :atom(_) | :symbol(_) => earlier
  }
}

// Whether an operand has to come next, after tokens that are right so far.
pub spec fn Table.wants_operand<Symbol, Atom>(self, tokens: [Token<Atom, Symbol>]) -> Bool {
  token = tokens.last() else return true
  match token {
    :atom(_) | :close => false
    :open => true
    :symbol(symbol) => @wants_operand(tokens[..tokens.size - 1]) or @has(symbol, :infix)
  }
}

// Whether some expression begins with these tokens, as `errors_are_where_reading_is_stuck` shows.
pub spec fn Table.can_begin<Symbol, Atom>(self, tokens: [Token<Atom, Symbol>]) -> Bool {
  @progress(tokens) is not none
}

spec fn closes<Atom, Symbol>(count: Int) -> [Token<Atom, Symbol>] {
  if count <= 0 { [] } else { [:close] + closes(count - 1) }
}

// The tokens, then an atom if an operand is missing, and then each parenthesis that's missing.
pub spec fn Table.completed<Symbol, Atom>(
  self,
  tokens: [Token<Atom, Symbol>],
  atom: Atom,
) -> [Token<Atom, Symbol>] {
  operand: [Token<Atom, Symbol>] = if @wants_operand(tokens) { [:atom(atom)] } else { [] }
  tokens + (operand + closes(left_open(tokens).size))
}

// What's wrong with a token, given that it can't come after the earlier ones.
pub spec fn Table.problem_with<Symbol, Atom>(
  self,
  earlier: [Token<Atom, Symbol>],
  token: Token<Atom, Symbol>,
) -> Problem {
  if token is :symbol(symbol)
      and not (@has(symbol, :prefix) or @has(symbol, :infix) or @has(symbol, :postfix)) {
    return :unknown_symbol
  }

  if @wants_operand(earlier) { return :expected_operand }
  match token {
    :close => :unopened
    :symbol(symbol) if @has(symbol, :infix) or @has(symbol, :postfix) => :chained
    :symbol(_) | :atom(_) | :open => :expected_operator
  }
}

// Whether an error is the one for these tokens. It points to the first token that can't continue an
// expression. If there's none, it points to the end if an operand is missing there, and otherwise
// to the innermost parenthesis that's left open.
pub spec fn Table.is_error_for<Symbol, Atom>(
  self,
  tokens: [Token<Atom, Symbol>],
  error: ReadError,
) -> Bool {
  ReadError { at, problem } = error
  if not @can_begin(tokens) {
    at < tokens.size
      and @can_begin(tokens[..at])
      and not @can_begin(tokens[..at + 1])
      and problem == @problem_with(tokens[..at], tokens[at])
  } else if @wants_operand(tokens) {
    at == tokens.size and problem == :expected_operand
  } else {
    left_open(tokens).last() == at and problem == :unclosed
  }
}
