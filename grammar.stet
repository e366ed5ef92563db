// The words in which the claims say how tokens group, and which error they get. None of this is
// compiled.

part of fixity

// An expression's tree, apart from any user's type.
pub spec type Term<Atom, Symbol> =
  | atom(Atom)
  | prefix(Symbol, Term<Atom, Symbol>)
  | infix(Symbol, Term<Atom, Symbol>, Term<Atom, Symbol>)
  | postfix(Symbol, Term<Atom, Symbol>)
  | call(Symbol, Term<Atom, Symbol>, Arguments<Atom, Symbol>)
  | blank(Symbol)

// A call's arguments, as the earlier ones and then the last.
pub spec type Arguments<Atom, Symbol> = empty | more(Arguments<Atom, Symbol>, Term<Atom, Symbol>)

spec fn Arguments.is_lone_blank(self) -> Bool { self is :more(:empty, :blank(_)) }

// The user's tree for a term.
pub spec fn built<Atom, Symbol, Node, E>(
  term: Term<Atom, Symbol>,
  build: fn(take Shape<Atom, Symbol, Node>) -> Node fails E,
) -> Node fails E {
  match term {
    :atom(atom) => build(:atom(atom))
    :prefix(symbol, operand) => build(:prefix(symbol, built(operand, build)))
    :infix(symbol, left, right) => build(:infix(symbol, built(left, build), built(right, build)))
    :postfix(symbol, operand) => build(:postfix(symbol, built(operand, build)))
    :call(separator, callee, arguments) => {
      node = built(callee, build)

      // A term has no size limit, but no list of tokens can spell more arguments than a list holds.
      build(:call(separator, node, built_each(arguments, build).first_items(Size.max_items())))
    }
    :blank(separator) => build(:blank(separator))
  }
}

pub spec fn built_each<Atom, Symbol, Node, E>(
  arguments: Arguments<Atom, Symbol>,
  build: fn(take Shape<Atom, Symbol, Node>) -> Node fails E,
) -> [Node] fails E {
  match arguments {
    :empty => []
    :more(earlier, last) => built_each(earlier, build) + [built(last, build)]
  }
}

// An operator's rank is the index of its level, so a higher one is tighter. A parenthesis or an end
// of the tokens has this rank.
const no_rank = -1

spec fn rank_of<Symbol: Key>(levels: [Level<Symbol>], symbol: Symbol, fixity: Fixity) -> Int? {
  levels.find_where(level => level.declares(symbol, fixity))
}

// Whether a symbol separates arguments after an operand, and so can't be infix there.
spec fn separates<Symbol: Key>(levels: [Level<Symbol>], symbol: Symbol, in_call: Bool) -> Bool {
  in_call and rank_of(levels, symbol, :call) is not none
}

// Whether an infix operator gets the operand that it shares with the operator before it.
spec fn wins_left<Symbol>(levels: [Level<Symbol>], rank: Int, before: Int) -> Bool {
  rank > before or (rank == before and levels.get(rank) is some(:right(_)))
}

// Whether an infix operator gets the operand that it shares with the operator after it.
spec fn wins_right<Symbol>(levels: [Level<Symbol>], rank: Int, after: Int) -> Bool {
  rank > after or (rank == after and levels.get(rank) is some(:left(_)))
}

// Whether the tokens are a way to write the term, between neighbors of these ranks. An operator has
// to win each of its operands from the neighbor on that side, unless parentheses come between.
// `in_call` says that the innermost parentheses around the tokens are a call's own.
spec fn spells_between<Atom, Symbol: Key>(
  levels: [Level<Symbol>],
  tokens: [Token<Atom, Symbol>],
  term: Term<Atom, Symbol>,
  before: Int,
  after: Int,
  in_call: Bool,
) -> Bool {
  decreases (tokens.size, 0)

  claim if term is :blank(_) { not result }

  last = tokens.size - 1
  if last < 0 { return false }
  if last > 0
      and tokens[0] is :open
      and tokens[last] is :close
      and spells_between(levels, tokens[1..last], term, no_rank, no_rank, false) {
    return true
  }

  match term {
    :atom(atom) => last == 0 and identical(tokens[0], :atom(atom))
    :prefix(symbol, operand) => rank_of(levels, symbol, :prefix) is some(rank)
      and rank > after
      and identical(tokens[0], :symbol(symbol))
      and spells_between(levels, tokens[1..], operand, rank, after, in_call)
    :postfix(symbol, operand) => rank_of(levels, symbol, :postfix) is some(rank)
      and rank > before
      and identical(tokens[last], :symbol(symbol))
      and spells_between(levels, tokens[..last], operand, before, rank, in_call)
    :infix(symbol, left, right) => rank_of(levels, symbol, :infix) is some(rank)
      and not separates(levels, symbol, in_call)
      and wins_left(levels, rank, before)
      and wins_right(levels, rank, after)
      and any at in 0..tokens.size {
        identical(tokens[at], :symbol(symbol))
          and spells_between(levels, tokens[..at], left, before, rank, in_call)
          and spells_between(levels, tokens[at + 1..], right, rank, after, in_call)
      }
    :call(separator, callee, arguments) => rank_of(levels, separator, :call) is some(rank)
      and rank > before
      and not arguments.is_lone_blank()  // Empty parentheses have no arguments.
      and tokens[last] is :close
      and any at in 0..last {
        tokens[at] is :open
          and spells_between(levels, tokens[..at], callee, before, rank, in_call)
          and spells_arguments(levels, tokens[at + 1..last], separator, arguments)
      }
    :blank(_) => false
  }
}

// Whether the tokens are a way to write these arguments. Nothing outside an argument has a say in
// it.
spec fn spells_arguments<Atom, Symbol: Key>(
  levels: [Level<Symbol>],
  tokens: [Token<Atom, Symbol>],
  separator: Symbol,
  arguments: Arguments<Atom, Symbol>,
) -> Bool {
  decreases (tokens.size, 2)

  :more(earlier, last) = arguments else return tokens.is_empty()
  if earlier is :empty { return spells_argument(levels, tokens, separator, last) }
  any at in 0..tokens.size {
    identical(tokens[at], :symbol(separator))
      and spells_arguments(levels, tokens[..at], separator, earlier)
      and spells_argument(levels, tokens[at + 1..], separator, last)
  }
}

// An argument is a whole expression, or a blank with no tokens if the levels allow that.
spec fn spells_argument<Atom, Symbol: Key>(
  levels: [Level<Symbol>],
  tokens: [Token<Atom, Symbol>],
  separator: Symbol,
  term: Term<Atom, Symbol>,
) -> Bool {
  decreases (tokens.size, 1)

  :blank(symbol) = term else return spells_between(levels, tokens, term, no_rank, no_rank, true)
  tokens.is_empty()
    and identical(symbol, separator)
    and rank_of(levels, separator, :blank) is not none
}

// Whether the tokens are a way to write the term as a whole expression.
pub spec fn spells<Atom, Symbol: Key>(
  levels: [Level<Symbol>],
  tokens: [Token<Atom, Symbol>],
  term: Term<Atom, Symbol>,
) -> Bool {
  spells_between(levels, tokens, term, no_rank, no_rank, false)
}

// The indexes of the parentheses that these tokens leave open, from the outermost to the innermost.
pub spec fn left_open<Atom, Symbol>(tokens: [Token<Atom, Symbol>]) -> [Int] {
  claim every at in result { 0 <= at < tokens.size and tokens[at] is :open }

  token = tokens.last() else return []
  earlier = left_open(tokens[..tokens.size - 1])
  match token {
    :open => earlier + [tokens.size - 1]
    :close => earlier[..max(earlier.size - 1, 0)]
    :atom(_) | :symbol(_) => earlier
  }
}

// Whether an operand has to come next, after tokens that are right so far. After a call's opening
// parenthesis, its closing one would also do, and so would whatever ends a blank.
pub spec fn Table.wants_operand<Symbol, Atom>(self, tokens: [Token<Atom, Symbol>]) -> Bool {
  token = tokens.last() else return true
  match token {
    :atom(_) | :close => false
    :open => true
    :symbol(symbol) =>
      @wants_operand(tokens[..tokens.size - 1]) or @has(symbol, :infix) or @has(symbol, :call)
  }
}

// Whether the tokens have the separator as an infix operator, outside all of their parentheses.
pub spec fn Table.has_bare_separator<Symbol, Atom>(self, tokens: [Token<Atom, Symbol>]) -> Bool {
  token = tokens.last() else return false
  earlier = tokens[..tokens.size - 1]
  @has_bare_separator(earlier)
    or (token is :symbol(symbol)
      and @has(symbol, :call)
      and not @wants_operand(earlier)
      and left_open(earlier).is_empty())
}

// Whether some expression begins with these tokens. This follows the reader's own steps, so the law
// `errors_are_where_reading_is_stuck` checks it against what `read` accepts.
pub spec fn Table.can_begin<Symbol, Atom>(self, tokens: [Token<Atom, Symbol>]) -> Bool {
  @progress(tokens) is not none
}

spec fn closes<Atom, Symbol>(count: Int) -> [Token<Atom, Symbol>] {
  if count <= 0 { [] } else { [:close] + closes(count - 1) }
}

// The tokens, then an atom if an operand is missing, and then each parenthesis that's missing.
pub spec fn Table.completed<Symbol, Atom>(
  self,
  tokens: [Token<Atom, Symbol>],
  atom: Atom,
) -> [Token<Atom, Symbol>] {
  operand: [Token<Atom, Symbol>] = if @wants_operand(tokens) { [:atom(atom)] } else { [] }
  tokens + (operand + closes(left_open(tokens).size))
}

// What's wrong with a token, given that it can't come after the earlier ones.
pub spec fn Table.problem_with<Symbol, Atom>(
  self,
  earlier: [Token<Atom, Symbol>],
  token: Token<Atom, Symbol>,
) -> Problem {
  if token is :symbol(symbol)
      and not (@has(symbol, :prefix)
        or @has(symbol, :infix)
        or @has(symbol, :postfix)
        or @has(symbol, :call)) {
    return :unknown_symbol
  }

  if @wants_operand(earlier) { return :expected_operand }
  match token {
    :close => :unopened
    :symbol(symbol) if @has(symbol, :infix) or @has(symbol, :postfix) => :chained
    :symbol(symbol) if @has(symbol, :call) => :stray_separator
    // No table from `Table.new` refuses a call here, as `chained_is_non_associative` proves.
    :open if @calls is not none => :chained
    :symbol(_) | :atom(_) | :open => :expected_operator
  }
}

// Whether an error is the one for these tokens. It points to the first token that can't continue an
// expression. If there's none, it points to the end if an operand is missing there, and otherwise
// to the innermost parenthesis that's left open.
pub spec fn Table.is_error_for<Symbol, Atom>(
  self,
  tokens: [Token<Atom, Symbol>],
  error: ReadError,
) -> Bool {
  ReadError { at, problem } = error
  if not @can_begin(tokens) {
    at < tokens.size
      and @can_begin(tokens[..at])
      and not @can_begin(tokens[..at + 1])
      and problem == @problem_with(tokens[..at], tokens[at])
  } else if @wants_operand(tokens) {
    at == tokens.size and problem == :expected_operand
  } else {
    left_open(tokens).last() == at and problem == :unclosed
  }
}
