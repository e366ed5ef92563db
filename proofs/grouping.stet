// Why the reader's powers group operators as their levels say.

part of fixity

// Whether the table was made from these levels.
spec fn Table.is_for(self, levels: [Level<Symbol>]) -> Bool {
  opaque

  @has_exactly(levels)
}

// How strongly an operator of this rank holds the operand after it.
spec fn hold_of<Symbol>(levels: [Level<Symbol>], rank: Int) -> Int {
  if rank < 0 {
    loosest
  } else {
    2 * rank + if levels.get(rank) is some(:left(_)) { 2 } else { 1 }
  }
}

// How strongly an operator of this rank pulls the operand before it.
spec fn pull_of<Symbol>(levels: [Level<Symbol>], rank: Int) -> Int {
  if rank < 0 {
    loosest
  } else {
    2 * rank + if levels.get(rank) is some(:right(_)) { 2 } else { 1 }
  }
}

proof fn Table.powers_follow_ranks(self, levels: [Level<Symbol>], symbol: Symbol) {
  require @is_for(levels)

  claim if rank_of(levels, symbol, :prefix) is some(rank) {
    levels[rank] is :prefix(_) and @prefix_power(symbol) == hold_of(levels, rank)
  } else {
    not @has(symbol, :prefix)
  }

  claim if rank_of(levels, symbol, :infix) is some(rank) {
    @left_power(symbol) == pull_of(levels, rank) and @right_power(symbol) == hold_of(levels, rank)
  } else {
    not @has(symbol, :infix)
  }

  claim if rank_of(levels, symbol, :postfix) is some(rank) {
    levels[rank] is :postfix(_)
      and @has(symbol, :postfix)
      and @left_power(symbol) == pull_of(levels, rank)
  } else {
    not @has(symbol, :postfix)
  }
}

// Tokens that spell a term between their neighbors are read as that one operand.
proof fn Table.spelled_is_read<Symbol, Atom>(
  self,
  levels: [Level<Symbol>],
  context: Context<Atom, Symbol>,
  run: [Token<Atom, Symbol>],
  term: Term<Atom, Symbol>,
  rest: [Token<Atom, Symbol>],
  before: Int,
  after: Int,
) {
  spec is_read = identical(@read_operand(context, run + rest), @read_onward(context, term, rest))

  require @is_for(levels), spells_between(levels, run, term, before, after)
  require @hold(context) == hold_of(levels, before),
    @pull(rest, context.in_call()) == pull_of(levels, after)
  require before >= no_rank, after >= no_rank
  decreases run.size

  claim is_read

  last = run.size - 1
  if last > 0
      and run[0] is :open
      and run[last] is :close
      and spells_between(levels, run[1..last], term, no_rank, no_rank) {
    @spelled_is_read(levels, :group(context), run[1..last], term, [:close] + rest, no_rank, no_rank)
    return
  }

  if term is :prefix(symbol, operand) and rank_of(levels, symbol, :prefix) is some(rank) {
    @powers_follow_ranks(levels, symbol)
    @spelled_is_read(levels, :prefix(context, symbol), run[1..], operand, rest, rank, after)
  }

  if term is :postfix(symbol, operand) and rank_of(levels, symbol, :postfix) is some(rank) {
    @powers_follow_ranks(levels, symbol)
    @spelled_is_read(levels, context, run[..last], operand, [:symbol(symbol)] + rest, before, rank)
    prove identical(run + rest, run[..last] + ([:symbol(symbol)] + rest))
  }

  if term is :infix(symbol, left, right) and rank_of(levels, symbol, :infix) is some(rank) {
    @powers_follow_ranks(levels, symbol)
    prove every at in 0..run.size {
      if identical(run[at], :symbol(symbol))
          and spells_between(levels, run[..at], left, before, rank)
          and spells_between(levels, run[at + 1..], right, rank, after) {
        is_read
      }
    } by {
      after_left = [:symbol(symbol)] + (run[at + 1..] + rest)
      @spelled_is_read(levels, context, run[..at], left, after_left, before, rank)
      @spelled_is_read(
        levels,
        :infix(context, left, symbol),
        run[at + 1..],
        right,
        rest,
        rank,
        after,
      )
      prove identical(run + rest, run[..at] + after_left)
    }
  }
}

spec fn rank_before<Atom, Symbol: Key>(
  levels: [Level<Symbol>],
  context: Context<Atom, Symbol>,
) -> Int {
  match context {
    :outermost | :group(_) | :call(_, _, _, _) => no_rank
    :prefix(_, symbol) => rank_of(levels, symbol, :prefix) else no_rank
    :infix(_, _, symbol) => rank_of(levels, symbol, :infix) else no_rank
  }
}

spec fn rank_after<Atom, Symbol: Key>(levels: [Level<Symbol>], rest: [Token<Atom, Symbol>]) -> Int {
  some(:symbol(symbol)) = rest.first() else return no_rank
  rank_of(levels, symbol, :infix) else rank_of(levels, symbol, :postfix) else no_rank
}

// Whether the tokens before `end` are a way to write the context.
spec fn spells_context<Atom, Symbol: Key>(
  levels: [Level<Symbol>],
  tokens: [Token<Atom, Symbol>],
  end: Int,
  context: Context<Atom, Symbol>,
) -> Bool {
  decreases context.depth()

  if not (0 < end <= tokens.size) { return end == 0 and context is :outermost }
  last = end - 1
  match context {
    :outermost | :call(_, _, _, _) => false
    :group(outer) => tokens[last] is :open and spells_context(levels, tokens, last, outer)
    :prefix(outer, symbol) => rank_of(levels, symbol, :prefix) is not none
      and identical(tokens[last], :symbol(symbol))
      and spells_context(levels, tokens, last, outer)
    :infix(outer, left, symbol) => rank_of(levels, symbol, :infix) is some(rank)
      and wins_left(levels, rank, rank_before(levels, outer))
      and identical(tokens[last], :symbol(symbol))
      and any start in 0..last {
        spells_context(levels, tokens, start, outer)
          and spells_between(levels, tokens[start..last], left, rank_before(levels, outer), rank)
      }
  }
}

proof fn Table.neighbors_follow_ranks<Symbol, Atom>(
  self,
  levels: [Level<Symbol>],
  context: Context<Atom, Symbol>,
  rest: [Token<Atom, Symbol>],
) {
  require @is_for(levels)

  claim @hold(context) == hold_of(levels, rank_before(levels, context))
  claim @pull(rest, context.in_call()) == pull_of(levels, rank_after(levels, rest))
}

// A chained operator ties with the one before it, and only a non-associative level has such powers.
proof fn Table.chained_is_a_tie<Symbol, Atom>(
  self,
  levels: [Level<Symbol>],
  earlier: [Token<Atom, Symbol>],
  token: Token<Atom, Symbol>,
) {
  require @is_for(levels)

  claim if @progress(earlier) is some(progress)
      and @advanced(progress, token) is none
      and @problem_with(earlier, token) == :chained {
    token is :symbol(symbol)
      and rank_of(levels, symbol, :infix) is some(rank)
      and levels[rank] is :non_associative(_)
  }

  if @progress(earlier) is some(progress)
      and progress.operand is some(term)
      and token is :symbol(symbol) {
    (context, _) = @settled(progress.context, term, @pull([token], progress.context.in_call()))
    @powers_follow_ranks(levels, symbol)
    if context is :prefix(_, other) | :infix(_, _, other) { @powers_follow_ranks(levels, other) }
  }
}

// If what has been read so far is spelled, so is whatever the whole is read as.
proof fn Table.operand_is_spelled<Symbol, Atom>(
  self,
  levels: [Level<Symbol>],
  tokens: [Token<Atom, Symbol>],
  at: Int,
  context: Context<Atom, Symbol>,
) {
  require @is_for(levels), 0 <= at <= tokens.size, spells_context(levels, tokens, at, context)
  decreases (tokens.size - at, context.depth())

  claim if @read_operand(context, tokens[at..]) is some(whole) { spells(levels, tokens, whole) }

  if tokens.get(at) is some(:atom(atom)) {
    @onward_is_spelled(levels, tokens, at, at + 1, context, :atom(atom))
  }

  if tokens.get(at) is some(:symbol(symbol)) and @has(symbol, :prefix) {
    @operand_is_spelled(levels, tokens, at + 1, :prefix(context, symbol))
  }

  if tokens.get(at) is some(:open) { @operand_is_spelled(levels, tokens, at + 1, :group(context)) }
}

proof fn Table.onward_is_spelled<Symbol, Atom>(
  self,
  levels: [Level<Symbol>],
  tokens: [Token<Atom, Symbol>],
  start: Int,
  at: Int,
  context: Context<Atom, Symbol>,
  term: Term<Atom, Symbol>,
) {
  spec before = rank_before(levels, context)
  spec after = rank_after(levels, tokens[at..])
  spec is_spelled = if @read_onward(context, term, tokens[at..]) is some(whole) {
    spells(levels, tokens, whole)
  } else {
    true
  }

  require @is_for(levels), 0 <= start < at <= tokens.size
  require spells_context(levels, tokens, start, context)
  require spells_between(levels, tokens[start..at], term, before, after)
  decreases (tokens.size - at, context.depth())

  claim is_spelled

  @neighbors_follow_ranks(levels, context, tokens[at..])
  if @hold(context) > @pull(tokens[at..], context.in_call()) {
    if context is :prefix(outer, symbol) {
      @onward_is_spelled(levels, tokens, start - 1, at, outer, :prefix(symbol, term))
    }

    if context is :infix(outer, left, symbol) {
      prove every first in 0..start - 1 {
        if spells_context(levels, tokens, first, outer)
            and spells_between(
              levels,
              tokens[first..start - 1],
              left,
              rank_before(levels, outer),
              before,
            ) {
          is_spelled
        }
      } by {
        @onward_is_spelled(levels, tokens, first, at, outer, :infix(symbol, left, term))
      }
    }
  } else {
    if tokens.get(at) is some(:symbol(symbol))
        and @pull(tokens[at..], context.in_call()) > @hold(context) {
      if @has(symbol, :postfix) {
        @onward_is_spelled(levels, tokens, start, at + 1, context, :postfix(symbol, term))
      } else {
        @operand_is_spelled(levels, tokens, at + 1, :infix(context, term, symbol))
      }
    }

    if tokens.get(at) is some(:close) and context is :group(outer) {
      @onward_is_spelled(levels, tokens, start - 1, at + 1, outer, term)
    }
  }
}
