// Why the reader's powers group operators as their levels say.

part of fixity

// How strongly an operator of this rank holds the operand after it.
spec fn hold_of<Symbol>(levels: [Level<Symbol>], rank: Int) -> Int {
  if rank < 0 {
    loosest
  } else {
    2 * rank + if levels.get(rank) is some(:left(_)) { 2 } else { 1 }
  }
}

// How strongly an operator of this rank pulls the operand before it.
spec fn pull_of<Symbol>(levels: [Level<Symbol>], rank: Int) -> Int {
  if rank < 0 {
    loosest
  } else {
    2 * rank + if levels.get(rank) is some(:right(_)) { 2 } else { 1 }
  }
}

proof fn Table.powers_follow_ranks(self, levels: [Level<Symbol>], symbol: Symbol) {
  require @has_exactly(levels)

  claim if rank_of(levels, symbol, :prefix) is some(rank) {
    levels[rank] is :prefix(_) and @prefix_power(symbol) == hold_of(levels, rank)
  } else {
    not @has(symbol, :prefix)
  }

  claim if rank_of(levels, symbol, :infix) is some(rank) {
    @left_power(symbol) == pull_of(levels, rank) and @right_power(symbol) == hold_of(levels, rank)
  } else {
    not @has(symbol, :infix)
  }

  claim if rank_of(levels, symbol, :postfix) is some(rank) {
    levels[rank] is :postfix(_)
      and @has(symbol, :postfix)
      and @left_power(symbol) == pull_of(levels, rank)
  } else {
    not @has(symbol, :postfix)
  }

  claim if rank_of(levels, symbol, :call) is some(rank) {
    levels[rank].is_of_calls() and @has(symbol, :call) and @call_power() == pull_of(levels, rank)
  } else {
    not @has(symbol, :call)
  }

  claim (rank_of(levels, symbol, :blank) is not none) == @has(symbol, :blank)
}

// Tokens that spell a term between their neighbors are read as that one operand.
proof fn Table.spelled_is_read<Symbol, Atom>(
  self,
  levels: [Level<Symbol>],
  context: Context<Atom, Symbol>,
  run: [Token<Atom, Symbol>],
  term: Term<Atom, Symbol>,
  rest: [Token<Atom, Symbol>],
  before: Int,
  after: Int,
) {
  spec is_read = identical(@read_operand(context, run + rest), @read_onward(context, term, rest))

  require @has_exactly(levels), spells_between(levels, run, term, before, after, context.in_call())
  require @hold(context) == hold_of(levels, before),
    @pull(rest, context.in_call()) == pull_of(levels, after)
  require before >= no_rank, after >= no_rank
  decreases (run.size, 0)

  claim is_read

  last = run.size - 1
  if last > 0
      and run[0] is :open
      and run[last] is :close
      and spells_between(levels, run[1..last], term, no_rank, no_rank, false) {
    @spelled_is_read(levels, :group(context), run[1..last], term, [:close] + rest, no_rank, no_rank)
    return
  }

  if term is :prefix(symbol, operand) and rank_of(levels, symbol, :prefix) is some(rank) {
    @spelled_is_read(levels, :prefix(context, symbol), run[1..], operand, rest, rank, after)
  }

  if term is :postfix(symbol, operand) and rank_of(levels, symbol, :postfix) is some(rank) {
    @powers_follow_ranks(levels, symbol)
    @spelled_is_read(levels, context, run[..last], operand, [:symbol(symbol)] + rest, before, rank)
  }

  if term is :infix(symbol, left, right) and rank_of(levels, symbol, :infix) is some(rank) {
    @powers_follow_ranks(levels, symbol)
    prove every at in 0..run.size {
      if identical(run[at], :symbol(symbol))
          and spells_between(levels, run[..at], left, before, rank, context.in_call())
          and spells_between(levels, run[at + 1..], right, rank, after, context.in_call()) {
        is_read
      }
    } by {
      after_left = [:symbol(symbol)] + (run[at + 1..] + rest)
      @spelled_is_read(levels, context, run[..at], left, after_left, before, rank)
      @spelled_is_read(
        levels,
        :infix(context, left, symbol),
        run[at + 1..],
        right,
        rest,
        rank,
        after,
      )
      prove identical(run + rest, run[..at] + after_left)
    }
  }

  if term is :call(separator, callee, arguments)
      and rank_of(levels, separator, :call) is some(rank) {
    @powers_follow_ranks(levels, separator)
    prove every at in 0..last {
      if run[at] is :open
          and spells_between(levels, run[..at], callee, before, rank, context.in_call())
          and spells_arguments(levels, run[at + 1..last], separator, arguments) {
        is_read
      }
    } by {
      inside = run[at + 1..last]
      after_callee = [:open] + (inside + ([:close] + rest))
      @spelled_is_read(levels, context, run[..at], callee, after_callee, before, rank)
      @spelled_are_read(levels, context, separator, callee, inside, arguments, [:close] + rest)
      prove identical(run + rest, run[..at] + after_callee)
    }
  }
}

// Tokens that spell some arguments are read as those, up to a separator or a closing parenthesis.
proof fn Table.spelled_are_read<Symbol, Atom>(
  self,
  levels: [Level<Symbol>],
  outer: Context<Atom, Symbol>,
  separator: Symbol,
  callee: Term<Atom, Symbol>,
  run: [Token<Atom, Symbol>],
  arguments: Arguments<Atom, Symbol>,
  rest: [Token<Atom, Symbol>],
) {
  spec is_read = if arguments is :more(earlier, last) {
    identical(
      @read_operand(:call(outer, separator, callee, :empty), run + rest),
      @read_onward(:call(outer, separator, callee, earlier), last, rest),
    )
  } else {
    run.is_empty()
  }

  require @has_exactly(levels), spells_arguments(levels, run, separator, arguments)
  require @has(separator, :call), can_follow(separator, arguments, rest)
  decreases (run.size, 2)

  claim is_read

  :more(earlier, last) = arguments else return
  context = Context<Atom, Symbol>.call(outer, separator, callee, earlier)
  if earlier is :empty {
    @argument_is_read(levels, context, run, last, rest)
    return
  }

  prove every at in 0..run.size {
    if identical(run[at], :symbol(separator))
        and spells_arguments(levels, run[..at], separator, earlier)
        and spells_argument(levels, run[at + 1..], separator, last) {
      is_read
    }
  } by {
    after_earlier = [:symbol(separator)] + (run[at + 1..] + rest)
    @spelled_are_read(levels, outer, separator, callee, run[..at], earlier, after_earlier)
    @argument_is_read(levels, context, run[at + 1..], last, rest)
  }
}

proof fn Table.argument_is_read<Symbol, Atom>(
  self,
  levels: [Level<Symbol>],
  context: Context<Atom, Symbol>,
  run: [Token<Atom, Symbol>],
  term: Term<Atom, Symbol>,
  rest: [Token<Atom, Symbol>],
) {
  require @has_exactly(levels)
  require context is :call(_, separator, _, earlier)
    and @has(separator, :call)
    and spells_argument(levels, run, separator, term)
    and can_follow(separator, :more(earlier, term), rest)
  decreases (run.size, 1)

  claim identical(@read_operand(context, run + rest), @read_onward(context, term, rest))

  if term is :blank(symbol) {
    // A blank has no tokens, so it's read from the separator or the parenthesis after it.
    @nothing_is_a_blank(context, rest)
  } else {
    @spelled_is_read(levels, context, run, term, rest, no_rank, no_rank)
  }
}

spec fn rank_before<Atom, Symbol: Key>(
  levels: [Level<Symbol>],
  context: Context<Atom, Symbol>,
) -> Int {
  match context {
    :outermost | :group(_) | :call(_, _, _, _) => no_rank
    :prefix(_, symbol) => rank_of(levels, symbol, :prefix) else no_rank
    :infix(_, _, symbol) => rank_of(levels, symbol, :infix) else no_rank
  }
}

spec fn Table.rank_after<Symbol, Atom>(
  self,
  levels: [Level<Symbol>],
  rest: [Token<Atom, Symbol>],
  in_call: Bool,
) -> Int {
  if rest.first() is some(:open) and @calls is some(calls) {
    return rank_of(levels, calls.separator, :call) else no_rank
  }

  some(:symbol(symbol)) = rest.first() else return no_rank
  if separates(levels, symbol, in_call) { return no_rank }
  rank_of(levels, symbol, :infix) else rank_of(levels, symbol, :postfix) else no_rank
}

// Whether the tokens before `end` are a way to write the context.
spec fn spells_context<Atom, Symbol: Key>(
  levels: [Level<Symbol>],
  tokens: [Token<Atom, Symbol>],
  end: Int,
  context: Context<Atom, Symbol>,
) -> Bool {
  decreases context.depth()

  if not (0 < end <= tokens.size) { return end == 0 and context is :outermost }
  last = end - 1
  match context {
    :outermost => false
    :group(outer) => tokens[last] is :open and spells_context(levels, tokens, last, outer)
    :prefix(outer, symbol) => rank_of(levels, symbol, :prefix) is not none
      and identical(tokens[last], :symbol(symbol))
      and spells_context(levels, tokens, last, outer)
    :infix(outer, left, symbol) => rank_of(levels, symbol, :infix) is some(rank)
      and not separates(levels, symbol, outer.in_call())
      and wins_left(levels, rank, rank_before(levels, outer))
      and identical(tokens[last], :symbol(symbol))
      and any start in 0..last {
        spells_context(levels, tokens, start, outer)
          and spells_between(
            levels,
            tokens[start..last],
            left,
            rank_before(levels, outer),
            rank,
            outer.in_call(),
          )
      }
    :call(outer, _, _, _) => any start in 0..end {
      spells_context(levels, tokens, start, outer)
        and any open in start..end { spells_open_call(levels, tokens, start, open, end, context) }
    }
  }
}

// Whether the tokens from `start` to `end` are the context's own call, up to where an argument
// starts. Its parenthesis is at `open`.
spec fn spells_open_call<Atom, Symbol: Key>(
  levels: [Level<Symbol>],
  tokens: [Token<Atom, Symbol>],
  start: Int,
  open: Int,
  end: Int,
  context: Context<Atom, Symbol>,
) -> Bool {
  :call(outer, separator, callee, earlier) = context else return false
  before = rank_before(levels, outer)
  0 <= start < open < end <= tokens.size
    and rank_of(levels, separator, :call) is some(rank)
    and rank > before
    and spells_between(levels, tokens[start..open], callee, before, rank, outer.in_call())
    and tokens[open] is :open
    and if earlier is :empty {
      end == open + 1
    } else {
      end > open + 1
        and identical(tokens[end - 1], :symbol(separator))
        and spells_arguments(levels, tokens[open + 1..end - 1], separator, earlier)
    }
}

// The last argument can be added to the earlier ones.
proof fn argument_is_spelled<Atom, Symbol: Key>(
  levels: [Level<Symbol>],
  tokens: [Token<Atom, Symbol>],
  first: Int,
  open: Int,
  start: Int,
  at: Int,
  context: Context<Atom, Symbol>,
  term: Term<Atom, Symbol>,
) {
  require spells_open_call(levels, tokens, first, open, start, context), start <= at <= tokens.size
  require context is :call(_, separator, _, _)
    and spells_argument(levels, tokens[start..at], separator, term)

  claim context is :call(_, separator, _, earlier)
    and spells_arguments(levels, tokens[open + 1..at], separator, :more(earlier, term))
}

proof fn Table.neighbors_follow_ranks<Symbol, Atom>(
  self,
  levels: [Level<Symbol>],
  context: Context<Atom, Symbol>,
  rest: [Token<Atom, Symbol>],
) {
  require @has_exactly(levels)

  claim @hold(context) == hold_of(levels, rank_before(levels, context))
  claim @pull(rest, context.in_call())
    == pull_of(levels, @rank_after(levels, rest, context.in_call()))

  // The context holds its operand with the power of its innermost operator.
  if context is :prefix(_, symbol) | :infix(_, _, symbol) { @powers_follow_ranks(levels, symbol) }
}

// A chained operator ties with the one before it, and only a non-associative level has such powers.
proof fn Table.chained_is_a_tie<Symbol, Atom>(
  self,
  levels: [Level<Symbol>],
  earlier: [Token<Atom, Symbol>],
  token: Token<Atom, Symbol>,
) {
  require @has_exactly(levels)

  claim if @progress(earlier) is some(progress)
      and @advanced(progress, token) is none
      and @problem_with(earlier, token) == :chained {
    token is :symbol(symbol)
      and rank_of(levels, symbol, :infix) is some(rank)
      and levels[rank] is :non_associative(_)
  }

  @progress_is_known(earlier)
  if @progress(earlier) is some(progress) and progress.operand is some(term) {
    @settled_is_known(progress.context, term, @pull([token], progress.context.in_call()))
    (context, _) = @settled(progress.context, term, @pull([token], progress.context.in_call()))
    if token is :symbol(symbol) { @powers_follow_ranks(levels, symbol) }
    if context is :prefix(_, other) | :infix(_, _, other) { @powers_follow_ranks(levels, other) }
  }
}

// If what has been read so far is spelled, so is whatever the whole is read as.
proof fn Table.operand_is_spelled<Symbol, Atom>(
  self,
  levels: [Level<Symbol>],
  tokens: [Token<Atom, Symbol>],
  at: Int,
  context: Context<Atom, Symbol>,
) {
  spec is_spelled = if @read_operand(context, tokens[at..]) is some(whole) {
    spells(levels, tokens, whole)
  } else {
    true
  }

  require @has_exactly(levels), 0 <= at <= tokens.size, spells_context(levels, tokens, at, context)
  decreases (tokens.size - at, context.depth())

  claim is_spelled

  if tokens.get(at) is some(:atom(atom)) {
    @onward_is_spelled(levels, tokens, at, at + 1, context, :atom(atom))
  }

  if tokens.get(at) is some(:symbol(symbol)) and @has(symbol, :prefix) {
    @operand_is_spelled(levels, tokens, at + 1, :prefix(context, symbol))
  }

  if tokens.get(at) is some(:open) { @operand_is_spelled(levels, tokens, at + 1, :group(context)) }
  if tokens.get(at) is some(:close) and context is :call(outer, separator, callee, :empty) {
    prove every first in 0..at {
      every open in first..at {
        if spells_context(levels, tokens, first, outer)
            and spells_open_call(levels, tokens, first, open, at, context) {
          is_spelled
        }
      }
    } by {
      @onward_is_spelled(levels, tokens, first, at + 1, outer, :call(separator, callee, :empty))
    }
  }

  if context is :call(_, separator, _, earlier) {
    if @has(separator, :blank)
        and can_follow(separator, :more(earlier, :blank(separator)), tokens[at..]) {
      // A blank is an argument that ends where it starts.
      @nothing_is_a_blank(context, tokens[at..])
      @after_argument_is_spelled(levels, tokens, at, at, context, :blank(separator))
    }
  }
}

proof fn Table.onward_is_spelled<Symbol, Atom>(
  self,
  levels: [Level<Symbol>],
  tokens: [Token<Atom, Symbol>],
  start: Int,
  at: Int,
  context: Context<Atom, Symbol>,
  term: Term<Atom, Symbol>,
) {
  spec before = rank_before(levels, context)
  spec after = @rank_after(levels, tokens[at..], context.in_call())
  spec pull = @pull(tokens[at..], context.in_call())
  spec is_spelled = if @read_onward(context, term, tokens[at..]) is some(whole) {
    spells(levels, tokens, whole)
  } else {
    true
  }

  require @has_exactly(levels), 0 <= start < at <= tokens.size
  require spells_context(levels, tokens, start, context)
  require spells_between(levels, tokens[start..at], term, before, after, context.in_call())
  decreases (tokens.size - at, context.depth())

  claim is_spelled

  @neighbors_follow_ranks(levels, context, tokens[at..])
  if @hold(context) > pull {
    if context is :prefix(outer, symbol) {
      @onward_is_spelled(levels, tokens, start - 1, at, outer, :prefix(symbol, term))
    }

    if context is :infix(outer, left, symbol) {
      prove every first in 0..start - 1 {
        if spells_context(levels, tokens, first, outer)
            and spells_between(
              levels,
              tokens[first..start - 1],
              left,
              rank_before(levels, outer),
              before,
              outer.in_call(),
            ) {
          is_spelled
        }
      } by {
        @onward_is_spelled(levels, tokens, first, at, outer, :infix(symbol, left, term))
      }
    }
  } else if pull > @hold(context) {
    if tokens.get(at) is some(:symbol(symbol)) {
      if @has(symbol, :postfix) {
        @onward_is_spelled(levels, tokens, start, at + 1, context, :postfix(symbol, term))
      } else {
        @operand_is_spelled(levels, tokens, at + 1, :infix(context, term, symbol))
      }
    }

    if tokens.get(at) is some(:open) and @calls is some(calls) {
      inner = Context<Atom, Symbol>.call(context, calls.separator, term, :empty)
      @operand_is_spelled(levels, tokens, at + 1, inner)
    }
  } else {
    if tokens.get(at) is some(:close) and context is :group(outer) {
      @onward_is_spelled(levels, tokens, start - 1, at + 1, outer, term)
    }

    if context is :call(_, separator, _, earlier) {
      @powers_follow_ranks(levels, separator)
      if can_follow(separator, :more(earlier, term), tokens[at..]) {
        @after_argument_is_spelled(levels, tokens, start, at, context, term)
      }
    }
  }
}

// The same, where the term is a whole argument, which may be a blank.
proof fn Table.after_argument_is_spelled<Symbol, Atom>(
  self,
  levels: [Level<Symbol>],
  tokens: [Token<Atom, Symbol>],
  start: Int,
  at: Int,
  context: Context<Atom, Symbol>,
  term: Term<Atom, Symbol>,
) {
  spec is_spelled = if @read_onward(context, term, tokens[at..]) is some(whole) {
    spells(levels, tokens, whole)
  } else {
    true
  }

  require @has_exactly(levels), 0 <= start <= at < tokens.size
  require spells_context(levels, tokens, start, context)
  require context is :call(_, separator, _, earlier)
    and spells_argument(levels, tokens[start..at], separator, term)
    and can_follow(separator, :more(earlier, term), tokens[at..])
  decreases (tokens.size - at, 0)

  claim is_spelled

  :call(outer, separator, callee, earlier) = context else return
  arguments = Arguments<Atom, Symbol>.more(earlier, term)
  prove every first in 0..start {
    every open in first..start {
      if spells_context(levels, tokens, first, outer)
          and spells_open_call(levels, tokens, first, open, start, context) {
        is_spelled
      }
    }
  } by {
    argument_is_spelled(levels, tokens, first, open, start, at, context, term)
    if tokens[at] is :close {
      @onward_is_spelled(levels, tokens, first, at + 1, outer, :call(separator, callee, arguments))
    } else {
      @operand_is_spelled(levels, tokens, at + 1, :call(outer, separator, callee, arguments))
    }
  }
}
