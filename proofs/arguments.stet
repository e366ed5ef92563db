// Why an argument is read and printed as it would be alone.

part of fixity

// Being in a call only rules out some ways to write a term.
proof fn spelled_outside_call<Atom, Symbol: Key>(
  levels: [Level<Symbol>],
  tokens: [Token<Atom, Symbol>],
  term: Term<Atom, Symbol>,
  before: Int,
  after: Int,
) {
  decreases tokens.size

  claim if spells_between(levels, tokens, term, before, after, true) {
    spells_between(levels, tokens, term, before, after, false)
  }

  if tokens.is_empty() { return }
  if term is :prefix(symbol, operand) and rank_of(levels, symbol, :prefix) is some(rank) {
    spelled_outside_call(levels, tokens[1..], operand, rank, after)
  }

  if term is :postfix(symbol, operand) and rank_of(levels, symbol, :postfix) is some(rank) {
    spelled_outside_call(levels, tokens[..tokens.size - 1], operand, before, rank)
  }

  if term is :infix(symbol, left, right) and rank_of(levels, symbol, :infix) is some(rank) {
    prove every at in 0..tokens.size {
      if spells_between(levels, tokens[..at], left, before, rank, true)
          and spells_between(levels, tokens[at + 1..], right, rank, after, true) {
        spells_between(levels, tokens[..at], left, before, rank, false)
          and spells_between(levels, tokens[at + 1..], right, rank, after, false)
      }
    } by {
      spelled_outside_call(levels, tokens[..at], left, before, rank)
      spelled_outside_call(levels, tokens[at + 1..], right, rank, after)
    }
  }

  if term is :call(separator, callee, _) and rank_of(levels, separator, :call) is some(rank) {
    prove every at in 0..tokens.size {
      if spells_between(levels, tokens[..at], callee, before, rank, true) {
        spells_between(levels, tokens[..at], callee, before, rank, false)
      }
    } by {
      spelled_outside_call(levels, tokens[..at], callee, before, rank)
    }
  }
}

// Whether a run after these tokens closes its own parentheses, and adds a bare separator exactly if
// it exposes one where nothing is open.
spec fn Table.is_balanced_after<Symbol, Atom>(
  self,
  front: [Token<Atom, Symbol>],
  run: [Token<Atom, Symbol>],
  is_exposed: Bool,
) -> Bool {
  left_open(front + run).size == left_open(front).size
    and @has_bare_separator(front + run)
      == (@has_bare_separator(front) or (is_exposed and left_open(front).is_empty()))
}

// What the printer works out from a term is what its tokens show.
proof fn Table.exposed_is_bare<Symbol, Atom>(
  self,
  front: [Token<Atom, Symbol>],
  term: Term<Atom, Symbol>,
) {
  require @knows(term), @wants_operand(front)
  decreases (term.size(), 0)

  claim @is_balanced_after(front, @printed(term), @exposes_separator(term))
  claim not @wants_operand(front + @printed(term))

  if term is :prefix(symbol, operand) {
    is_grouped = @left_edge(operand) <= @prefix_power(symbol)
    @operand_is_balanced(front + [:symbol(symbol)], operand, is_grouped)
    prove identical(
      front + @printed(term),
      front + [:symbol(symbol)] + grouped_if(is_grouped, @printed(operand)),
    )
  }

  if term is :postfix(symbol, operand) {
    is_grouped = @right_edge(operand) <= @left_power(symbol)
    @operand_is_balanced(front, operand, is_grouped)
    prove identical(
      front + @printed(term),
      front + grouped_if(is_grouped, @printed(operand)) + [:symbol(symbol)],
    )
  }

  if term is :infix(symbol, left, right) {
    is_left_grouped = @right_edge(left) <= @left_power(symbol)
    is_right_grouped = @left_edge(right) <= @right_power(symbol)
    middle = front + grouped_if(is_left_grouped, @printed(left)) + [:symbol(symbol)]
    @operand_is_balanced(front, left, is_left_grouped)
    @operand_is_balanced(middle, right, is_right_grouped)
    prove identical(front + @printed(term), middle + grouped_if(is_right_grouped, @printed(right)))
  }

  if term is :call(separator, callee, arguments) {
    is_grouped = @right_edge(callee) <= @call_power()
    middle = front + grouped_if(is_grouped, @printed(callee)) + [:open]
    @operand_is_balanced(front, callee, is_grouped)
    @arguments_are_balanced(middle, separator, arguments)
  }
}

// A printed operand closes its own parentheses, and a pair around it hides any separator.
proof fn Table.operand_is_balanced<Symbol, Atom>(
  self,
  front: [Token<Atom, Symbol>],
  term: Term<Atom, Symbol>,
  is_grouped: Bool,
) {
  spec run = grouped_if(is_grouped, @printed(term))

  require @knows(term), @wants_operand(front)
  decreases (term.size(), 1)

  claim @is_balanced_after(front, run, not is_grouped and @exposes_separator(term))
  claim not @wants_operand(front + run)

  if is_grouped { @exposed_is_bare(front + [:open], term) } else { @exposed_is_bare(front, term) }
}

// Printed arguments close their own parentheses, and their call's pair hides their separators.
proof fn Table.arguments_are_balanced<Symbol, Atom>(
  self,
  front: [Token<Atom, Symbol>],
  separator: Symbol,
  arguments: Arguments<Atom, Symbol>,
) {
  spec run = @printed_each(separator, arguments)

  require @has(separator, :call), @knows_each(arguments)
  require @wants_operand(front), left_open(front).size > 0
  decreases (arguments.size(), 0)

  claim @is_balanced_after(front, run, false)

  :more(earlier, last) = arguments else return
  middle = if earlier is :empty {
    front
  } else {
    front + @printed_each(separator, earlier) + [:symbol(separator)]
  }

  @arguments_are_balanced(front, separator, earlier)
  if last is not :blank(_) { @operand_is_balanced(middle, last, @exposes_separator(last)) }
}
