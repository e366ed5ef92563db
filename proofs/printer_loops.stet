// Why `choose_groups` and `lay_out` give the tokens that printing.stet defines.

part of fixity

// An operand's tokens, and whether they get a pair as an argument.
spec data Run<Atom, Symbol> { tokens: [Token<Atom, Symbol>], as_argument: Bool }

// The tokens between a call's parentheses.
spec fn separated<Atom, Symbol>(
  separator: Symbol,
  runs: [Run<Atom, Symbol>],
) -> [Token<Atom, Symbol>] {
  run = runs.last() else return []
  tokens = grouped_if(run.as_argument, run.tokens)
  if runs.size == 1 {
    tokens
  } else {
    separated(separator, runs[..runs.size - 1]) + [:symbol(separator)] + tokens
  }
}

// The tokens of each operand that the steps leave side by side, or none if an operator lacks one.
spec fn runs_of<Atom, Symbol>(
  steps: [Step<Atom, Symbol>],
  chosen: [Groups],
) -> [Run<Atom, Symbol>]? {
  step = steps.last() else return []
  groups = try chosen.last()
  try with_step(try runs_of(steps[..steps.size - 1], chosen[..chosen.size - 1]), step, groups)
}

spec fn Step.operand_count(self) -> Int {
  match self {
    :atom(_) | :blank(_) => 0
    :prefix(_) | :postfix(_) => 1
    :infix(_) => 2
    :call(_, count) => count + 1
  }
}

spec fn with_step<Atom, Symbol>(
  runs: [Run<Atom, Symbol>],
  step: Step<Atom, Symbol>,
  groups: Groups,
) -> [Run<Atom, Symbol>]? {
  first = runs.size - step.operand_count()
  if first < 0 { return none }
  tokens: [Token<Atom, Symbol>] = match step {
    :atom(atom) => [:atom(atom)]
    :prefix(symbol) => [:symbol(symbol)] + grouped_if(groups.right, runs[first].tokens)
    :postfix(symbol) => grouped_if(groups.left, runs[first].tokens) + [:symbol(symbol)]
    :infix(symbol) => grouped_if(groups.left, runs[first].tokens)
      + [:symbol(symbol)]
      + grouped_if(groups.right, runs[first + 1].tokens)
    :call(separator, _) => grouped_if(groups.left, runs[first].tokens)
      + [:open]
      + separated(separator, runs[first + 1..])
      + [:close]
    :blank(_) => []
  }

  runs[..first] + [Run { tokens, as_argument: groups.as_argument }]
}

spec fn only_run<Atom, Symbol>(
  steps: [Step<Atom, Symbol>],
  chosen: [Groups],
) -> [Token<Atom, Symbol>]? {
  runs = try runs_of(steps, chosen)
  if runs.size == 1 { runs[0].tokens } else { none }
}

spec fn Table.run_of<Symbol, Atom>(self, term: Term<Atom, Symbol>) -> Run<Atom, Symbol> {
  Run { tokens: @printed(term), as_argument: @exposes_separator(term) }
}

proof fn Table.listed_are_printed<Symbol, Atom>(
  self,
  separator: Symbol,
  terms: [Term<Atom, Symbol>],
  runs: [Run<Atom, Symbol>],
) {
  require runs.size == terms.size, every i, term in terms { identical(runs[i], @run_of(term)) }

  claim identical(separated(separator, runs), @printed_each(separator, listed(terms)))

  if terms.size > 0 {
    @listed_are_printed(separator, terms[..terms.size - 1], runs[..runs.size - 1])
  }
}

// Whether each term prints as its run, and has the outline that was worked out for it.
spec fn Table.prints_each<Symbol, Atom>(
  self,
  terms: [Term<Atom, Symbol>],
  runs: [Run<Atom, Symbol>],
  outlines: [Outline<Symbol>],
) -> Bool {
  runs.size == terms.size and outlines.size == terms.size and every i, term in terms {
    @knows_argument(term) and identical(runs[i], @run_of(term)) and @has_outline(term, outlines[i])
  }
}

spec fn Table.has_outline<Symbol, Atom>(
  self,
  term: Term<Atom, Symbol>,
  outline: Outline<Symbol>,
) -> Bool {
  match outline {
    :blank(separator) => term is :blank(symbol) and identical(symbol, separator)
    :expression(edges) => term is not :blank(_)
      and edges.has_separator == @exposes_separator(term)
      and edges.left == @left_edge(term)
      and edges.right == @right_edge(term)
  }
}

// The slots' tokens, with one run in each operand's slot, or none if their numbers differ.
spec fn filled<Atom, Symbol>(
  slots: [Slot<Atom, Symbol>],
  runs: [Run<Atom, Symbol>],
) -> [Token<Atom, Symbol>]? {
  slot = slots.last() else return if runs.is_empty() { [] } else { none }
  before = slots[..slots.size - 1]
  match slot {
    :token(token) => (try filled(before, runs)) + [token]
    :operand | :argument => {
      run = try runs.last()
      (try filled(before, runs[..runs.size - 1]))
        + grouped_if(slot is :argument and run.as_argument, run.tokens)
    }
  }
}

// Whether the slots, and then what has been written backward, make up the whole output.
spec fn will_write<Atom, Symbol>(
  whole: [Token<Atom, Symbol>]?,
  slots: [Slot<Atom, Symbol>],
  pending: [Run<Atom, Symbol>]?,
  backward: [Token<Atom, Symbol>],
) -> Bool {
  output = whole else return true
  pending is some(runs)
    and filled(slots, runs) is some(front)
    and identical(front + backward.reversed(), output)
}

spec fn operand_slots<Atom, Symbol>(is_grouped: Bool) -> [Slot<Atom, Symbol>] {
  if is_grouped { [:token(:open), :operand, :token(:close)] } else { [:operand] }
}

spec fn argument_slots<Atom, Symbol>(separator: Symbol, count: Int) -> [Slot<Atom, Symbol>] {
  if count <= 0 { return [] }
  if count == 1 { return [:argument] }
  argument_slots(separator, count - 1) + [:token(:symbol(separator)), :argument]
}

spec fn step_slots<Atom, Symbol>(step: Step<Atom, Symbol>, groups: Groups) -> [Slot<Atom, Symbol>] {
  match step {
    :atom(atom) => [:token(:atom(atom))]
    :prefix(symbol) => [:token(:symbol(symbol))] + operand_slots(groups.right)
    :infix(symbol) =>
      operand_slots(groups.left) + [:token(:symbol(symbol))] + operand_slots(groups.right)
    :postfix(symbol) => operand_slots(groups.left) + [:token(:symbol(symbol))]
    :call(separator, count) => operand_slots(groups.left)
      + [:token(:open)]
      + argument_slots(separator, count)
      + [:token(:close)]
    :blank(_) => []
  }
}

proof fn filling_an_operand<Atom, Symbol>(
  slots: [Slot<Atom, Symbol>],
  runs: [Run<Atom, Symbol>],
  is_grouped: Bool,
) {
  require runs.size > 0

  claim if filled(slots, runs[..runs.size - 1]) is some(front) {
    identical(
      filled(slots + operand_slots(is_grouped), runs),
      some(front + grouped_if(is_grouped, runs[runs.size - 1].tokens)),
    )
  }
}

proof fn filling_arguments<Atom, Symbol>(
  slots: [Slot<Atom, Symbol>],
  runs: [Run<Atom, Symbol>],
  separator: Symbol,
  count: Int,
) {
  require 0 <= count <= runs.size
  decreases count

  claim if filled(slots, runs[..runs.size - count]) is some(front) {
    identical(
      filled(slots + argument_slots(separator, count), runs),
      some(front + separated(separator, runs[runs.size - count..])),
    )
  }

  if count > 0 {
    filling_arguments(slots, runs[..runs.size - 1], separator, count - 1)
  }
}

// The last operand's slot can be replaced with the slots of its top step.
proof fn filling_a_step<Atom, Symbol>(
  slots: [Slot<Atom, Symbol>],
  runs: [Run<Atom, Symbol>],
  step: Step<Atom, Symbol>,
  groups: Groups,
) {
  claim if with_step(runs, step, groups) is some(joined)
      and filled(slots + [:operand], joined) is some(front) {
    identical(filled(slots + step_slots(step, groups), runs), some(front))
  }

  if step is :prefix(symbol) and runs.size > 0 {
    filling_an_operand(slots + [:token(:symbol(symbol))], runs, groups.right)
  }

  if step is :postfix(_) and runs.size > 0 { filling_an_operand(slots, runs, groups.left) }
  if step is :infix(symbol) and runs.size > 1 {
    filling_an_operand(slots, runs[..runs.size - 1], groups.left)
    filling_an_operand(
      slots + operand_slots(groups.left) + [:token(:symbol(symbol))],
      runs,
      groups.right,
    )
  }

  if step is :call(separator, count) and runs.size > count {
    filling_an_operand(slots, runs[..runs.size - count], groups.left)
    filling_arguments(slots + operand_slots(groups.left) + [:token(:open)], runs, separator, count)
  }
}
