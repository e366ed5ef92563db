// A recursive definition of printing, which the printer's loops are proved to follow.

part of fixity

spec fn Table.left_edge<Symbol, Atom>(self, term: Term<Atom, Symbol>) -> Int {
  match term {
    :atom(_) | :blank(_) | :prefix(_, _) => tightest
    :infix(symbol, operand, _) | :postfix(symbol, operand) => {
      power = @left_power(symbol)
      if @right_edge(operand) <= power { power } else { min(power, @left_edge(operand)) }
    }
    :call(_, callee, _) => {
      power = @call_power()
      if @right_edge(callee) <= power { power } else { min(power, @left_edge(callee)) }
    }
  }
}

spec fn Table.right_edge<Symbol, Atom>(self, term: Term<Atom, Symbol>) -> Int {
  match term {
    :atom(_) | :blank(_) | :postfix(_, _) | :call(_, _, _) => tightest
    :prefix(symbol, operand) => {
      power = @prefix_power(symbol)
      if @left_edge(operand) <= power { power } else { min(power, @right_edge(operand)) }
    }
    :infix(symbol, _, operand) => {
      power = @right_power(symbol)
      if @left_edge(operand) <= power { power } else { min(power, @right_edge(operand)) }
    }
  }
}

// Whether a term prints with the separator as an infix operator, outside all of its parentheses.
spec fn Table.exposes_separator<Symbol, Atom>(self, term: Term<Atom, Symbol>) -> Bool {
  match term {
    :atom(_) | :blank(_) => false
    :prefix(symbol, operand) =>
      @left_edge(operand) > @prefix_power(symbol) and @exposes_separator(operand)
    :infix(symbol, left, right) => @has(symbol, :call)
      or (@right_edge(left) > @left_power(symbol) and @exposes_separator(left))
      or (@left_edge(right) > @right_power(symbol) and @exposes_separator(right))
    :postfix(symbol, operand) =>
      @right_edge(operand) > @left_power(symbol) and @exposes_separator(operand)
    :call(_, callee, _) => @right_edge(callee) > @call_power() and @exposes_separator(callee)
  }
}

spec fn grouped_if<Atom, Symbol>(
  is_grouped: Bool,
  tokens: [Token<Atom, Symbol>],
) -> [Token<Atom, Symbol>] {
  if is_grouped { [:open] + tokens + [:close] } else { tokens }
}

spec fn Table.printed<Symbol, Atom>(self, term: Term<Atom, Symbol>) -> [Token<Atom, Symbol>] {
  match term {
    :atom(atom) => [:atom(atom)]
    :prefix(symbol, operand) => [:symbol(symbol)]
      + grouped_if(@left_edge(operand) <= @prefix_power(symbol), @printed(operand))
    :infix(symbol, left, right) => grouped_if(
      @right_edge(left) <= @left_power(symbol),
      @printed(left),
    )
      + [:symbol(symbol)]
      + grouped_if(@left_edge(right) <= @right_power(symbol), @printed(right))
    :postfix(symbol, operand) =>
      grouped_if(@right_edge(operand) <= @left_power(symbol), @printed(operand)) + [:symbol(symbol)]
    :call(separator, callee, arguments) => grouped_if(
      @right_edge(callee) <= @call_power(),
      @printed(callee),
    )
      + [:open]
      + @printed_each(separator, arguments)
      + [:close]
    :blank(_) => []
  }
}

spec fn Table.printed_each<Symbol, Atom>(
  self,
  separator: Symbol,
  arguments: Arguments<Atom, Symbol>,
) -> [Token<Atom, Symbol>] {
  :more(earlier, last) = arguments else return []
  tokens = grouped_if(@exposes_separator(last), @printed(last))
  if earlier is :empty {
    tokens
  } else {
    @printed_each(separator, earlier) + [:symbol(separator)] + tokens
  }
}

// Whether a neighbor is as strong as the term's edge, or a call would take its separator.
spec fn Table.needs_pair<Symbol, Atom>(
  self,
  context: Context<Atom, Symbol>,
  term: Term<Atom, Symbol>,
  pull: Int,
) -> Bool {
  @left_edge(term) <= @hold(context)
    or @right_edge(term) <= pull
    or (context.in_call() and @exposes_separator(term))
}

// An operand's tokens, and whether they get a pair as an argument.
spec data Run<Atom, Symbol> { tokens: [Token<Atom, Symbol>], as_argument: Bool }

// The tokens between a call's parentheses.
spec fn separated<Atom, Symbol>(
  separator: Symbol,
  runs: [Run<Atom, Symbol>],
) -> [Token<Atom, Symbol>] {
  run = runs.last() else return []
  tokens = grouped_if(run.as_argument, run.tokens)
  if runs.size == 1 {
    tokens
  } else {
    separated(separator, runs[..runs.size - 1]) + [:symbol(separator)] + tokens
  }
}

// The tokens of each operand that the steps leave side by side, or none if an operator lacks one.
spec fn runs_of<Atom, Symbol>(
  steps: [Step<Atom, Symbol>],
  chosen: [Groups],
) -> [Run<Atom, Symbol>]? {
  step = steps.last() else return []
  groups = try chosen.last()
  try with_step(try runs_of(steps[..steps.size - 1], chosen[..chosen.size - 1]), step, groups)
}

spec fn Step.operand_count(self) -> Int {
  match self {
    :atom(_) | :blank(_) => 0
    :prefix(_) | :postfix(_) => 1
    :infix(_) => 2
    :call(_, count) => count + 1
  }
}

spec fn with_step<Atom, Symbol>(
  runs: [Run<Atom, Symbol>],
  step: Step<Atom, Symbol>,
  groups: Groups,
) -> [Run<Atom, Symbol>]? {
  first = runs.size - step.operand_count()
  if first < 0 { return none }
  tokens: [Token<Atom, Symbol>] = match step {
    :atom(atom) => [:atom(atom)]
    :prefix(symbol) => [:symbol(symbol)] + grouped_if(groups.right, runs[first].tokens)
    :postfix(symbol) => grouped_if(groups.left, runs[first].tokens) + [:symbol(symbol)]
    :infix(symbol) => grouped_if(groups.left, runs[first].tokens)
      + [:symbol(symbol)]
      + grouped_if(groups.right, runs[first + 1].tokens)
    :call(separator, _) => grouped_if(groups.left, runs[first].tokens)
      + [:open]
      + separated(separator, runs[first + 1..])
      + [:close]
    :blank(_) => []
  }

  runs[..first] + [Run { tokens, as_argument: groups.as_argument }]
}

spec fn only_run<Atom, Symbol>(
  steps: [Step<Atom, Symbol>],
  chosen: [Groups],
) -> [Token<Atom, Symbol>]? {
  runs = try runs_of(steps, chosen)
  if runs.size == 1 { runs[0].tokens } else { none }
}

spec fn Table.run_of<Symbol, Atom>(self, term: Term<Atom, Symbol>) -> Run<Atom, Symbol> {
  Run { tokens: @printed(term), as_argument: @exposes_separator(term) }
}

proof fn Table.listed_are_printed<Symbol, Atom>(
  self,
  separator: Symbol,
  terms: [Term<Atom, Symbol>],
  runs: [Run<Atom, Symbol>],
) {
  require runs.size == terms.size, every i, term in terms { identical(runs[i], @run_of(term)) }

  claim identical(separated(separator, runs), @printed_each(separator, listed(terms)))

  if terms.size > 0 {
    @listed_are_printed(separator, terms[..terms.size - 1], runs[..runs.size - 1])
  }
}

proof fn Table.listed_are_known<Symbol, Atom>(self, terms: [Term<Atom, Symbol>]) {
  claim @knows_each(listed(terms)) == every term in terms { @knows_argument(term) }

  if terms.size > 0 { @listed_are_known(terms[..terms.size - 1]) }
}

// Whether each term prints as its run, and has the outline that was worked out for it.
spec fn Table.prints_each<Symbol, Atom>(
  self,
  terms: [Term<Atom, Symbol>],
  runs: [Run<Atom, Symbol>],
  outlines: [Outline<Symbol>],
) -> Bool {
  runs.size == terms.size and outlines.size == terms.size and every i, term in terms {
    @knows_argument(term) and identical(runs[i], @run_of(term)) and @has_outline(term, outlines[i])
  }
}

spec fn Table.has_outline<Symbol, Atom>(
  self,
  term: Term<Atom, Symbol>,
  outline: Outline<Symbol>,
) -> Bool {
  match outline {
    :blank(separator) => term is :blank(symbol) and identical(symbol, separator)
    :expression(edges) => term is not :blank(_)
      and edges.has_separator == @exposes_separator(term)
      and edges.left == @left_edge(term)
      and edges.right == @right_edge(term)
  }
}

// The slots' tokens, with one run in each operand's slot, or none if their numbers differ.
spec fn filled<Atom, Symbol>(
  slots: [Slot<Atom, Symbol>],
  runs: [Run<Atom, Symbol>],
) -> [Token<Atom, Symbol>]? {
  slot = slots.last() else return if runs.is_empty() { [] } else { none }
  before = slots[..slots.size - 1]
  match slot {
    :token(token) => (try filled(before, runs)) + [token]
    :operand | :argument => {
      run = try runs.last()
      (try filled(before, runs[..runs.size - 1]))
        + grouped_if(slot is :argument and run.as_argument, run.tokens)
    }
  }
}

// Whether the slots, and then what has been written backward, make up the whole output.
spec fn will_write<Atom, Symbol>(
  whole: [Token<Atom, Symbol>]?,
  slots: [Slot<Atom, Symbol>],
  pending: [Run<Atom, Symbol>]?,
  backward: [Token<Atom, Symbol>],
) -> Bool {
  output = whole else return true
  pending is some(runs)
    and filled(slots, runs) is some(front)
    and identical(front + backward.reversed(), output)
}

spec fn operand_slots<Atom, Symbol>(is_grouped: Bool) -> [Slot<Atom, Symbol>] {
  if is_grouped { [:token(:open), :operand, :token(:close)] } else { [:operand] }
}

spec fn argument_slots<Atom, Symbol>(separator: Symbol, count: Int) -> [Slot<Atom, Symbol>] {
  if count <= 0 { return [] }
  if count == 1 { return [:argument] }
  argument_slots(separator, count - 1) + [:token(:symbol(separator)), :argument]
}

spec fn step_slots<Atom, Symbol>(step: Step<Atom, Symbol>, groups: Groups) -> [Slot<Atom, Symbol>] {
  match step {
    :atom(atom) => [:token(:atom(atom))]
    :prefix(symbol) => [:token(:symbol(symbol))] + operand_slots(groups.right)
    :infix(symbol) =>
      operand_slots(groups.left) + [:token(:symbol(symbol))] + operand_slots(groups.right)
    :postfix(symbol) => operand_slots(groups.left) + [:token(:symbol(symbol))]
    :call(separator, count) => operand_slots(groups.left)
      + [:token(:open)]
      + argument_slots(separator, count)
      + [:token(:close)]
    :blank(_) => []
  }
}

proof fn filling_an_operand<Atom, Symbol>(
  slots: [Slot<Atom, Symbol>],
  runs: [Run<Atom, Symbol>],
  is_grouped: Bool,
) {
  require runs.size > 0

  claim if filled(slots, runs[..runs.size - 1]) is some(front) {
    identical(
      filled(slots + operand_slots(is_grouped), runs),
      some(front + grouped_if(is_grouped, runs[runs.size - 1].tokens)),
    )
  }
}

proof fn filling_arguments<Atom, Symbol>(
  slots: [Slot<Atom, Symbol>],
  runs: [Run<Atom, Symbol>],
  separator: Symbol,
  count: Int,
) {
  require 0 <= count <= runs.size
  decreases count

  claim if filled(slots, runs[..runs.size - count]) is some(front) {
    identical(
      filled(slots + argument_slots(separator, count), runs),
      some(front + separated(separator, runs[runs.size - count..])),
    )
  }

  if count > 0 {
    filling_arguments(slots, runs[..runs.size - 1], separator, count - 1)
  }
}

// The last operand's slot can be replaced with the slots of its top step.
proof fn filling_a_step<Atom, Symbol>(
  slots: [Slot<Atom, Symbol>],
  runs: [Run<Atom, Symbol>],
  step: Step<Atom, Symbol>,
  groups: Groups,
) {
  claim if with_step(runs, step, groups) is some(joined)
      and filled(slots + [:operand], joined) is some(front) {
    identical(filled(slots + step_slots(step, groups), runs), some(front))
  }

  if step is :prefix(symbol) and runs.size > 0 {
    filling_an_operand(slots + [:token(:symbol(symbol))], runs, groups.right)
  }

  if step is :postfix(_) and runs.size > 0 { filling_an_operand(slots, runs, groups.left) }
  if step is :infix(symbol) and runs.size > 1 {
    filling_an_operand(slots, runs[..runs.size - 1], groups.left)
    filling_an_operand(
      slots + operand_slots(groups.left) + [:token(:symbol(symbol))],
      runs,
      groups.right,
    )
  }

  if step is :call(separator, count) and runs.size > count {
    filling_an_operand(slots, runs[..runs.size - count], groups.left)
    filling_arguments(slots + operand_slots(groups.left) + [:token(:open)], runs, separator, count)
  }
}

proof fn listed_are_described<Atom, Symbol, Node, E>(
  terms: [Term<Atom, Symbol>],
  nodes: [Node],
  take_apart: fn(Node) -> Shape<Atom, Symbol, read Node> fails E,
) {
  require terms.size == nodes.size, every i, term in terms { describes(term, nodes[i], take_apart) }

  claim describes_each(listed(terms), nodes, take_apart)

  if terms.size > 0 {
    listed_are_described(terms[..terms.size - 1], nodes[..nodes.size - 1], take_apart)
  }
}

// The nodes that are left to visit once these last steps are known, or none if the tree has others.
spec fn left_to_visit<Atom, Symbol, Node, E>(
  tree: Node,
  steps: [Step<Atom, Symbol>],
  take_apart: fn(Node) -> Shape<Atom, Symbol, read Node> fails E,
) -> [Node]? {
  step = steps.first() else return [tree]
  nodes = try left_to_visit(tree, steps[1..], take_apart)
  node = try nodes.last()
  others = nodes[..nodes.size - 1]
  shape = take_apart(node) catch _ { return none }
  match shape {
    :atom(atom) if identical(step, :atom(atom)) => others
    :prefix(symbol, operand) if identical(step, :prefix(symbol)) => others + [operand]
    :infix(symbol, left, right) if identical(step, :infix(symbol)) => others + [left, right]
    :postfix(symbol, operand) if identical(step, :postfix(symbol)) => others + [operand]
    :call(separator, callee, arguments) if identical(step, :call(separator, arguments.size)) =>
      others + [callee] + arguments.map(argument => argument)
    :blank(separator) if identical(step, :blank(separator)) => others
    else => none
  }
}

// Whether the node that's visited next, after these last steps, fails with this error.
spec fn fails_next<Atom, Symbol, Node, E>(
  tree: Node,
  steps: [Step<Atom, Symbol>],
  take_apart: fn(Node) -> Shape<Atom, Symbol, read Node> fails E,
  error: E,
) -> Bool {
  left_to_visit(tree, steps, take_apart) is some(nodes)
    and nodes.last() is some(node)
    and take_apart(node) fails problem
    and identical(problem, error)
}

// This is `flatten` with the failure type of `print`, so that their failures can be compared.
spec fn flattening<Atom: Owned, Symbol: Owned, Node, E>(
  tree: Node,
  take_apart: fn(Node) -> Shape<Atom, Symbol, read Node> fails E,
) -> [Step<Atom, Symbol>] fails UnknownOperator<Symbol> | E {
  flatten(tree, take_apart)
}

// Wherever a finished walk is cut, the steps before the cut describe the nodes that were left.
proof fn walk_describes<Atom, Symbol, Node, E>(
  tree: Node,
  steps: [Step<Atom, Symbol>],
  cut: Int,
  take_apart: fn(Node) -> Shape<Atom, Symbol, read Node> fails E,
) {
  require 0 <= cut <= steps.size,
    left_to_visit(tree, steps, take_apart) is some(left) and left.is_empty()
  decreases cut

  claim left_to_visit(tree, steps[cut..], take_apart) is some(nodes)
    and terms_of(steps[..cut]) is some(terms)
    and terms.size == nodes.size
    and every i, term in terms { describes(term, nodes[i], take_apart) }

  if cut > 0 {
    walk_describes(tree, steps, cut - 1, take_apart)
    if steps[cut - 1] is :call(_, count)
        and left_to_visit(tree, steps[cut - 1..], take_apart) is some(nodes)
        and terms_of(steps[..cut - 1]) is some(terms)
        and count <= terms.size {
      listed_are_described(terms[terms.size - count..], nodes[nodes.size - count..], take_apart)
    }
  }
}

// If the table knows the terms that some steps make, it has the operator of each step.
proof fn Table.knows_each_step<Symbol, Atom: Owned>(self, steps: [Step<Atom, Symbol>], at: Int) {
  require 0 <= at < steps.size

  claim if terms_of(steps) is some(terms) and (every term in terms { @knows_argument(term) }) {
    @powers_of(steps[at]) succeeds
  }

  if at < steps.size - 1 { @knows_each_step(steps[..steps.size - 1], at) }
  @listed_are_known(last_arguments(steps))
}

// Whether any of a term's nodes has this operator, or is a blank with this separator.
spec fn Term.uses(self, symbol: Symbol, fixity: Fixity) -> Bool {
  match self {
    :atom(_) => false
    :prefix(top, operand) =>
      (fixity == :prefix and identical(top, symbol)) or operand.uses(symbol, fixity)
    :infix(top, left, right) => (fixity == :infix and identical(top, symbol))
      or left.uses(symbol, fixity)
      or right.uses(symbol, fixity)
    :postfix(top, operand) =>
      (fixity == :postfix and identical(top, symbol)) or operand.uses(symbol, fixity)
    :call(top, callee, arguments) => (fixity == :call and identical(top, symbol))
      or callee.uses(symbol, fixity)
      or arguments.use(symbol, fixity)
    :blank(top) => fixity == :blank and identical(top, symbol)
  }
}

spec fn Arguments.use(self, symbol: Symbol, fixity: Fixity) -> Bool {
  self is :more(earlier, last) and (earlier.use(symbol, fixity) or last.uses(symbol, fixity))
}

proof fn listed_use<Atom, Symbol>(terms: [Term<Atom, Symbol>], symbol: Symbol, fixity: Fixity) {
  claim if (any term in terms { term.uses(symbol, fixity) }) { listed(terms).use(symbol, fixity) }

  if terms.size > 0 { listed_use(terms[..terms.size - 1], symbol, fixity) }
}

spec fn Step.operator(self) -> (Symbol, Fixity)? {
  match self {
    :atom(_) => none
    :prefix(symbol) => (symbol, :prefix)
    :infix(symbol) => (symbol, :infix)
    :postfix(symbol) => (symbol, :postfix)
    :call(symbol, _) => (symbol, :call)
    :blank(symbol) => (symbol, :blank)
  }
}

// Each step's operator is in one of the terms that the steps make.
proof fn uses_each_step<Atom, Symbol>(steps: [Step<Atom, Symbol>], at: Int) {
  require 0 <= at < steps.size

  claim if terms_of(steps) is some(terms) and steps[at].operator() is some((symbol, fixity)) {
    any term in terms { term.uses(symbol, fixity) }
  }

  if at < steps.size - 1 { uses_each_step(steps[..steps.size - 1], at) }
  if steps[at].operator() is some((symbol, fixity)) {
    listed_use(last_arguments(steps), symbol, fixity)
  }
}

// Whether a term has a blank anywhere but among two or more arguments of a call.
spec fn Term.has_stray_blank(self, is_argument: Bool) -> Bool {
  match self {
    :atom(_) => false
    :prefix(_, operand) | :postfix(_, operand) => operand.has_stray_blank(false)
    :infix(_, left, right) => left.has_stray_blank(false) or right.has_stray_blank(false)
    :call(_, callee, arguments) =>
      callee.has_stray_blank(false) or arguments.is_lone_blank() or arguments.have_stray_blank()
    :blank(_) => not is_argument
  }
}

spec fn Arguments.have_stray_blank(self) -> Bool {
  self is :more(earlier, last) and (earlier.have_stray_blank() or last.has_stray_blank(true))
}

// Whether an error that names this symbol and fixity is true of the term.
spec fn Table.objects_to<Symbol, Atom>(
  self,
  term: Term<Atom, Symbol>,
  symbol: Symbol,
  fixity: Fixity,
) -> Bool {
  if @has(symbol, fixity) {
    fixity == :blank and term.has_stray_blank(false)
  } else {
    term.uses(symbol, fixity)
  }
}

proof fn Table.known_has_no_stray_blank<Symbol, Atom>(self, term: Term<Atom, Symbol>) {
  decreases term.size()

  claim if @knows(term) {
    not term.has_stray_blank(false) and not term.has_stray_blank(true)
  }

  if term is :prefix(_, operand) | :postfix(_, operand) { @known_has_no_stray_blank(operand) }
  if term is :infix(_, left, right) {
    @known_has_no_stray_blank(left)
    @known_has_no_stray_blank(right)
  }

  if term is :call(_, callee, arguments) {
    @known_has_no_stray_blank(callee)
    @known_have_no_stray_blank(arguments)
  }
}

proof fn Table.known_have_no_stray_blank<Symbol, Atom>(self, arguments: Arguments<Atom, Symbol>) {
  decreases arguments.size()

  claim if @knows_each(arguments) { not arguments.have_stray_blank() }

  if arguments is :more(earlier, last) {
    @known_have_no_stray_blank(earlier)
    @known_has_no_stray_blank(last)
  }
}

proof fn listed_have_stray_blank<Atom, Symbol>(terms: [Term<Atom, Symbol>]) {
  claim if (any term in terms { term.has_stray_blank(true) }) { listed(terms).have_stray_blank() }

  if terms.size > 0 { listed_have_stray_blank(terms[..terms.size - 1]) }
}

// If the terms that some steps make hold no stray blank, nor do those of the steps at their start.
proof fn start_has_no_stray_blank<Atom, Symbol>(steps: [Step<Atom, Symbol>], count: Int) {
  require 0 <= count <= steps.size

  claim if terms_of(steps) is some(terms)
      and (every term in terms { not term.has_stray_blank(true) }) {
    terms_of(steps[..count]) is some(earlier)
      and every term in earlier { not term.has_stray_blank(true) }
  }

  if count < steps.size { start_has_no_stray_blank(steps[..steps.size - 1], count) }
  listed_have_stray_blank(last_arguments(steps))
}
