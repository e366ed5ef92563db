// The printer. It flattens the user's tree, decides which operands need parentheses, and then lays
// out the tokens.

part of fixity

// A tree used a symbol with a fixity that the table doesn't give it. That's `call` if the tree has
// a call, and the table has no calls with that separator. It's `blank` if the tree has a blank
// that the table doesn't allow, or one that isn't among two or more arguments of a call.
pub data UnknownOperator<Symbol> { symbol: Symbol, fixity: Fixity }

UnknownOperator<Symbol: Shown> is Shown {
  fn text(self) -> Text {
    if @fixity == :call {
      return "the table has no calls with `{@symbol}` between their arguments"
    }

    if @fixity == :blank {
      return "a blank has to be one of several arguments, in a table that allows it beside `{@symbol}`"
    }

    "the table has no {@fixity} operator `{@symbol}`"
  }
}

// Returns the tokens for a tree, with as few parentheses as will read back as that tree.
// `take_apart` is called once for each node, and lends that node's operands. If it fails, so does
// this, with the same failure and no more calls. There's no other limit, and a shared node is
// printed again for each use, so have it count its calls if a tree may share nodes or have a cycle.
pub fn Table.print<Symbol, Atom: Owned + Copy, Node, E>(
  self,
  tree: Node,
  take_apart: fn(Node) -> Shape<Atom, Symbol, read Node> fails E,
) -> List<Token<Atom, Symbol>> fails UnknownOperator<Symbol> | E {
  claim if flatten(tree, take_apart) succeeds {
    term_of(flatten(tree, take_apart)) is some(term)
      and describes(term, tree, take_apart)
      and if succeeds {
        @knows(term) and identical(result, @printed(term))
      } else {
        not @knows(term)
      }
  } else {
    fails
  }

  // The error names an operator or a blank that the tree uses and the table lacks, or else it says
  // that a blank is out of place.
  claim if fails UnknownOperator { symbol, fixity } and flatten(tree, take_apart) succeeds {
    term_of(flatten(tree, take_apart)) is some(term) and @objects_to(term, symbol, fixity)
  }

  // Any other failure is the very one that `take_apart` gave. `stet prove` calls this empty for a
  // `take_apart` that can't fail. For one that can, as in proved.stet, nothing else rules out a
  // failure that's swapped for another.
  claim if flattening(tree, take_apart) fails problem { fails error and identical(error, problem) }

  steps = flatten(tree, take_apart)
  lay_out(steps, @choose_groups(steps))
}

fn flatten<Atom: Owned, Symbol: Owned, Node, E>(
  tree: Node,
  take_apart: fn(Node) -> Shape<Atom, Symbol, read Node> fails E,
) -> List<Step<Atom, Symbol>> fails E {
  // These two halves have to be one claim. Alone, the half about a failure is refused for a
  // `take_apart` that has effects, as in test/effects.stet.
  claim if succeeds {
    term_of(result) is some(term) and describes(term, tree, take_apart)
  } else {
    fails error and any walked: [Step<Atom, Symbol>] {
      fails_next(tree, walked.reversed(), take_apart, error)
    }
  }

  var steps = List<Step<Atom, Symbol>>(), unvisited = List<read Node>()
  unvisited.push(tree)
  while unvisited.pop() is some(node) {
    invariant left_to_visit(tree, steps.reversed(), take_apart) is some(nodes)
      and identical(nodes, unvisited)

    match take_apart(node) {
      :atom(atom) => steps.push(:atom(atom))
      :prefix(symbol, operand) => {
        steps.push(:prefix(symbol))
        unvisited.push(operand)
      }
      :infix(symbol, left, right) => {
        steps.push(:infix(symbol))
        unvisited.push(left)
        unvisited.push(right)
      }
      :postfix(symbol, operand) => {
        steps.push(:postfix(symbol))
        unvisited.push(operand)
      }
      :call(separator, callee, arguments) => {
        steps.push(:call(separator, arguments.size))
        unvisited.push(callee)
        unvisited.extend(arguments)
      }
      :blank(separator) => steps.push(:blank(separator))
    }
  }

  steps.reverse()
  proof walk_describes(tree, steps, steps.size, take_apart)
  steps
}

// The weakest power that's exposed at each end of a printed expression. A neighbor that's at least
// as strong would take an operand away from it. Looking at the top operator isn't enough, since
// `a * not b` ends in a loose `not` that would swallow a `+ c`.
// A separator is exposed too, if it's an infix operator outside all of the parentheses.
data Edges { left: Int, right: Int, has_separator: Bool }

// What a node's parent needs to know of it. A blank has no tokens, so it has no edges.
type Outline<Symbol> = expression(Edges) | blank(read Symbol)

// Which of a step's operands are in parentheses, and whether its whole expression needs a pair if
// it turns out to be an argument.
data Groups { left: Bool = false, right: Bool = false, as_argument: Bool = false }

// Works from the leaves up, and groups an operand only when its own operator forces that. A pair
// there covers both of the operand's edges, so no other choice takes fewer pairs.
fn Table.choose_groups<Symbol, Atom: Owned>(self, steps: [Step<Atom, Symbol>]) -> List<Groups>
    fails UnknownOperator<Symbol> {
  claim if succeeds { result.size == steps.size }
  claim if term_of(steps) is some(term) {
    if succeeds {
      @knows(term) and identical(runs_of(steps, result), some([@run_of(term)]))
    } else {
      not @knows(term)
    }
  }

  claim if fails UnknownOperator { symbol, fixity } and term_of(steps) is some(term) {
    @objects_to(term, symbol, fixity)
  }

  // Finding one blank that's out of place is enough to refuse the tree.
  proof if term_of(steps) is some(term) { @known_has_no_stray_blank(term) }

  var chosen = List<Groups>(), outlines = List<Outline<Symbol>>()
  chosen.reserve(steps.size)
  for at, step in steps {
    invariant chosen.size == at
    invariant if terms_of(steps[..at]) is some(terms) {
      runs_of(steps[..at], chosen) is some(runs) and @prints_each(terms, runs, outlines)
    }

    // The step's operands came before it, so they're on the stack.
    proof start_has_terms(steps, at + 1)

    // If the table lacks this step's operator, the tree has to be refused, and does use that
    // operator.
    proof @knows_each_step(steps, at)
    proof uses_each_step(steps, at)

    // A blank that's out of place under this step is out of place in the whole tree.
    proof start_has_no_stray_blank(steps, at + 1)

    // The invariant is about each argument, but a call's term holds them together as `Arguments`.
    proof if step is :call(separator, count)
        and terms_of(steps[..at]) is some(terms)
        and runs_of(steps[..at], chosen) is some(runs)
        and count <= terms.size {
      @listed_are_known(terms[terms.size - count..])
      @listed_are_printed(separator, terms[terms.size - count..], runs[runs.size - count..])
    }

    chosen.push(@group_operands(step, edit outlines))
  }

  _ = pop_expression(edit outlines)  // The whole tree can't be a blank.
  chosen
}

// Chooses one step's pairs, and replaces the outlines of its operands with its own.
fn Table.group_operands<Symbol, Atom: Owned>(
  self,
  step: Step<Atom, Symbol>,
  edit outlines: List<Outline<Symbol>>,
) -> Groups fails UnknownOperator<Symbol> {
  from step

  (left_power, right_power) = @powers_of(step)
  if step is :blank(separator) {
    outlines.push(:blank(separator))
    return Groups {}
  }

  var left = Side {}, right = Side {}
  if step is :call(_, count) { drop_arguments(edit outlines, count) }
  if right_power is some(power) { right = right_side(power, pop_expression(edit outlines)) }
  if left_power is some(power) { left = left_side(power, pop_expression(edit outlines)) }

  has_separator =
    left.has_separator or right.has_separator or (step is :infix(symbol) and @is_separator(symbol))
  outlines.push(:expression(Edges { left: left.edge, right: right.edge, has_separator }))
  Groups { left: left.is_grouped, right: right.is_grouped, as_argument: has_separator }
}

// One side of an operator: whether the operand there gets a pair, and what's left exposed. The
// defaults are for a side that has no operand.
data Side { is_grouped: Bool = false, edge: Int = tightest, has_separator: Bool = false }

fn left_side(power: Power, operand: Edges) -> Side {
  if operand.right <= power { return Side { is_grouped: true, edge: power } }
  Side { edge: min(power, operand.left), has_separator: operand.has_separator }
}

fn right_side(power: Power, operand: Edges) -> Side {
  if operand.left <= power { return Side { is_grouped: true, edge: power } }
  Side { edge: min(power, operand.right), has_separator: operand.has_separator }
}

// This is where a blank that's out of place is refused. Every node comes through here, unless it's
// one of several arguments.
fn pop_expression<Symbol: Owned + Copy>(edit outlines: List<Outline<Symbol>>) -> Edges
    fails UnknownOperator<Symbol> {
  match pop_operand(edit outlines) {
    :expression(edges) => edges
    :blank(symbol) => fail UnknownOperator { symbol, fixity: :blank }
  }
}

// A call's own parentheses cover the edges of its arguments. A lone one has to be an expression,
// since with a blank the call would read back as having none.
fn drop_arguments<Symbol: Owned + Copy>(edit outlines: List<Outline<Symbol>>, count: Size)
    fails UnknownOperator<Symbol> {
  if count == 1 {
    _ = pop_expression(edit outlines)
  } else {
    outlines.truncate(start_of_arguments(outlines, count))
  }
}

// Returns a step's powers on its left and its right, with none for a side that has no operand.
fn Table.powers_of<Symbol, Atom: Owned>(self, step: Step<Atom, Symbol>) -> (Power?, Power?)
    fails UnknownOperator<Symbol> {
  match step {
    :atom(_) => (none, none)
    :prefix(symbol) => {
      power = @prefixes.get(symbol) else fail UnknownOperator { symbol, fixity: :prefix }
      (none, power)
    }
    :infix(symbol) => @follower_powers(symbol, :infix)
    :postfix(symbol) => @follower_powers(symbol, :postfix)
    :call(symbol, _) => {
      if @calls is some(calls) and calls.separator == symbol { return (calls.power, none) }
      fail UnknownOperator { symbol, fixity: :call }
    }
    :blank(symbol) => {
      if @allows_blank(symbol) { return (none, none) }
      fail UnknownOperator { symbol, fixity: :blank }
    }
  }
}

fn Table.follower_powers(self, symbol: Symbol, fixity: Fixity) -> (Power?, Power?)
    fails UnknownOperator<Symbol> {
  if @followers.get(symbol) is some(follower) and follower.fixity() == fixity {
    return (follower.left, follower.right)
  }

  fail UnknownOperator { symbol, fixity }
}

// A part of the output that hasn't been written yet.
type Slot<Atom, Symbol> = token(Token<Atom, Symbol>) | operand | argument

// Writes the tokens from right to left. Going backward, each step is the top of the rightmost
// operand that's still to be written.
fn lay_out<Atom: Owned + Copy, Symbol: Owned + Copy>(
  steps: [Step<Atom, Symbol>],
  chosen: [Groups],
) -> List<Token<Atom, Symbol>> {
  spec whole = only_run(steps, chosen)

  require chosen.size == steps.size

  claim if whole is some(run) { identical(result, run) }

  var tokens = List<Token<Atom, Symbol>>(), slots: List<Slot<Atom, Symbol>> = [:operand]
  tokens.reserve(steps.size)
  for at, step in reverse steps {
    invariant slots.last() is not some(:token(_))
    invariant will_write(whole, slots, runs_of(steps[..at], chosen[..at]), tokens)

    // The step's own slots replace that of the operand.
    if slots.pop() is some(:argument) and chosen[at].as_argument {
      slots.push(:token(:open))
      tokens.push(:close)
    }

    proof filling_a_step(slots, runs_of(steps[..at], chosen[..at]) else [], step, chosen[at])
    add_slots(edit slots, step, chosen[at])
    while slots.last() is some(:token(_)) {
      invariant will_write(whole, slots, runs_of(steps[..at], chosen[..at]), tokens)

      match take slots.pop() {
        some(:token(token)) => tokens.push(token)
        else => never
      }
    }
  }

  tokens.reverse()
  tokens
}

fn add_slots<Atom: Owned + Copy, Symbol: Owned + Copy>(
  edit slots: List<Slot<Atom, Symbol>>,
  step: Step<Atom, Symbol>,
  groups: Groups,
) {
  claim identical(slots, old slots + step_slots(step, groups))

  if step is :infix(_) | :postfix(_) | :call(_, _) { add_operand_slot(edit slots, groups.left) }
  match step {
    :atom(atom) => slots.push(:token(:atom(atom)))
    :prefix(symbol) | :infix(symbol) | :postfix(symbol) => slots.push(:token(:symbol(symbol)))
    :call(separator, count) => add_argument_slots(edit slots, separator, count)
    :blank(_) => {}
  }

  if step is :infix(_) | :prefix(_) { add_operand_slot(edit slots, groups.right) }
}

fn add_operand_slot<Atom: Owned, Symbol: Owned>(
  edit slots: List<Slot<Atom, Symbol>>,
  is_grouped: Bool,
) {
  if is_grouped { slots.push(:token(:open)) }
  slots.push(:operand)
  if is_grouped { slots.push(:token(:close)) }
}

fn add_argument_slots<Atom: Owned, Symbol: Owned + Copy>(
  edit slots: List<Slot<Atom, Symbol>>,
  separator: Symbol,
  count: Size,
) {
  claim identical(
    slots,
    old slots + [:token(:open)] + argument_slots(separator, count) + [:token(:close)],
  )

  slots.push(:token(:open))
  for at in 0..count {
    if at > 0 { slots.push(:token(:symbol(separator))) }
    slots.push(:argument)
  }

  slots.push(:token(:close))
}
