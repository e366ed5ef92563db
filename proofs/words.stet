// The words that the other proofs share: for terms, the steps that make them, the table's operators
// and the user's tree.

part of fixity

// How large a term is, which bounds the recursions over it.
spec fn Term.size(self) -> Int {
  claim result >= 1

  match self {
    :atom(_) | :blank(_) => 1
    :prefix(_, operand) | :postfix(_, operand) => operand.size() + 1
    :infix(_, left, right) => left.size() + right.size() + 1
    :call(_, callee, arguments) => callee.size() + arguments.size() + 1
  }
}

// The number of nodes in the arguments, and one more for each argument.
spec fn Arguments.size(self) -> Int {
  claim result >= 0

  match self {
    :empty => 0
    :more(earlier, last) => earlier.size() + last.size() + 1
  }
}

// Some terms as a call's arguments.
spec fn listed<Atom, Symbol>(terms: [Term<Atom, Symbol>]) -> Arguments<Atom, Symbol> {
  last = terms.last() else return :empty
  :more(listed(terms[..terms.size - 1]), last)
}

// The terms that the steps leave side by side, or none if an operator lacks an operand.
spec fn terms_of<Atom, Symbol>(steps: [Step<Atom, Symbol>]) -> [Term<Atom, Symbol>]? {
  claim if result is some(terms) { terms.size <= steps.size }

  step = steps.last() else return []
  terms = try terms_of(steps[..steps.size - 1])
  last = terms.size - 1
  match step {
    :atom(atom) => terms + [:atom(atom)]
    :blank(separator) => terms + [:blank(separator)]
    :prefix(symbol) => if last < 0 { none } else { terms[..last] + [:prefix(symbol, terms[last])] }
    :postfix(symbol) => if last < 0 {
      none
    } else {
      terms[..last] + [:postfix(symbol, terms[last])]
    }
    :infix(symbol) => if last < 1 {
      none
    } else {
      terms[..last - 1] + [:infix(symbol, terms[last - 1], terms[last])]
    }
    :call(separator, count) => if last < count {
      none
    } else {
      callee = last - count
      terms[..callee] + [:call(separator, terms[callee], listed(terms[callee + 1..]))]
    }
  }
}

spec fn term_of<Atom, Symbol>(steps: [Step<Atom, Symbol>]) -> Term<Atom, Symbol>? {
  terms = try terms_of(steps)
  if terms.size == 1 { terms[0] } else { none }
}

// The arguments of the last step, if it's a call.
spec fn last_arguments<Atom, Symbol>(steps: [Step<Atom, Symbol>]) -> [Term<Atom, Symbol>] {
  some(:call(_, count)) = steps.last() else return []
  terms = terms_of(steps[..steps.size - 1]) else return []
  if count <= terms.size { terms[terms.size - count..] } else { [] }
}

proof fn start_has_terms<Atom, Symbol>(steps: [Step<Atom, Symbol>], count: Int) {
  require 0 <= count <= steps.size

  claim if terms_of(steps) is not none { terms_of(steps[..count]) is not none }

  if count < steps.size { start_has_terms(steps[..steps.size - 1], count) }
}

spec fn Table.prefix_power(self, symbol: Symbol) -> Int {
  if @prefixes.get(symbol) is some(power) { power } else { loosest }
}

spec fn Table.left_power(self, symbol: Symbol) -> Int {
  if @followers.get(symbol) is some(follower) { follower.left } else { loosest }
}

spec fn Table.right_power(self, symbol: Symbol) -> Int {
  if @followers.get(symbol) is some(follower) and follower.right is some(power) {
    power
  } else {
    loosest
  }
}

spec fn Table.call_power(self) -> Int {
  if @calls is some(calls) { calls.power } else { loosest }
}

// Whether the table has each of a term's operators, and each blank is one of several arguments.
spec fn Table.knows<Symbol, Atom>(self, term: Term<Atom, Symbol>) -> Bool {
  match term {
    :atom(_) => true
    :prefix(symbol, operand) => @prefixes.has(symbol) and @knows(operand)
    :infix(symbol, left, right) => @right_power(symbol) > loosest and @knows(left) and @knows(right)
    :postfix(symbol, operand) =>
      @followers.has(symbol) and @right_power(symbol) == loosest and @knows(operand)
    :call(separator, callee, arguments) => @has(separator, :call)
      and @knows(callee)
      and @knows_each(arguments)
      and not arguments.is_lone_blank()
    :blank(_) => false
  }
}

spec fn Table.knows_argument<Symbol, Atom>(self, term: Term<Atom, Symbol>) -> Bool {
  if term is :blank(separator) { @has(separator, :blank) } else { @knows(term) }
}

spec fn Table.knows_each<Symbol, Atom>(self, arguments: Arguments<Atom, Symbol>) -> Bool {
  match arguments {
    :empty => true
    :more(earlier, last) => @knows_each(earlier) and @knows_argument(last)
  }
}

// A shape that `take_apart` lends, as one that `build` could take.
spec fn owned<Atom, Symbol, Node>(
  shape: Shape<Atom, Symbol, read Node>,
) -> Shape<Atom, Symbol, Node> {
  match shape {
    :atom(atom) => :atom(atom)
    :prefix(symbol, operand) => :prefix(symbol, operand)
    :infix(symbol, left, right) => :infix(symbol, left, right)
    :postfix(symbol, operand) => :postfix(symbol, operand)
    :call(separator, callee, arguments) => :call(separator, callee, arguments.map(node => node))
    :blank(separator) => :blank(separator)
  }
}

// Whether taking the user's node apart, all the way down, never fails and gives this term.
spec fn describes<Atom, Symbol, Node, E>(
  term: Term<Atom, Symbol>,
  node: Node,
  take_apart: fn(Node) -> Shape<Atom, Symbol, read Node> fails E,
) -> Bool {
  decreases term.size()

  shape = take_apart(node) catch _ { return false }
  match term {
    :atom(atom) => shape is :atom(found) and identical(found, atom)
    :prefix(symbol, operand) => shape is :prefix(found, inner)
      and identical(found, symbol)
      and describes(operand, inner, take_apart)
    :postfix(symbol, operand) => shape is :postfix(found, inner)
      and identical(found, symbol)
      and describes(operand, inner, take_apart)
    :infix(symbol, left, right) => shape is :infix(found, first, second)
      and identical(found, symbol)
      and describes(left, first, take_apart)
      and describes(right, second, take_apart)
    :call(separator, callee, arguments) => shape is :call(found, first, others)
      and identical(found, separator)
      and describes(callee, first, take_apart)
      and describes_each(arguments, others.map(other => other), take_apart)
    :blank(separator) => shape is :blank(found) and identical(found, separator)
  }
}

spec fn describes_each<Atom, Symbol, Node, E>(
  arguments: Arguments<Atom, Symbol>,
  nodes: [Node],
  take_apart: fn(Node) -> Shape<Atom, Symbol, read Node> fails E,
) -> Bool {
  decreases arguments.size()

  :more(earlier, last) = arguments else return nodes.is_empty()
  nodes.size > 0
    and describes_each(earlier, nodes[..nodes.size - 1], take_apart)
    and describes(last, nodes[nodes.size - 1], take_apart)
}

// Whether building the term never fails, and gives this node.
spec fn is_built<Atom, Symbol, Node, E>(
  term: Term<Atom, Symbol>,
  node: Node,
  build: fn(take Shape<Atom, Symbol, Node>) -> Node fails E,
) -> Bool {
  identical(built(term, build) catch _ { return false }, node)
}
