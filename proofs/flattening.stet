// Why `flatten`'s walk gives the steps of the user's tree, or else a failure of `take_apart`.

part of fixity

proof fn listed_are_described<Atom, Symbol, Node, E>(
  terms: [Term<Atom, Symbol>],
  nodes: [Node],
  take_apart: fn(Node) -> Shape<Atom, Symbol, read Node> fails E,
) {
  require terms.size == nodes.size, every i, term in terms { describes(term, nodes[i], take_apart) }

  claim describes_each(listed(terms), nodes, take_apart)

  if terms.size > 0 {
    listed_are_described(terms[..terms.size - 1], nodes[..nodes.size - 1], take_apart)
  }
}

// The nodes that are left to visit once these last steps are known, or none if the tree has others.
spec fn left_to_visit<Atom, Symbol, Node, E>(
  tree: Node,
  steps: [Step<Atom, Symbol>],
  take_apart: fn(Node) -> Shape<Atom, Symbol, read Node> fails E,
) -> [Node]? {
  step = steps.first() else return [tree]
  nodes = try left_to_visit(tree, steps[1..], take_apart)
  node = try nodes.last()
  others = nodes[..nodes.size - 1]
  shape = take_apart(node) catch _ { return none }
  match shape {
    :atom(atom) if identical(step, :atom(atom)) => others
    :prefix(symbol, operand) if identical(step, :prefix(symbol)) => others + [operand]
    :infix(symbol, left, right) if identical(step, :infix(symbol)) => others + [left, right]
    :postfix(symbol, operand) if identical(step, :postfix(symbol)) => others + [operand]
    :call(separator, callee, arguments) if identical(step, :call(separator, arguments.size)) =>
      others + [callee] + arguments.map(argument => argument)
    :blank(separator) if identical(step, :blank(separator)) => others
    else => none
  }
}

// Whether the node that's visited next, after these last steps, fails with this error.
spec fn fails_next<Atom, Symbol, Node, E>(
  tree: Node,
  steps: [Step<Atom, Symbol>],
  take_apart: fn(Node) -> Shape<Atom, Symbol, read Node> fails E,
  error: E,
) -> Bool {
  left_to_visit(tree, steps, take_apart) is some(nodes)
    and nodes.last() is some(node)
    and take_apart(node) fails problem
    and identical(problem, error)
}

// This is `flatten` with the failure type of `print`, so that their failures can be compared.
spec fn flattening<Atom: Owned, Symbol: Owned, Node, E>(
  tree: Node,
  take_apart: fn(Node) -> Shape<Atom, Symbol, read Node> fails E,
) -> [Step<Atom, Symbol>] fails UnknownOperator<Symbol> | E {
  flatten(tree, take_apart)
}

// Wherever a finished walk is cut, the steps before the cut describe the nodes that were left.
proof fn walk_describes<Atom, Symbol, Node, E>(
  tree: Node,
  steps: [Step<Atom, Symbol>],
  cut: Int,
  take_apart: fn(Node) -> Shape<Atom, Symbol, read Node> fails E,
) {
  require 0 <= cut <= steps.size,
    left_to_visit(tree, steps, take_apart) is some(left) and left.is_empty()
  decreases cut

  claim left_to_visit(tree, steps[cut..], take_apart) is some(nodes)
    and terms_of(steps[..cut]) is some(terms)
    and terms.size == nodes.size
    and every i, term in terms { describes(term, nodes[i], take_apart) }

  if cut > 0 {
    walk_describes(tree, steps, cut - 1, take_apart)
    if steps[cut - 1] is :call(_, count)
        and left_to_visit(tree, steps[cut - 1..], take_apart) is some(nodes)
        and terms_of(steps[..cut - 1]) is some(terms)
        and count <= terms.size {
      listed_are_described(terms[terms.size - count..], nodes[nodes.size - count..], take_apart)
    }
  }
}
