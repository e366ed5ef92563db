// Why `assemble` builds the tree that its steps make, unless `build` refuses one of the nodes.

part of fixity

proof fn listed_are_built<Atom, Symbol, Node, E>(
  terms: [Term<Atom, Symbol>],
  nodes: [Node],
  build: fn(take Shape<Atom, Symbol, Node>) -> Node fails E,
) {
  require terms.size == nodes.size, every i, term in terms { is_built(term, nodes[i], build) }

  claim identical(built_each(listed(terms), build), nodes)

  if terms.size > 0 {
    listed_are_built(terms[..terms.size - 1], nodes[..nodes.size - 1], build)
  }
}

proof fn listed_can_be_built<Atom, Symbol, Node, E>(
  terms: [Term<Atom, Symbol>],
  build: fn(take Shape<Atom, Symbol, Node>) -> Node fails E,
) {
  claim if built_each(listed(terms), build) succeeds {
    every term in terms { built(term, build) succeeds }
  }

  if terms.size > 0 { listed_can_be_built(terms[..terms.size - 1], build) }
}

// If the terms that some steps make can be built, so can those of the steps at their start.
proof fn start_can_be_built<Atom, Symbol, Node, E>(
  steps: [Step<Atom, Symbol>],
  count: Int,
  build: fn(take Shape<Atom, Symbol, Node>) -> Node fails E,
) {
  require 0 <= count <= steps.size

  claim if terms_of(steps) is some(terms)
      and (every term in terms { built(term, build) succeeds }) {
    terms_of(steps[..count]) is some(earlier)
      and every term in earlier { built(term, build) succeeds }
  }

  if count < steps.size { start_can_be_built(steps[..steps.size - 1], count, build) }
  listed_can_be_built(last_arguments(steps), build)
}
