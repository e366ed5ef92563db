// What `print` and `read` promise together. None of this is compiled, and proofs/ has the lemmas.

part of fixity

// Whether building each node from its own parts gives that node.
pub spec fn rebuilds<Atom, Symbol, Node>(
  take_apart: fn(Node) -> Shape<Atom, Symbol, read Node>,
  build: fn(take Shape<Atom, Symbol, Node>) -> Node,
) -> Bool {
  every node: Node { identical(build(owned(take_apart(node))), node) }
}

// A printed tree reads back as itself.
pub proof fn Table.printing_reads_back<Symbol, Atom: Owned + Copy, Node>(
  self,
  tree: Node,
  take_apart: fn(Node) -> Shape<Atom, Symbol, read Node>,
  build: fn(take Shape<Atom, Symbol, Node>) -> Node,
) {
  require rebuilds(take_apart, build)

  claim if @print(tree, take_apart) returns tokens { identical(@read(tokens, build), tree) }

  if term_of(flatten(tree, take_apart)) is some(term) and @knows(term) {
    @edges_are_powers(term)
    @term_reads_back(:outermost, term, [])
    described_is_built(term, tree, take_apart, build)
  }
}

// Whether `read` could ask for a node of this shape.
spec fn Table.allows<Symbol, Atom, Node>(self, shape: Shape<Atom, Symbol, Node>) -> Bool {
  match shape {
    :atom(_) => true
    :prefix(symbol, _) => @has(symbol, :prefix)
    :infix(symbol, _, _) => @has(symbol, :infix)
    :postfix(symbol, _) => @has(symbol, :postfix)
  }
}

// Whether taking a new node apart gives the parts that it was built from. That's only asked of
// atoms and this table's operators, so `build` may do anything with others, and needn't store a
// symbol that can be only one thing.
pub spec fn Table.keeps_parts<Symbol, Atom, Node>(
  self,
  take_apart: fn(Node) -> Shape<Atom, Symbol, read Node>,
  build: fn(take Shape<Atom, Symbol, Node>) -> Node,
) -> Bool {
  every shape: Shape<Atom, Symbol, Node> {
    if @allows(shape) { identical(owned(take_apart(build(shape))), shape) }
  }
}

// No tokens that read as a tree are fewer than the ones that it prints as.
pub proof fn Table.printing_is_shortest<Symbol, Atom: Owned + Copy, Node>(
  self,
  tree: Node,
  other: [Token<Atom, Symbol>],
  take_apart: fn(Node) -> Shape<Atom, Symbol, read Node>,
  build: fn(take Shape<Atom, Symbol, Node>) -> Node,
) {
  require @keeps_parts(take_apart, build)

  claim if @print(tree, take_apart) returns tokens
      and @read(other, build) returns found
      and identical(found, tree) {
    tokens.size <= other.size
  }

  @operand_is_no_shorter(:outermost, other)
  @operand_is_known(:outermost, other)
  if term_of(flatten(tree, take_apart)) is some(term)
      and @reading(other) is some(other_term)
      and identical(built(other_term, build), tree) {
    @built_is_described(other_term, term, take_apart, build)
  }
}
