// What `Table.new`, `print` and `read` promise together. None of this is compiled, and proofs/ has
// the lemmas.

part of fixity

// Whether building each node from its own parts gives that node, unless `take_apart` refuses it.
pub spec fn rebuilds<Atom, Symbol, Node, E>(
  take_apart: fn(Node) -> Shape<Atom, Symbol, read Node> fails E,
  build: fn(take Shape<Atom, Symbol, Node>) -> Node,
) -> Bool {
  every node: Node {
    (take_apart(node) fails) or identical(build(owned(take_apart(node))), node)
  }
}

// A printed tree reads back as itself.
pub proof fn Table.printing_reads_back<Symbol, Atom: Owned + Copy, Node, E>(
  self,
  tree: Node,
  take_apart: fn(Node) -> Shape<Atom, Symbol, read Node> fails E,
  build: fn(take Shape<Atom, Symbol, Node>) -> Node,
) {
  require rebuilds(take_apart, build)

  claim if @print(tree, take_apart) returns tokens { identical(@read(tokens, build), tree) }

  if flatten(tree, take_apart) returns steps and term_of(steps) is some(term) and @knows(term) {
    @edges_are_powers(term)
    @term_reads_back(:outermost, term, [])
    described_is_built(term, tree, take_apart, build)
  }
}

// Whether `read` could ask for a node of this shape.
spec fn Table.allows<Symbol, Atom, Node>(self, shape: Shape<Atom, Symbol, Node>) -> Bool {
  match shape {
    :atom(_) => true
    :prefix(symbol, _) => @has(symbol, :prefix)
    :infix(symbol, _, _) => @has(symbol, :infix)
    :postfix(symbol, _) => @has(symbol, :postfix)
    :call(separator, _, _) => @has(separator, :call)
    :blank(separator) => @has(separator, :blank)
  }
}

// Whether taking a new node apart gives the parts that it was built from. That's only asked of
// atoms and this table's operators, so `build` may do anything with others, and needn't store a
// symbol that can be only one thing. `take_apart` may refuse any node.
pub spec fn Table.keeps_parts<Symbol, Atom, Node, E>(
  self,
  take_apart: fn(Node) -> Shape<Atom, Symbol, read Node> fails E,
  build: fn(take Shape<Atom, Symbol, Node>) -> Node,
) -> Bool {
  every shape: Shape<Atom, Symbol, Node> {
    if @allows(shape) {
      (take_apart(build(shape)) fails) or identical(owned(take_apart(build(shape))), shape)
    }
  }
}

// No tokens that read as a tree are fewer than the ones that it prints as.
pub proof fn Table.printing_is_shortest<Symbol, Atom: Owned + Copy, Node, E>(
  self,
  tree: Node,
  other: [Token<Atom, Symbol>],
  take_apart: fn(Node) -> Shape<Atom, Symbol, read Node> fails E,
  build: fn(take Shape<Atom, Symbol, Node>) -> Node,
) {
  require @keeps_parts(take_apart, build)

  claim if @print(tree, take_apart) returns tokens
      and @read(other, build) returns found
      and identical(found, tree) {
    tokens.size <= other.size
  }

  @operand_is_no_shorter(:outermost, other)
  @reading_is_known(other)
  if flatten(tree, take_apart) returns steps
      and term_of(steps) is some(term)
      and other.size <= Size.max_items()
      and @reading(other) is some(other_term)
      and identical(built(other_term, build), tree) {
    @built_is_described(other_term, term, take_apart, build)
  }
}

// Whatever is read can be printed. So `read` never makes a blank that `print` would refuse.
pub proof fn Table.reading_can_be_printed<Symbol, Atom: Owned + Copy, Node>(
  self,
  tokens: [Token<Atom, Symbol>],
  take_apart: fn(Node) -> Shape<Atom, Symbol, read Node>,
  build: fn(take Shape<Atom, Symbol, Node>) -> Node,
) {
  require @keeps_parts(take_apart, build)

  claim if @read(tokens, build) returns tree { not (@print(tree, take_apart) fails) }

  @operand_is_no_shorter(:outermost, tokens)
  @reading_is_known(tokens)
  if tokens.size <= Size.max_items()
      and @reading(tokens) is some(term)
      and term_of(flatten(built(term, build), take_apart)) is some(other) {
    @built_is_described(term, other, take_apart, build)
  }
}

// An error is neither early nor late. The tokens before it can be completed to an expression, and
// nothing can be added to mend those up to and including it. An unclosed parenthesis is the
// exception, and is only blamed if closing the open ones is all that's needed.
pub proof fn Table.errors_are_where_reading_is_stuck<Symbol, Atom: Owned + Copy, Node>(
  self,
  tokens: [Token<Atom, Symbol>],
  other: [Token<Atom, Symbol>],
  atom: Atom,
  build: fn(take Shape<Atom, Symbol, Node>) -> Node,
) {
  claim if @read(tokens, build) fails ReadError { at, problem } {
    good = if problem == :unclosed { tokens } else { tokens[..at] }
    if identical(other, @completed(good, atom)) { @read(other, build) succeeds }
  }

  claim if @read(tokens, build) fails ReadError { at, problem }
      and problem != :unclosed
      and at < tokens.size
      and at < other.size
      and identical(other[..at + 1], tokens[..at + 1]) {
    @read(other, build) fails
  }

  if @read(tokens, build) fails ReadError { at, .. } {
    // What can begin an expression can be completed, and what can't leaves no progress to resume.
    @completed_reads(tokens, atom)
    @completed_reads(tokens[..at], atom)
    if at < other.size { @reading_resumes(other[..at + 1], other[at + 1..]) }
  }
}

// Tokens that spell a term, by the levels that were declared, read as that term's tree, unless
// `build` refuses one of its nodes.
pub proof fn spelled_terms_are_read<Symbol: Key + Owned + Copy, Atom: Owned + Copy, Node, E>(
  levels: [Level<Symbol>],
  tokens: [Token<Atom, Symbol>],
  term: Term<Atom, Symbol>,
  build: fn(take Shape<Atom, Symbol, Node>) -> Node fails E,
) {
  require spells(levels, tokens, term)

  claim if Table.new(levels) returns operators {
    if built(term, build) returns tree {
      identical(operators.read(tokens, build), tree)
    } else {
      operators.read(tokens, build) fails
    }
  }

  if Table.new(levels) returns operators {
    operators.spelled_is_read(levels, :outermost, tokens, term, [], no_rank, no_rank)
  }
}

// Nothing else is read. So tokens that spell no term are refused.
pub proof fn only_spelled_terms_are_read<Symbol: Key + Owned + Copy, Atom: Owned + Copy, Node, E>(
  levels: [Level<Symbol>],
  tokens: [Token<Atom, Symbol>],
  build: fn(take Shape<Atom, Symbol, Node>) -> Node fails E,
) {
  claim if Table.new(levels) returns operators and operators.read(tokens, build) returns tree {
    operators.reading(tokens) is some(term)
      and spells(levels, tokens, term)
      and identical(tree, built(term, build))
  }

  if Table.new(levels) returns operators {
    operators.operand_is_spelled(levels, tokens, 0, :outermost)
  }
}

// `spells` lets nothing outside a call affect an argument. Tokens that spell one there also spell
// it alone, so they're read as the same tree in both places. Only a blank has no tokens.
pub proof fn arguments_are_read_as_alone<Symbol: Key, Atom>(
  levels: [Level<Symbol>],
  tokens: [Token<Atom, Symbol>],
  separator: Symbol,
  argument: Term<Atom, Symbol>,
) {
  require spells_arguments(levels, tokens, separator, :more(:empty, argument))

  claim if argument is :blank(_) { tokens.is_empty() } else { spells(levels, tokens, argument) }

  spelled_outside_call(levels, tokens, argument, no_rank, no_rank)
}

// `print` claims to return what `printed` defines, which uses `printed_each` for every call. There
// each argument has the tokens that it has alone, with a pair exactly if those have a bare
// separator.
pub proof fn Table.arguments_are_printed_as_alone<Symbol, Atom>(
  self,
  separator: Symbol,
  earlier: Arguments<Atom, Symbol>,
  argument: Term<Atom, Symbol>,
) {
  spec alone = @printed(argument)
  spec before = if earlier is :empty {
    []
  } else {
    @printed_each(separator, earlier) + [:symbol(separator)]
  }

  require @knows_argument(argument)

  claim identical(
    @printed_each(separator, :more(earlier, argument)),
    before + if @has_bare_separator(alone) { [:open] + alone + [:close] } else { alone },
  )

  if argument is not :blank(_) { @exposed_is_bare([], argument) }
}

// Only a non-associative operator is ever said to be chained.
pub proof fn chained_is_non_associative<Symbol: Key + Owned + Copy, Atom: Owned + Copy, Node>(
  levels: [Level<Symbol>],
  tokens: [Token<Atom, Symbol>],
  build: fn(take Shape<Atom, Symbol, Node>) -> Node,
) {
  claim if Table.new(levels) returns operators
      and operators.read(tokens, build) fails ReadError { at, problem: :chained } {
    tokens.get(at) is some(:symbol(symbol))
      and rank_of(levels, symbol, :infix) is some(rank)
      and levels[rank] is :non_associative(_)
  }

  if Table.new(levels) returns operators
      and operators.read(tokens, build) fails ReadError { at, .. }
      and at < tokens.size {
    operators.chained_is_a_tie(levels, tokens[..at], tokens[at])
  }
}
