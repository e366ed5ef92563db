// Why what's printed reads back.

part of fixity

proof fn Table.edges_are_powers<Symbol, Atom>(self, term: Term<Atom, Symbol>) {
  require @knows(term)

  claim @left_edge(term) > loosest, @right_edge(term) > loosest
}

// A printed term is read as one operand, wherever neither neighbor is as strong as its edge.
proof fn Table.term_reads_back<Symbol, Atom>(
  self,
  context: Context<Atom, Symbol>,
  term: Term<Atom, Symbol>,
  rest: [Token<Atom, Symbol>],
) {
  require @knows(term),
    @left_edge(term) > @hold(context),
    @right_edge(term) > @pull(rest, context.in_call())
  decreases (term.size(), 0)

  claim identical(@read_operand(context, @printed(term) + rest), @read_onward(context, term, rest))

  if term is :prefix(symbol, operand) {
    @operand_reads_back(
      :prefix(context, symbol),
      operand,
      @left_edge(operand) <= @prefix_power(symbol),
      rest,
    )
  }

  if term is :postfix(symbol, operand) {
    @operand_reads_back(
      context,
      operand,
      @right_edge(operand) <= @left_power(symbol),
      [:symbol(symbol)] + rest,
    )
  }

  if term is :infix(symbol, left, right) {
    is_grouped = @left_edge(right) <= @right_power(symbol)
    after_left = [:symbol(symbol)] + grouped_if(is_grouped, @printed(right)) + rest
    @operand_reads_back(context, left, @right_edge(left) <= @left_power(symbol), after_left)
    @operand_reads_back(:infix(context, left, symbol), right, is_grouped, rest)
  }
}

// In parentheses, it's read as one operand whatever its neighbors are.
proof fn Table.operand_reads_back<Symbol, Atom>(
  self,
  context: Context<Atom, Symbol>,
  term: Term<Atom, Symbol>,
  is_grouped: Bool,
  rest: [Token<Atom, Symbol>],
) {
  require @knows(term),
    is_grouped
      or (@left_edge(term) > @hold(context) and @right_edge(term) > @pull(rest, context.in_call()))
  decreases (term.size(), 1)

  claim identical(
    @read_operand(context, grouped_if(is_grouped, @printed(term)) + rest),
    @read_onward(context, term, rest),
  )

  @edges_are_powers(term)

  // Inside a group the neighbors are the loosest, and outside one the caller has checked them.
  if is_grouped {
    @term_reads_back(:group(context), term, [:close] + rest)
  } else {
    @term_reads_back(context, term, rest)
  }
}

spec fn Term.size(self) -> Int {
  claim result >= 1

  match self {
    :atom(_) => 1
    :prefix(_, operand) | :postfix(_, operand) => operand.size() + 1
    :infix(_, left, right) => left.size() + right.size() + 1
    :call(_, callee, arguments) => callee.size() + arguments.size() + 1
  }
}

// The number of nodes in the arguments, and one more for each argument.
spec fn Arguments.size(self) -> Int {
  claim result >= 0

  match self {
    :empty => 0
    :more(earlier, last) => earlier.size() + last.size() + 1
  }
}

spec fn owned<Atom, Symbol, Node>(
  shape: Shape<Atom, Symbol, read Node>,
) -> Shape<Atom, Symbol, Node> {
  match shape {
    :atom(atom) => :atom(atom)
    :prefix(symbol, operand) => :prefix(symbol, operand)
    :infix(symbol, left, right) => :infix(symbol, left, right)
    :postfix(symbol, operand) => :postfix(symbol, operand)
    :call(separator, callee, arguments) => :call(separator, callee, arguments.map(node => node))
  }
}

proof fn described_is_built<Atom, Symbol, Node>(
  term: Term<Atom, Symbol>,
  node: Node,
  take_apart: fn(Node) -> Shape<Atom, Symbol, read Node>,
  build: fn(take Shape<Atom, Symbol, Node>) -> Node,
) {
  require rebuilds(take_apart, build), describes(term, node, take_apart)

  claim identical(built(term, build), node)
}
