// Why what's printed reads back.

part of fixity

proof fn Table.edges_are_powers<Symbol, Atom>(self, term: Term<Atom, Symbol>) {
  require @knows(term)

  claim @left_edge(term) > loosest, @right_edge(term) > loosest
}

// A printed term is read as one operand, wherever it needs no pair.
proof fn Table.term_reads_back<Symbol, Atom>(
  self,
  context: Context<Atom, Symbol>,
  term: Term<Atom, Symbol>,
  rest: [Token<Atom, Symbol>],
) {
  require @knows(term), not @needs_pair(context, term, @pull(rest, context.in_call()))
  decreases (term.size(), 0)

  claim identical(@read_operand(context, @printed(term) + rest), @read_onward(context, term, rest))

  if term is :prefix(symbol, operand) {
    @operand_reads_back(
      :prefix(context, symbol),
      operand,
      @left_edge(operand) <= @prefix_power(symbol),
      rest,
    )
  }

  if term is :postfix(symbol, operand) {
    @operand_reads_back(
      context,
      operand,
      @right_edge(operand) <= @left_power(symbol),
      [:symbol(symbol)] + rest,
    )
  }

  if term is :infix(symbol, left, right) {
    is_grouped = @left_edge(right) <= @right_power(symbol)
    after_left = [:symbol(symbol)] + grouped_if(is_grouped, @printed(right)) + rest
    @operand_reads_back(context, left, @right_edge(left) <= @left_power(symbol), after_left)
    @operand_reads_back(:infix(context, left, symbol), right, is_grouped, rest)
  }

  if term is :call(separator, callee, arguments) {
    inside = @printed_each(separator, arguments) + ([:close] + rest)
    is_grouped = @right_edge(callee) <= @call_power()
    @operand_reads_back(context, callee, is_grouped, [:open] + inside)
    @arguments_read_back(context, separator, callee, arguments, [:close] + rest)
    prove identical(
      @printed(term) + rest,
      grouped_if(is_grouped, @printed(callee)) + ([:open] + inside),
    )
  }
}

// Printed arguments are read one by one, up to a separator or a closing parenthesis.
proof fn Table.arguments_read_back<Symbol, Atom>(
  self,
  outer: Context<Atom, Symbol>,
  separator: Symbol,
  callee: Term<Atom, Symbol>,
  arguments: Arguments<Atom, Symbol>,
  rest: [Token<Atom, Symbol>],
) {
  require @has(separator, :call), @knows_each(arguments), can_follow(separator, arguments, rest)
  decreases (arguments.size(), 0)

  claim if arguments is :more(earlier, last) {
    identical(
      @read_operand(
        :call(outer, separator, callee, :empty),
        @printed_each(separator, arguments) + rest,
      ),
      @read_onward(:call(outer, separator, callee, earlier), last, rest),
    )
  }

  if arguments is :more(earlier, last) {
    is_grouped = @exposes_separator(last)
    after_earlier = [:symbol(separator)] + (grouped_if(is_grouped, @printed(last)) + rest)
    @arguments_read_back(outer, separator, callee, earlier, after_earlier)
    if last is :blank(_) {
      @nothing_is_a_blank(:call(outer, separator, callee, earlier), rest)
    } else {
      @edges_are_powers(last)
      @operand_reads_back(:call(outer, separator, callee, earlier), last, is_grouped, rest)
    }
  }
}

// In parentheses, it's read as one operand whatever its neighbors are.
proof fn Table.operand_reads_back<Symbol, Atom>(
  self,
  context: Context<Atom, Symbol>,
  term: Term<Atom, Symbol>,
  is_grouped: Bool,
  rest: [Token<Atom, Symbol>],
) {
  require @knows(term), is_grouped or not @needs_pair(context, term, @pull(rest, context.in_call()))
  decreases (term.size(), 1)

  claim identical(
    @read_operand(context, grouped_if(is_grouped, @printed(term)) + rest),
    @read_onward(context, term, rest),
  )

  @edges_are_powers(term)

  // Inside a group the neighbors are the loosest, and outside one the caller has checked them.
  if is_grouped {
    @term_reads_back(:group(context), term, [:close] + rest)
  } else {
    @term_reads_back(context, term, rest)
  }
}

proof fn described_is_built<Atom, Symbol, Node, E>(
  term: Term<Atom, Symbol>,
  node: Node,
  take_apart: fn(Node) -> Shape<Atom, Symbol, read Node> fails E,
  build: fn(take Shape<Atom, Symbol, Node>) -> Node,
) {
  require rebuilds(take_apart, build), describes(term, node, take_apart)
  decreases term.size()

  claim identical(built(term, build), node)

  shape = take_apart(node)
  if term is :prefix(_, operand) | :postfix(_, operand)
      and shape is :prefix(_, inner) | :postfix(_, inner) {
    described_is_built(operand, inner, take_apart, build)
  }

  if term is :infix(_, left, right) and shape is :infix(_, first, second) {
    described_is_built(left, first, take_apart, build)
    described_is_built(right, second, take_apart, build)
  }

  if term is :call(_, callee, arguments) and shape is :call(_, first, others) {
    described_is_built(callee, first, take_apart, build)
    described_are_built(arguments, others.map(other => other), take_apart, build)
  }
}

proof fn described_are_built<Atom, Symbol, Node, E>(
  arguments: Arguments<Atom, Symbol>,
  nodes: [Node],
  take_apart: fn(Node) -> Shape<Atom, Symbol, read Node> fails E,
  build: fn(take Shape<Atom, Symbol, Node>) -> Node,
) {
  require rebuilds(take_apart, build), describes_each(arguments, nodes, take_apart)
  decreases arguments.size()

  claim identical(built_each(arguments, build), nodes)

  if arguments is :more(earlier, last) {
    described_are_built(earlier, nodes[..nodes.size - 1], take_apart, build)
    described_is_built(last, nodes[nodes.size - 1], take_apart, build)
  }
}
