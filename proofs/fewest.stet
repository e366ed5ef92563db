// Why no shorter tokens read as the same tree. At each point of any reading, printing what has been
// read would take no more tokens than the reader has used up.

part of fixity

// How many tokens the printer needs for a term in a context, before a neighbor of this power.
spec fn Table.size_in<Symbol, Atom>(
  self,
  context: Context<Atom, Symbol>,
  term: Term<Atom, Symbol>,
  pull: Int,
) -> Int {
  @printed(term).size + if @needs_pair(context, term, pull) { 2 } else { 0 }
}

spec fn Table.context_size<Symbol, Atom>(self, context: Context<Atom, Symbol>) -> Int {
  match context {
    :outermost => 0
    :group(outer) | :prefix(outer, _) => @context_size(outer) + 1
    :infix(outer, left, symbol) =>
      @context_size(outer) + @size_in(outer, left, @left_power(symbol)) + 1
    :call(outer, separator, callee, earlier) => @context_size(outer)
      + @size_in(outer, callee, @call_power())
      + 1
      + if earlier is :empty { 0 } else { @printed_each(separator, earlier).size + 1 }
  }
}

// Whether each infix operator and call won its left operand, and none was taken for a separator.
// That's so in any context that a reader reaches.
spec fn Table.is_reachable<Symbol, Atom>(self, context: Context<Atom, Symbol>) -> Bool {
  match context {
    :outermost => true
    :group(outer) | :prefix(outer, _) => @is_reachable(outer)
    :infix(outer, _, symbol) => @is_reachable(outer)
      and @left_power(symbol) > @hold(outer)
      and not (outer.in_call() and @has(symbol, :call))
    :call(outer, _, _, _) => @is_reachable(outer) and @call_power() > @hold(outer)
  }
}

proof fn Table.operand_is_no_shorter<Symbol, Atom>(
  self,
  context: Context<Atom, Symbol>,
  rest: [Token<Atom, Symbol>],
) {
  require @is_reachable(context)
  decreases (rest.size, context.depth())

  claim if @read_operand(context, rest) is some(whole) {
    @printed(whole).size <= @context_size(context) + rest.size
  }

  if rest.first() is some(:atom(atom)) { @onward_is_no_shorter(context, :atom(atom), rest[1..]) }
  if rest.first() is some(:symbol(symbol)) {
    @operand_is_no_shorter(:prefix(context, symbol), rest[1..])
  }

  if rest.first() is some(:open) { @operand_is_no_shorter(:group(context), rest[1..]) }
  if rest.first() is some(:close) and context is :call(outer, separator, callee, :empty) {
    @onward_is_no_shorter(outer, :call(separator, callee, :empty), rest[1..])
  }

  if rest.size > 0 and context is :call(outer, separator, callee, earlier) {
    if rest[0] is :symbol(symbol) {
      @operand_is_no_shorter(
        :call(outer, separator, callee, :more(earlier, :blank(symbol))),
        rest[1..],
      )
    }

    @onward_is_no_shorter(
      outer,
      :call(separator, callee, :more(earlier, :blank(separator))),
      rest[1..],
    )
  }
}

proof fn Table.onward_is_no_shorter<Symbol, Atom>(
  self,
  context: Context<Atom, Symbol>,
  term: Term<Atom, Symbol>,
  rest: [Token<Atom, Symbol>],
) {
  spec pull = @pull(rest, context.in_call())

  require @is_reachable(context)
  decreases (rest.size, context.depth())

  claim if @read_onward(context, term, rest) is some(whole) {
    @printed(whole).size <= @context_size(context) + @size_in(context, term, pull) + rest.size
  }

  if @hold(context) > pull {
    if context is :prefix(outer, symbol) {
      @onward_is_no_shorter(outer, :prefix(symbol, term), rest)
    }

    if context is :infix(outer, left, symbol) {
      @onward_is_no_shorter(outer, :infix(symbol, left, term), rest)
    }
  } else {
    // The term is a left operand, so any pair that it needs has already been paid for.
    if rest.first() is some(:symbol(symbol)) and pull > @hold(context) {
      @onward_is_no_shorter(context, :postfix(symbol, term), rest[1..])
      @operand_is_no_shorter(:infix(context, term, symbol), rest[1..])
    }

    // The same goes for a callee.
    if rest.first() is some(:open) and @calls is some(calls) and pull > @hold(context) {
      @operand_is_no_shorter(:call(context, calls.separator, term, :empty), rest[1..])
    }

    if rest.first() is some(:close) and context is :group(outer) {
      @onward_is_no_shorter(outer, term, rest[1..])
    }

    if rest.size > 0 and context is :call(outer, separator, callee, earlier) {
      @operand_is_no_shorter(:call(outer, separator, callee, :more(earlier, term)), rest[1..])
      @onward_is_no_shorter(outer, :call(separator, callee, :more(earlier, term)), rest[1..])
    }
  }
}

// Two terms can't stand for one node, if each node comes apart as it was built.
proof fn Table.built_is_described<Symbol, Atom, Node, E>(
  self,
  term: Term<Atom, Symbol>,
  other: Term<Atom, Symbol>,
  take_apart: fn(Node) -> Shape<Atom, Symbol, read Node> fails E,
  build: fn(take Shape<Atom, Symbol, Node>) -> Node,
) {
  require @keeps_parts(take_apart, build),
    @knows_argument(term),
    @printed(term).size <= Size.max_items(),
    describes(other, built(term, build), take_apart)
  decreases term.size()

  claim identical(term, other)

  if term is :prefix(_, inner) and other is :prefix(_, other_inner) {
    @built_is_described(inner, other_inner, take_apart, build)
  }

  if term is :postfix(_, inner) and other is :postfix(_, other_inner) {
    @built_is_described(inner, other_inner, take_apart, build)
  }

  if term is :infix(_, left, right) and other is :infix(_, other_left, other_right) {
    @built_is_described(left, other_left, take_apart, build)
    @built_is_described(right, other_right, take_apart, build)
  }

  if term is :call(separator, callee, arguments) and other is :call(_, other_callee, others) {
    @arguments_fit(separator, arguments, build)
    @built_is_described(callee, other_callee, take_apart, build)
    @built_are_described(separator, arguments, others, take_apart, build)
  }
}

proof fn Table.built_are_described<Symbol, Atom, Node, E>(
  self,
  separator: Symbol,
  arguments: Arguments<Atom, Symbol>,
  others: Arguments<Atom, Symbol>,
  take_apart: fn(Node) -> Shape<Atom, Symbol, read Node> fails E,
  build: fn(take Shape<Atom, Symbol, Node>) -> Node,
) {
  require @keeps_parts(take_apart, build),
    @knows_each(arguments),
    @printed_each(separator, arguments).size <= Size.max_items(),
    describes_each(others, built_each(arguments, build), take_apart)
  decreases arguments.size()

  claim identical(arguments, others)

  if arguments is :more(earlier, last) and others is :more(other_earlier, other_last) {
    @built_are_described(separator, earlier, other_earlier, take_apart, build)
    @built_is_described(last, other_last, take_apart, build)
  }
}

// There's a separator between each two arguments, so they fit in a list if their tokens do.
proof fn Table.arguments_fit<Symbol, Atom, Node>(
  self,
  separator: Symbol,
  arguments: Arguments<Atom, Symbol>,
  build: fn(take Shape<Atom, Symbol, Node>) -> Node,
) {
  claim built_each(arguments, build).size <= @printed_each(separator, arguments).size + 1

  if arguments is :more(earlier, _) { @arguments_fit(separator, earlier, build) }
}
