// Why no shorter tokens read as the same tree. At each point of any reading, printing what has been
// read would take no more tokens than the reader has used up.

part of fixity

// How many tokens the printer needs for a term, between neighbors of these powers.
spec fn Table.size_between<Symbol, Atom>(
  self,
  term: Term<Atom, Symbol>,
  hold: Int,
  pull: Int,
) -> Int {
  @printed(term).size + if @left_edge(term) <= hold or @right_edge(term) <= pull { 2 } else { 0 }
}

spec fn Table.context_size<Symbol, Atom>(self, context: Context<Atom, Symbol>) -> Int {
  match context {
    :outermost | :call(_, _, _, _) => 0
    :group(outer) | :prefix(outer, _) => @context_size(outer) + 1
    :infix(outer, left, symbol) =>
      @context_size(outer) + @size_between(left, @hold(outer), @left_power(symbol)) + 1
  }
}

// Whether each infix operator won its left operand, as it has in any context that a reader reaches.
spec fn Table.is_reachable<Symbol, Atom>(self, context: Context<Atom, Symbol>) -> Bool {
  match context {
    :outermost | :call(_, _, _, _) => true
    :group(outer) | :prefix(outer, _) => @is_reachable(outer)
    :infix(outer, _, symbol) => @is_reachable(outer) and @left_power(symbol) > @hold(outer)
  }
}

proof fn Table.operand_is_no_shorter<Symbol, Atom>(
  self,
  context: Context<Atom, Symbol>,
  rest: [Token<Atom, Symbol>],
) {
  require @is_reachable(context)
  decreases (rest.size, context.depth())

  claim if @read_operand(context, rest) is some(whole) {
    @printed(whole).size <= @context_size(context) + rest.size
  }

  if rest.first() is some(:atom(atom)) { @onward_is_no_shorter(context, :atom(atom), rest[1..]) }
  if rest.first() is some(:symbol(symbol)) {
    @operand_is_no_shorter(:prefix(context, symbol), rest[1..])
  }

  if rest.first() is some(:open) { @operand_is_no_shorter(:group(context), rest[1..]) }
}

proof fn Table.onward_is_no_shorter<Symbol, Atom>(
  self,
  context: Context<Atom, Symbol>,
  term: Term<Atom, Symbol>,
  rest: [Token<Atom, Symbol>],
) {
  require @is_reachable(context)
  decreases (rest.size, context.depth())

  claim if @read_onward(context, term, rest) is some(whole) {
    @printed(whole).size
      <= @context_size(context)
        + @size_between(term, @hold(context), @pull(rest, context.in_call()))
        + rest.size
  }

  if @hold(context) > @pull(rest, context.in_call()) {
    if context is :prefix(outer, symbol) {
      @onward_is_no_shorter(outer, :prefix(symbol, term), rest)
    }

    if context is :infix(outer, left, symbol) {
      @onward_is_no_shorter(outer, :infix(symbol, left, term), rest)
    }
  } else {
    if rest.first() is some(:symbol(symbol)) and @pull(rest, context.in_call()) > @hold(context) {
      @onward_is_no_shorter(context, :postfix(symbol, term), rest[1..])
      @operand_is_no_shorter(:infix(context, term, symbol), rest[1..])
    }

    if rest.first() is some(:close) and context is :group(outer) {
      @onward_is_no_shorter(outer, term, rest[1..])
    }
  }
}

// Two terms can't stand for one node, if each node comes apart as it was built.
proof fn Table.built_is_described<Symbol, Atom, Node>(
  self,
  term: Term<Atom, Symbol>,
  other: Term<Atom, Symbol>,
  take_apart: fn(Node) -> Shape<Atom, Symbol, read Node>,
  build: fn(take Shape<Atom, Symbol, Node>) -> Node,
) {
  require @keeps_parts(take_apart, build),
    @knows(term),
    describes(other, built(term, build), take_apart)

  claim identical(term, other)

  if term is :prefix(_, inner) and other is :prefix(_, other_inner) {
    @built_is_described(inner, other_inner, take_apart, build)
  }

  if term is :postfix(_, inner) and other is :postfix(_, other_inner) {
    @built_is_described(inner, other_inner, take_apart, build)
  }

  if term is :infix(_, left, right) and other is :infix(_, other_left, other_right) {
    @built_is_described(left, other_left, take_apart, build)
    @built_is_described(right, other_right, take_apart, build)
  }
}
