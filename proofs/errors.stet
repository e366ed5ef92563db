// What's true wherever a reader can get to, and why an expression can be completed from there.

part of fixity

spec fn Context.groups(self) -> Int {
  claim result >= 0

  match self {
    :outermost => 0
    :group(outer) | :call(outer, _, _, _) => outer.groups() + 1
    :prefix(outer, _) | :infix(outer, _, _) => outer.groups()
  }
}

spec fn Table.knows_context<Symbol, Atom>(self, context: Context<Atom, Symbol>) -> Bool {
  match context {
    :outermost => true
    :group(outer) => @knows_context(outer)
    :prefix(outer, symbol) => @knows_context(outer) and @has(symbol, :prefix)
    :infix(outer, left, symbol) => @knows_context(outer) and @knows(left) and @has(symbol, :infix)
    :call(outer, separator, callee, earlier) =>
      @knows_context(outer) and @has(separator, :call) and @knows(callee) and @knows_each(earlier)
  }
}

proof fn Table.settled_is_known<Symbol, Atom>(
  self,
  context: Context<Atom, Symbol>,
  term: Term<Atom, Symbol>,
  pull: Int,
) {
  spec after = @settled(context, term, pull)

  require @knows_context(context), @knows(term)
  decreases context.depth()

  claim @knows_context(after.0), @knows(after.1), after.0.groups() == context.groups()

  if context is :prefix(outer, symbol) { @settled_is_known(outer, :prefix(symbol, term), pull) }
  if context is :infix(outer, left, symbol) {
    @settled_is_known(outer, :infix(symbol, left, term), pull)
  }
}

// Progress has only the table's operators, and agrees with the tokens about what's missing.
proof fn Table.progress_is_known<Symbol, Atom>(self, tokens: [Token<Atom, Symbol>]) {
  decreases tokens.size

  claim if @progress(tokens) is some(Progress { context, operand }) {
    @knows_context(context)
      and context.groups() == left_open(tokens).size
      and (operand is none) == @wants_operand(tokens)
      and if operand is some(term) { @knows(term) }
  }

  if tokens.last() is some(token) {
    earlier = tokens[..tokens.size - 1]
    @progress_is_known(earlier)
    if @progress(earlier) is some(progress) and progress.operand is some(term) {
      @settled_is_known(progress.context, term, @pull([token], progress.context.in_call()))
    }
  }
}

proof fn Table.reading_is_known<Symbol, Atom>(self, tokens: [Token<Atom, Symbol>]) {
  claim if @reading(tokens) is some(whole) { @knows(whole) }

  @reading_resumes(tokens, [])
  @progress_is_known(tokens)
  if @progress(tokens) is some(progress) and progress.operand is some(term) {
    @settling_keeps(progress.context, term, [])
    @settled_is_known(progress.context, term, loosest)
  }
}

proof fn Table.closing_reads<Symbol, Atom>(
  self,
  context: Context<Atom, Symbol>,
  term: Term<Atom, Symbol>,
) {
  require @knows_context(context)
  decreases context.depth()

  claim @read_onward(context, term, closes<Atom, Symbol>(context.groups())) is not none

  if context is :group(outer) { @closing_reads(outer, term) }
  if context is :prefix(outer, symbol) { @closing_reads(outer, :prefix(symbol, term)) }
  if context is :infix(outer, left, symbol) { @closing_reads(outer, :infix(symbol, left, term)) }
  if context is :call(outer, separator, callee, earlier) {
    @closing_reads(outer, :call(separator, callee, :more(earlier, term)))
  }
}

proof fn Table.completed_reads<Symbol, Atom>(self, tokens: [Token<Atom, Symbol>], atom: Atom) {
  claim if @can_begin(tokens) { @reading(@completed(tokens, atom)) is not none }

  @progress_is_known(tokens)
  if @progress(tokens) is some(Progress { context, operand }) {
    @closing_reads(context, operand else :atom(atom))
    @reading_resumes(tokens, closes<Atom, Symbol>(context.groups()))
    @reading_resumes(tokens, [:atom(atom)] + closes<Atom, Symbol>(context.groups()))
  }
}
