// Reading restated a token at a time, and why that agrees with reading.stet.

part of fixity

// How far some tokens get: a context, and the operand in it if they end with one.
spec data Progress<Atom, Symbol> { context: Context<Atom, Symbol>, operand: Term<Atom, Symbol>? }

// Gives a term to each operator before it that holds it more strongly than `pull`.
spec fn Table.settled<Symbol, Atom>(
  self,
  context: Context<Atom, Symbol>,
  term: Term<Atom, Symbol>,
  pull: Int,
) -> (Context<Atom, Symbol>, Term<Atom, Symbol>) {
  decreases context.depth()

  claim if pull >= loosest { @hold(result.0) <= pull }
  claim result.0.in_call() == context.in_call()

  match context {
    :prefix(outer, symbol) if @hold(context) > pull => @settled(outer, :prefix(symbol, term), pull)
    :infix(outer, left, symbol) if @hold(context) > pull =>
      @settled(outer, :infix(symbol, left, term), pull)
    else => (context, term)
  }
}

// The progress after one more token, or none if it can't come next.
spec fn Table.advanced<Symbol, Atom>(
  self,
  progress: Progress<Atom, Symbol>,
  token: Token<Atom, Symbol>,
) -> Progress<Atom, Symbol>? {
  operand = progress.operand else return match token {
    :atom(atom) => Progress { context: progress.context, operand: :atom(atom) }
    :symbol(symbol) if @prefixes.has(symbol) => Progress {
      context: :prefix(progress.context, symbol),
      operand: none,
    }
    :symbol(symbol)
      if progress.context is :call(outer, separator, callee, earlier)
        and @has(symbol, :blank) => Progress {
          context: :call(outer, separator, callee, :more(earlier, :blank(symbol))),
          operand: none,
        }
    :open => Progress { context: :group(progress.context), operand: none }
    :close if progress.context is :call(outer, separator, callee, :empty) => Progress {
      context: outer,
      operand: :call(separator, callee, :empty),
    }
    :close
      if progress.context is :call(outer, separator, callee, earlier)
        and @has(separator, :blank) => Progress {
          context: outer,
          operand: :call(separator, callee, :more(earlier, :blank(separator))),
        }
    :symbol(_) | :close => none
  }

  (context, term) = @settled(progress.context, operand, @pull([token], progress.context.in_call()))
  match token {
    :symbol(symbol) if context.in_call() and @has(symbol, :call) => {
      :call(outer, separator, callee, earlier) = context else return none
      Progress { context: :call(outer, separator, callee, :more(earlier, term)), operand: none }
    }
    :symbol(symbol) => {
      follower = try @followers.get(symbol)
      if @hold(context) == follower.left { return none }
      if follower.right is none { return Progress { context, operand: :postfix(symbol, term) } }
      Progress { context: :infix(context, term, symbol), operand: none }
    }
    :open => {
      calls = try @calls
      if @hold(context) == calls.power { return none }
      Progress { context: :call(context, calls.separator, term, :empty), operand: none }
    }
    :close => match context {
      :group(outer) => Progress { context: outer, operand: term }
      :call(outer, separator, callee, earlier) => Progress {
        context: outer,
        operand: :call(separator, callee, :more(earlier, term)),
      }
      else => none
    }
    :atom(_) => none
  }
}

spec fn Table.progress<Symbol, Atom>(
  self,
  tokens: [Token<Atom, Symbol>],
) -> Progress<Atom, Symbol>? {
  token = tokens.last() else return Progress { context: :outermost, operand: none }
  @advanced(try @progress(tokens[..tokens.size - 1]), token)
}

// The whole expression, given that the rest follows this progress.
spec fn Table.resumed<Symbol, Atom>(
  self,
  progress: Progress<Atom, Symbol>?,
  rest: [Token<Atom, Symbol>],
) -> Term<Atom, Symbol>? {
  Progress { context, operand } = try progress
  if operand is some(term) {
    @read_onward(context, term, rest)
  } else {
    @read_operand(context, rest)
  }
}

proof fn Table.settling_keeps<Symbol, Atom>(
  self,
  context: Context<Atom, Symbol>,
  term: Term<Atom, Symbol>,
  rest: [Token<Atom, Symbol>],
) {
  spec after = @settled(context, term, @pull(rest, context.in_call()))

  decreases context.depth()

  claim identical(@read_onward(after.0, after.1, rest), @read_onward(context, term, rest))

  if context is :prefix(outer, symbol) { @settling_keeps(outer, :prefix(symbol, term), rest) }
  if context is :infix(outer, left, symbol) {
    @settling_keeps(outer, :infix(symbol, left, term), rest)
  }
}

proof fn Table.advancing_keeps<Symbol, Atom>(
  self,
  progress: Progress<Atom, Symbol>,
  token: Token<Atom, Symbol>,
  rest: [Token<Atom, Symbol>],
) {
  claim identical(@resumed(@advanced(progress, token), rest), @resumed(progress, [token] + rest))

  prove identical(([token] + rest)[1..], rest)

  if progress.operand is some(term) { @settling_keeps(progress.context, term, [token] + rest) }
}

// Reading can stop after any tokens, and go on from their progress.
proof fn Table.reading_resumes<Symbol, Atom>(
  self,
  tokens: [Token<Atom, Symbol>],
  rest: [Token<Atom, Symbol>],
) {
  decreases tokens.size

  claim identical(@reading(tokens + rest), @resumed(@progress(tokens), rest))

  if tokens.last() is some(token) {
    earlier = tokens[..tokens.size - 1]
    @reading_resumes(earlier, [token] + rest)
    if @progress(earlier) is some(progress) { @advancing_keeps(progress, token, rest) }
  }
}

proof fn Table.start_can_begin<Symbol, Atom>(self, tokens: [Token<Atom, Symbol>], count: Int) {
  require 0 <= count <= tokens.size

  claim if @can_begin(tokens) { @can_begin(tokens[..count]) }

  if count < tokens.size { @start_can_begin(tokens[..tokens.size - 1], count) }
}
