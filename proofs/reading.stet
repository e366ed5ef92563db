// A recursive definition of reading, which the reader's loop is proved to follow.

part of fixity

// All that's to the left of an operand, from the inside out.
spec type Context<Atom, Symbol> =
  | outermost
  | group(Context<Atom, Symbol>)
  | prefix(Context<Atom, Symbol>, Symbol)
  | infix(Context<Atom, Symbol>, Term<Atom, Symbol>, Symbol)
  // A call's separator, its callee and its earlier arguments.
  | call(Context<Atom, Symbol>, Symbol, Term<Atom, Symbol>, Arguments<Atom, Symbol>)

spec fn Context.depth(self) -> Int {
  claim result >= 0

  match self {
    :outermost => 0
    :group(outer) | :prefix(outer, _) | :infix(outer, _, _) | :call(outer, _, _, _) =>
      outer.depth() + 1
  }
}

// Whether the innermost open parenthesis is a call's own.
spec fn Context.in_call(self) -> Bool {
  match self {
    :outermost | :group(_) => false
    :prefix(outer, _) | :infix(outer, _, _) => outer.in_call()
    :call(_, _, _, _) => true
  }
}

// How strongly an operand is held by what comes before it.
spec fn Table.hold<Symbol, Atom>(self, context: Context<Atom, Symbol>) -> Int {
  match context {
    :outermost | :group(_) | :call(_, _, _, _) => loosest
    :prefix(_, symbol) => @prefix_power(symbol)
    :infix(_, _, symbol) => @right_power(symbol)
  }
}

// How strongly an operand is pulled by what comes after it.
spec fn Table.pull<Symbol, Atom>(self, rest: [Token<Atom, Symbol>], in_call: Bool) -> Int {
  match rest.first() {
    some(:symbol(symbol)) if not (in_call and @has(symbol, :call)) => @left_power(symbol)
    some(:open) => @call_power()
    else => loosest
  }
}

// The whole expression, given that the rest starts with an operand.
spec fn Table.read_operand<Symbol, Atom>(
  self,
  context: Context<Atom, Symbol>,
  rest: [Token<Atom, Symbol>],
) -> Term<Atom, Symbol>? {
  decreases (rest.size, context.depth())

  match try rest.first() {
    :atom(atom) => @read_onward(context, :atom(atom), rest[1..])
    :symbol(symbol) => if @prefixes.has(symbol) {
      @read_operand(:prefix(context, symbol), rest[1..])
    } else if context is :call(outer, separator, callee, earlier) and @has(symbol, :blank) {
      @read_operand(:call(outer, separator, callee, :more(earlier, :blank(symbol))), rest[1..])
    } else {
      none
    }
    :open => @read_operand(:group(context), rest[1..])
    :close => if context is :call(outer, separator, callee, :empty) {
      @read_onward(outer, :call(separator, callee, :empty), rest[1..])
    } else if context is :call(outer, separator, callee, earlier) and @has(separator, :blank) {
      @read_onward(outer, :call(separator, callee, :more(earlier, :blank(separator))), rest[1..])
    } else {
      none
    }
  }
}

// The whole expression, given that the rest follows this term.
spec fn Table.read_onward<Symbol, Atom>(
  self,
  context: Context<Atom, Symbol>,
  term: Term<Atom, Symbol>,
  rest: [Token<Atom, Symbol>],
) -> Term<Atom, Symbol>? {
  decreases (rest.size, context.depth())

  if @hold(context) > @pull(rest, context.in_call()) {
    return match context {
      :prefix(outer, symbol) => @read_onward(outer, :prefix(symbol, term), rest)
      :infix(outer, left, symbol) => @read_onward(outer, :infix(symbol, left, term), rest)
      :outermost | :group(_) | :call(_, _, _, _) => none
    }
  }

  token = rest.first() else return if context is :outermost { term } else { none }
  match token {
    :symbol(symbol) if context.in_call() and @has(symbol, :call) => {
      :call(outer, separator, callee, earlier) = context else return none
      @read_operand(:call(outer, separator, callee, :more(earlier, term)), rest[1..])
    }
    :symbol(symbol) => {
      follower = try @followers.get(symbol)
      if @hold(context) == follower.left { return none }
      if follower.right is none {
        return @read_onward(context, :postfix(symbol, term), rest[1..])
      }

      @read_operand(:infix(context, term, symbol), rest[1..])
    }
    :open => {
      calls = try @calls
      if @hold(context) == calls.power { return none }
      @read_operand(:call(context, calls.separator, term, :empty), rest[1..])
    }
    :close => match context {
      :group(outer) => @read_onward(outer, term, rest[1..])
      :call(outer, separator, callee, earlier) =>
        @read_onward(outer, :call(separator, callee, :more(earlier, term)), rest[1..])
      else => none
    }
    :atom(_) => none
  }
}

spec fn Table.reading<Symbol, Atom>(self, tokens: [Token<Atom, Symbol>]) -> Term<Atom, Symbol>? {
  @read_operand(:outermost, tokens)
}

// Whether the rest begins with a token that can come after these arguments. A closing parenthesis
// can't come after a lone blank, since that call would have no arguments.
spec fn can_follow<Atom, Symbol>(
  separator: Symbol,
  arguments: Arguments<Atom, Symbol>,
  rest: [Token<Atom, Symbol>],
) -> Bool {
  rest.first() is some(token)
    and (identical(token, :symbol(separator))
      or (token is :close and not arguments.is_lone_blank()))
}

// An argument with no tokens is read as if a blank had just ended.
proof fn Table.nothing_is_a_blank<Symbol, Atom>(
  self,
  context: Context<Atom, Symbol>,
  rest: [Token<Atom, Symbol>],
) {
  claim if context is :call(_, separator, _, earlier)
      and @has(separator, :blank)
      and can_follow(separator, :more(earlier, :blank(separator)), rest) {
    identical(@read_operand(context, rest), @read_onward(context, :blank(separator), rest))
  }
}

// How far some tokens get: a context, and the operand in it if they end with one.
spec data Progress<Atom, Symbol> { context: Context<Atom, Symbol>, operand: Term<Atom, Symbol>? }

// Gives a term to each operator before it that holds it more strongly than `pull`.
spec fn Table.settled<Symbol, Atom>(
  self,
  context: Context<Atom, Symbol>,
  term: Term<Atom, Symbol>,
  pull: Int,
) -> (Context<Atom, Symbol>, Term<Atom, Symbol>) {
  decreases context.depth()

  claim if pull >= loosest { @hold(result.0) <= pull }
  claim result.0.in_call() == context.in_call()

  match context {
    :prefix(outer, symbol) if @hold(context) > pull => @settled(outer, :prefix(symbol, term), pull)
    :infix(outer, left, symbol) if @hold(context) > pull =>
      @settled(outer, :infix(symbol, left, term), pull)
    else => (context, term)
  }
}

// The progress after one more token, or none if it can't come next.
spec fn Table.advanced<Symbol, Atom>(
  self,
  progress: Progress<Atom, Symbol>,
  token: Token<Atom, Symbol>,
) -> Progress<Atom, Symbol>? {
  operand = progress.operand else return match token {
    :atom(atom) => Progress { context: progress.context, operand: :atom(atom) }
    :symbol(symbol) if @prefixes.has(symbol) => Progress {
      context: :prefix(progress.context, symbol),
      operand: none,
    }
    :symbol(symbol)
      if progress.context is :call(outer, separator, callee, earlier)
        and @has(symbol, :blank) => Progress {
          context: :call(outer, separator, callee, :more(earlier, :blank(symbol))),
          operand: none,
        }
    :open => Progress { context: :group(progress.context), operand: none }
    :close if progress.context is :call(outer, separator, callee, :empty) => Progress {
      context: outer,
      operand: :call(separator, callee, :empty),
    }
    :close
      if progress.context is :call(outer, separator, callee, earlier)
        and @has(separator, :blank) => Progress {
          context: outer,
          operand: :call(separator, callee, :more(earlier, :blank(separator))),
        }
    :symbol(_) | :close => none
  }

  (context, term) = @settled(progress.context, operand, @pull([token], progress.context.in_call()))
  match token {
    :symbol(symbol) if context.in_call() and @has(symbol, :call) => {
      :call(outer, separator, callee, earlier) = context else return none
      Progress { context: :call(outer, separator, callee, :more(earlier, term)), operand: none }
    }
    :symbol(symbol) => {
      follower = try @followers.get(symbol)
      if @hold(context) == follower.left { return none }
      if follower.right is none { return Progress { context, operand: :postfix(symbol, term) } }
      Progress { context: :infix(context, term, symbol), operand: none }
    }
    :open => {
      calls = try @calls
      if @hold(context) == calls.power { return none }
      Progress { context: :call(context, calls.separator, term, :empty), operand: none }
    }
    :close => match context {
      :group(outer) => Progress { context: outer, operand: term }
      :call(outer, separator, callee, earlier) => Progress {
        context: outer,
        operand: :call(separator, callee, :more(earlier, term)),
      }
      else => none
    }
    :atom(_) => none
  }
}

spec fn Table.progress<Symbol, Atom>(
  self,
  tokens: [Token<Atom, Symbol>],
) -> Progress<Atom, Symbol>? {
  token = tokens.last() else return Progress { context: :outermost, operand: none }
  @advanced(try @progress(tokens[..tokens.size - 1]), token)
}

// The whole expression, given that the rest follows this progress.
spec fn Table.resumed<Symbol, Atom>(
  self,
  progress: Progress<Atom, Symbol>?,
  rest: [Token<Atom, Symbol>],
) -> Term<Atom, Symbol>? {
  Progress { context, operand } = try progress
  if operand is some(term) {
    @read_onward(context, term, rest)
  } else {
    @read_operand(context, rest)
  }
}

proof fn Table.settling_keeps<Symbol, Atom>(
  self,
  context: Context<Atom, Symbol>,
  term: Term<Atom, Symbol>,
  rest: [Token<Atom, Symbol>],
) {
  spec after = @settled(context, term, @pull(rest, context.in_call()))

  decreases context.depth()

  claim identical(@read_onward(after.0, after.1, rest), @read_onward(context, term, rest))

  if context is :prefix(outer, symbol) { @settling_keeps(outer, :prefix(symbol, term), rest) }
  if context is :infix(outer, left, symbol) {
    @settling_keeps(outer, :infix(symbol, left, term), rest)
  }
}

proof fn Table.advancing_keeps<Symbol, Atom>(
  self,
  progress: Progress<Atom, Symbol>,
  token: Token<Atom, Symbol>,
  rest: [Token<Atom, Symbol>],
) {
  claim identical(@resumed(@advanced(progress, token), rest), @resumed(progress, [token] + rest))

  prove identical(([token] + rest)[1..], rest)

  if progress.operand is some(term) { @settling_keeps(progress.context, term, [token] + rest) }
}

// Reading can stop after any tokens, and go on from their progress.
proof fn Table.reading_resumes<Symbol, Atom>(
  self,
  tokens: [Token<Atom, Symbol>],
  rest: [Token<Atom, Symbol>],
) {
  decreases tokens.size

  claim identical(@reading(tokens + rest), @resumed(@progress(tokens), rest))

  if tokens.last() is some(token) {
    earlier = tokens[..tokens.size - 1]
    @reading_resumes(earlier, [token] + rest)
    if @progress(earlier) is some(progress) { @advancing_keeps(progress, token, rest) }
  }
}

proof fn Table.start_can_begin<Symbol, Atom>(self, tokens: [Token<Atom, Symbol>], count: Int) {
  require 0 <= count <= tokens.size

  claim if @can_begin(tokens) { @can_begin(tokens[..count]) }

  if count < tokens.size { @start_can_begin(tokens[..tokens.size - 1], count) }
}

// The context that the reader's stacks stand for, given the operands that it has finished.
spec fn Table.context_of<Symbol, Atom>(
  self,
  waiting: [Waiting<Symbol>],
  openings: [Opening<Symbol>],
  lefts: [Term<Atom, Symbol>],
) -> Context<Atom, Symbol>? {
  decreases waiting.size

  claim if result is some(context) {
    if openings.last() is some(:call(separator, count)) {
      context.in_call() and @has(separator, :call) and count < lefts.size
    } else {
      not context.in_call()
    }
  }

  top = waiting.last()
    else return if lefts.is_empty() and openings.is_empty() { :outermost } else { none }
  below = waiting[..waiting.size - 1]
  match top {
    :group(_) => {
      opening = try openings.last()
      others = openings[..openings.size - 1]
      :call(separator, count) = opening else return :group(try @context_of(below, others, lefts))
      if not @has(separator, :call) or lefts.size <= count { return none }
      callee = lefts.size - count - 1
      outer = try @context_of(below, others, lefts[..callee])
      :call(outer, separator, lefts[callee], listed(lefts[callee + 1..]))
    }
    :prefix(symbol, power) => {
      if power != @prefix_power(symbol) { return none }
      :prefix(try @context_of(below, openings, lefts), symbol)
    }
    :infix(symbol, power) => {
      if power != @right_power(symbol) or lefts.is_empty() { return none }
      :infix(
        try @context_of(below, openings, lefts[..lefts.size - 1]),
        lefts[lefts.size - 1],
        symbol,
      )
    }
  }
}

// The progress that the reader's state stands for.
spec fn Table.progress_of<Symbol, Atom>(
  self,
  waiting: [Waiting<Symbol>],
  openings: [Opening<Symbol>],
  steps: [Step<Atom, Symbol>],
  has_operand: Bool,
) -> Progress<Atom, Symbol>? {
  terms = try terms_of(steps)
  if not has_operand {
    return Progress { context: try @context_of(waiting, openings, terms), operand: none }
  }

  operand = try terms.last()
  Progress { context: try @context_of(waiting, openings, terms[..terms.size - 1]), operand }
}

// Whether the reader is where these tokens lead.
spec fn Reader.has_read(self, operators: Table<Symbol>, tokens: [Token<Atom, Symbol>]) -> Bool {
  operators.progress(tokens) is some(progress)
    and identical(operators.progress_of(@waiting, @openings, @steps, @has_operand), some(progress))
    and groups_in(@waiting) == left_open(tokens)
    and @has_operand == not operators.wants_operand(tokens)
}

// Whether no open call has had more than this many arguments.
spec fn counts_at_most<Symbol>(openings: [Opening<Symbol>], limit: Int) -> Bool {
  every opening in openings {
    if opening is :call(_, count) { count <= limit }
  }
}

// Where each group on the stack was opened.
spec fn groups_in<Symbol>(waiting: [Waiting<Symbol>]) -> [Int] {
  top = waiting.last() else return []
  below = groups_in(waiting[..waiting.size - 1])
  if top is :group(at) { below + [at] } else { below }
}

// What `apply_stronger` leaves on the stack.
spec fn still_waiting<Symbol>(waiting: [Waiting<Symbol>], power: Int) -> [Waiting<Symbol>] {
  claim groups_in(result) == groups_in(waiting)

  top = waiting.last() else return waiting
  match top {
    :prefix(_, held) | :infix(_, held) if held > power =>
      still_waiting(waiting[..waiting.size - 1], power)
    else => waiting
  }
}

// What `apply_stronger` makes of the steps.
spec fn with_applied<Atom, Symbol>(
  steps: [Step<Atom, Symbol>],
  waiting: [Waiting<Symbol>],
  power: Int,
) -> [Step<Atom, Symbol>] {
  decreases waiting.size

  top = waiting.last() else return steps
  below = waiting[..waiting.size - 1]
  match top {
    :prefix(symbol, held) if held > power => with_applied(steps + [:prefix(symbol)], below, power)
    :infix(symbol, held) if held > power => with_applied(steps + [:infix(symbol)], below, power)
    else => steps
  }
}

// What `apply_stronger` does to the reader's state is to settle its operand.
proof fn Table.applying_settles<Symbol, Atom>(
  self,
  waiting: [Waiting<Symbol>],
  openings: [Opening<Symbol>],
  steps: [Step<Atom, Symbol>],
  power: Int,
) {
  decreases waiting.size

  claim if @progress_of(waiting, openings, steps, true) is some(before)
      and before.operand is some(operand) {
    (context, term) = @settled(before.context, operand, power)
    identical(
      @progress_of(
        still_waiting(waiting, power),
        openings,
        with_applied(steps, waiting, power),
        true,
      ),
      some(Progress { context, operand: term }),
    )
  }

  top = waiting.last() else return
  below = waiting[..waiting.size - 1]
  some(Progress { context: inner, operand: some(last) }) =
    @progress_of(waiting, openings, steps, true) else return

  // Each `prove` says what one operator's step does. The proof is slow without them.
  if top is :prefix(symbol, held) and held > power {
    prove inner is :prefix(outer, _)
      and identical(
        @progress_of(below, openings, steps + [:prefix(symbol)], true),
        some(Progress { context: outer, operand: :prefix(symbol, last) }),
      )
    @applying_settles(below, openings, steps + [:prefix(symbol)], power)
  }

  if top is :infix(symbol, held) and held > power {
    prove inner is :infix(outer, left, _)
      and identical(
        @progress_of(below, openings, steps + [:infix(symbol)], true),
        some(Progress { context: outer, operand: :infix(symbol, left, last) }),
      )
    @applying_settles(below, openings, steps + [:infix(symbol)], power)
  }
}

proof fn listed_are_built<Atom, Symbol, Node, E>(
  terms: [Term<Atom, Symbol>],
  nodes: [Node],
  build: fn(take Shape<Atom, Symbol, Node>) -> Node fails E,
) {
  require terms.size == nodes.size, every i, term in terms { is_built(term, nodes[i], build) }

  claim identical(built_each(listed(terms), build), nodes)

  if terms.size > 0 {
    listed_are_built(terms[..terms.size - 1], nodes[..nodes.size - 1], build)
  }
}

proof fn listed_can_be_built<Atom, Symbol, Node, E>(
  terms: [Term<Atom, Symbol>],
  build: fn(take Shape<Atom, Symbol, Node>) -> Node fails E,
) {
  claim if built_each(listed(terms), build) succeeds {
    every term in terms { built(term, build) succeeds }
  }

  if terms.size > 0 { listed_can_be_built(terms[..terms.size - 1], build) }
}

// If the terms that some steps make can be built, so can those of the steps at their start.
proof fn start_can_be_built<Atom, Symbol, Node, E>(
  steps: [Step<Atom, Symbol>],
  count: Int,
  build: fn(take Shape<Atom, Symbol, Node>) -> Node fails E,
) {
  require 0 <= count <= steps.size

  claim if terms_of(steps) is some(terms)
      and (every term in terms { built(term, build) succeeds }) {
    terms_of(steps[..count]) is some(earlier)
      and every term in earlier { built(term, build) succeeds }
  }

  if count < steps.size { start_can_be_built(steps[..steps.size - 1], count, build) }
  listed_can_be_built(last_arguments(steps), build)
}
