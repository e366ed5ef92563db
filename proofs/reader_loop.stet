// Why `parse` follows reading.stet: after each token, its stacks stand for the progress so far.

part of fixity

// The context that the reader's stacks stand for, given the operands that it has finished.
spec fn Table.context_of<Symbol, Atom>(
  self,
  waiting: [Waiting<Symbol>],
  openings: [Opening<Symbol>],
  lefts: [Term<Atom, Symbol>],
) -> Context<Atom, Symbol>? {
  decreases waiting.size

  claim if result is some(context) {
    if openings.last() is some(:call(separator, count)) {
      context.in_call() and @has(separator, :call) and count < lefts.size
    } else {
      not context.in_call()
    }
  }

  top = waiting.last()
    else return if lefts.is_empty() and openings.is_empty() { :outermost } else { none }
  below = waiting[..waiting.size - 1]
  match top {
    :group(_) => {
      opening = try openings.last()
      others = openings[..openings.size - 1]
      :call(separator, count) = opening else return :group(try @context_of(below, others, lefts))
      if not @has(separator, :call) or lefts.size <= count { return none }
      callee = lefts.size - count - 1
      outer = try @context_of(below, others, lefts[..callee])
      :call(outer, separator, lefts[callee], listed(lefts[callee + 1..]))
    }
    :prefix(symbol, power) => {
      if power != @prefix_power(symbol) { return none }
      :prefix(try @context_of(below, openings, lefts), symbol)
    }
    :infix(symbol, power) => {
      if power != @right_power(symbol) or lefts.is_empty() { return none }
      :infix(
        try @context_of(below, openings, lefts[..lefts.size - 1]),
        lefts[lefts.size - 1],
        symbol,
      )
    }
  }
}

// The progress that the reader's state stands for.
spec fn Table.progress_of<Symbol, Atom>(
  self,
  waiting: [Waiting<Symbol>],
  openings: [Opening<Symbol>],
  steps: [Step<Atom, Symbol>],
  has_operand: Bool,
) -> Progress<Atom, Symbol>? {
  terms = try terms_of(steps)
  if not has_operand {
    return Progress { context: try @context_of(waiting, openings, terms), operand: none }
  }

  operand = try terms.last()
  Progress { context: try @context_of(waiting, openings, terms[..terms.size - 1]), operand }
}

// Whether the reader is where these tokens lead.
spec fn Reader.has_read(self, operators: Table<Symbol>, tokens: [Token<Atom, Symbol>]) -> Bool {
  operators.progress(tokens) is some(progress)
    and identical(operators.progress_of(@waiting, @openings, @steps, @has_operand), some(progress))
    and groups_in(@waiting) == left_open(tokens)
    and @has_operand == not operators.wants_operand(tokens)
}

// Whether no open call has had more than this many arguments.
spec fn counts_at_most<Symbol>(openings: [Opening<Symbol>], limit: Int) -> Bool {
  every opening in openings {
    if opening is :call(_, count) { count <= limit }
  }
}

// Where each group on the stack was opened.
spec fn groups_in<Symbol>(waiting: [Waiting<Symbol>]) -> [Int] {
  top = waiting.last() else return []
  below = groups_in(waiting[..waiting.size - 1])
  if top is :group(at) { below + [at] } else { below }
}

// What `apply_stronger` leaves on the stack.
spec fn still_waiting<Symbol>(waiting: [Waiting<Symbol>], power: Int) -> [Waiting<Symbol>] {
  claim groups_in(result) == groups_in(waiting)

  top = waiting.last() else return waiting
  match top {
    :prefix(_, held) | :infix(_, held) if held > power =>
      still_waiting(waiting[..waiting.size - 1], power)
    else => waiting
  }
}

// What `apply_stronger` makes of the steps.
spec fn with_applied<Atom, Symbol>(
  steps: [Step<Atom, Symbol>],
  waiting: [Waiting<Symbol>],
  power: Int,
) -> [Step<Atom, Symbol>] {
  decreases waiting.size

  top = waiting.last() else return steps
  below = waiting[..waiting.size - 1]
  match top {
    :prefix(symbol, held) if held > power => with_applied(steps + [:prefix(symbol)], below, power)
    :infix(symbol, held) if held > power => with_applied(steps + [:infix(symbol)], below, power)
    else => steps
  }
}

// What `apply_stronger` does to the reader's state is to settle its operand.
proof fn Table.applying_settles<Symbol, Atom>(
  self,
  waiting: [Waiting<Symbol>],
  openings: [Opening<Symbol>],
  steps: [Step<Atom, Symbol>],
  power: Int,
) {
  decreases waiting.size

  claim if @progress_of(waiting, openings, steps, true) is some(before)
      and before.operand is some(operand) {
    (context, term) = @settled(before.context, operand, power)
    identical(
      @progress_of(
        still_waiting(waiting, power),
        openings,
        with_applied(steps, waiting, power),
        true,
      ),
      some(Progress { context, operand: term }),
    )
  }

  top = waiting.last() else return
  below = waiting[..waiting.size - 1]
  some(Progress { context: inner, operand: some(last) }) =
    @progress_of(waiting, openings, steps, true) else return

  // Each `prove` says what one operator's step does. The proof is slow without them.
  if top is :prefix(symbol, held) and held > power {
    prove inner is :prefix(outer, _)
      and identical(
        @progress_of(below, openings, steps + [:prefix(symbol)], true),
        some(Progress { context: outer, operand: :prefix(symbol, last) }),
      )
    @applying_settles(below, openings, steps + [:prefix(symbol)], power)
  }

  if top is :infix(symbol, held) and held > power {
    prove inner is :infix(outer, left, _)
      and identical(
        @progress_of(below, openings, steps + [:infix(symbol)], true),
        some(Progress { context: outer, operand: :infix(symbol, left, last) }),
      )
    @applying_settles(below, openings, steps + [:infix(symbol)], power)
  }
}
