// The reader. It climbs precedence with a stack of its own, and then builds the user's tree.

part of fixity

// The tokens aren't an expression. `at` is the index of the offending token, or the number of
// tokens if they ended too soon.
pub data ReadError { at: Size, problem: Problem }

// What's wrong at that token. A `message` is worded to stand beside a pointer to it.
pub table Problem   | message: Str {
  expected_operand  | "expected an operand"
  expected_operator | "expected an infix or postfix operator"
  unknown_symbol    | "this symbol isn't an operator"
  chained           | "this operator doesn't associate, so it needs parentheses"
  unopened          | "this parenthesis was never opened"
  unclosed          | "this parenthesis is never closed"
  stray_separator   | "this separator belongs between a call's arguments"
}

ReadError is Shown {
  fn text(self) -> Text { "at token {@at}: {@problem.message}" }
}

// Reads all of the tokens as one expression. `build` makes each node from operands that it made
// earlier, and isn't called at all unless the tokens are well formed. If it fails, so does this.
// So if `build` reads other tokens, have it turn their ReadError into a failure of its own type.
// Otherwise that error would seem to be about these tokens, and the claims here wouldn't hold.
pub fn Table.read<Symbol, Atom: Owned + Copy, Node, E>(
  self,
  tokens: [Token<Atom, Symbol>],
  build: fn(take Shape<Atom, Symbol, Node>) -> Node fails E,
) -> Node fails ReadError | E {
  claim never panics  // Unless `build` does.
  claim (fails ReadError) == (@reading(tokens) is none)
  claim if succeeds {
    @reading(tokens) is some(term) and is_built(term, result, build)
  }

  // Well-formed tokens are only refused if `build` refuses one of their own nodes.
  claim if @reading(tokens) is some(term) and built(term, build) succeeds { succeeds }

  claim if fails ReadError(error) { error.at <= tokens.size and @is_error_for(tokens, error) }

  assemble(@parse(tokens), build)
}

// What has been read, and is waiting for the operand on its right to end. Each stands for one call
// in a recursive reader. A group has the index of its opening parenthesis, which may be a call's.
type Waiting<Symbol> = group(Size) | prefix(Symbol, Power) | infix(Symbol, Power)

// What a parenthesis began. A call has its separator, and the number of arguments that have ended.
type Opening<Symbol> = operand | call(Symbol, Size)

type Reader<Atom: Owned + Copy, Symbol: Key + Owned + Copy> {
  steps: List<Step<Atom, Symbol>> = [],
  waiting: List<Waiting<Symbol>> = [],
  // There's one for each waiting group. It's kept apart, so that the innermost needs no search.
  openings: List<Opening<Symbol>> = [],
  has_operand: Bool = false,
}

fn Table.parse<Symbol, Atom: Owned + Copy>(
  self,
  tokens: [Token<Atom, Symbol>],
) -> List<Step<Atom, Symbol>> fails ReadError {
  claim terminates
  claim never panics
  claim fails == (@reading(tokens) is none)
  claim if succeeds { identical(term_of(result), @reading(tokens)) }
  claim if fails error { @is_error_for(tokens, error) }

  var reader = Reader<Atom, Symbol> {}
  for at in 0..tokens.size {
    invariant reader.has_read(self, tokens[..at])

    // This is why `one_more` can't panic. The proof of that is slow without it.
    invariant counts_at_most(reader.openings, at)

    proof @reading_resumes(tokens[..at + 1], tokens[at + 1..])
    proof @start_can_begin(tokens, at + 1)
    if reader.has_operand {
      reader.follow_operand(self, tokens, at)
    } else {
      reader.start_operand(self, tokens, at)
    }
  }

  proof @reading_resumes(tokens, [])
  if not reader.has_operand {
    fail ReadError { at: tokens.size, problem: :expected_operand }
  }

  proof @applying_settles(reader.waiting, reader.openings, reader.steps, loosest)
  proof if @progress(tokens) is some(progress) and progress.operand is some(term) {
    @settling_keeps(progress.context, term, [])
  }

  apply_stronger(loosest, edit reader.waiting, edit reader.steps)
  if reader.waiting.last() is some(:group(at)) { fail ReadError { at, problem: :unclosed } }
  reader.steps
}

// Reads a token where an operand has to start.
fn Reader.start_operand(
  edit self,
  operators: Table<Symbol>,
  tokens: [Token<Atom, Symbol>],
  at: Size,
) fails ReadError {
  require at < tokens.size, not @has_operand

  claim if counts_at_most(old @openings, at) { counts_at_most(@openings, at + 1) }
  claim if (old self).has_read(operators, tokens[..at]) {
    if fails error {
      not operators.can_begin(tokens[..at + 1])
        and error == ReadError { at, problem: operators.problem_with(tokens[..at], tokens[at]) }
    } else {
      @has_read(operators, tokens[..at + 1])
    }
  }

  // The arms for each kind of token stay together, since they're slower apart.
  match tokens[at] {
    :atom(atom) => {
      @steps.push(:atom(atom))
      @has_operand = true
    }
    :symbol(symbol) if operators.prefixes.get(symbol) is some(power) =>
      @waiting.push(:prefix(symbol, power))
    // An argument that ends where it starts is a blank, as in `f(, a)`.
    :symbol(symbol) if @earlier_arguments() is not none and operators.allows_blank(symbol) =>
      @add_blank(symbol)
    :symbol(symbol) => fail operators.misplaced(symbol, at, :expected_operand)
    :open => @open_group(at, :operand)
    // `f()` has no arguments, even where blanks are allowed.
    :close if @earlier_arguments() == 0 => @close_group()
    // After a separator, the last argument can be a blank too, as in `f(a,)`.
    :close
        if @earlier_arguments() is not none
          and operators.calls is some(calls)
          and calls.allows_blanks => {
      @add_blank(calls.separator)
      @close_group()
    }
    :close => fail ReadError { at, problem: :expected_operand }
  }
}

// If the operand that has to start would begin an argument, this returns the number before it.
fn Reader.earlier_arguments(self) -> Size? {
  if @waiting.last() is some(:group(_)) and @openings.last() is some(:call(_, count)) {
    return count
  }

  none
}

// Reads a token that comes after an operand.
fn Reader.follow_operand(
  edit self,
  operators: Table<Symbol>,
  tokens: [Token<Atom, Symbol>],
  at: Size,
) fails ReadError {
  require at < tokens.size, @has_operand

  claim if counts_at_most(old @openings, at) { counts_at_most(@openings, at + 1) }
  claim if (old self).has_read(operators, tokens[..at]) {
    if fails error {
      not operators.can_begin(tokens[..at + 1])
        and error == ReadError { at, problem: operators.problem_with(tokens[..at], tokens[at]) }
    } else {
      @has_read(operators, tokens[..at + 1])
    }
  }

  proof operators.applying_settles(
    @waiting,
    @openings,
    @steps,
    operators.pull([tokens[at]], @openings.last() is some(:call(_, _))),
  )
  match tokens[at] {
    :symbol(symbol) if @openings.last() is some(:call(separator, _)) and separator == symbol => {
      apply_stronger(loosest, edit @waiting, edit @steps)
      @end_argument()
    }
    :symbol(symbol) => {
      follower = operators.followers.get(symbol) else {
        if operators.is_separator(symbol) { fail ReadError { at, problem: :stray_separator } }
        fail operators.misplaced(symbol, at, :expected_operator)
      }

      @win_operand(follower.left, at)
      if follower.right is some(power) {
        @waiting.push(:infix(symbol, power))
        @has_operand = false
      } else {
        @steps.push(:postfix(symbol))
      }
    }
    :open => {
      calls = operators.calls else fail ReadError { at, problem: :expected_operator }
      @win_operand(calls.power, at)
      @open_group(at, :call(calls.separator, 0))
    }
    :close => {
      apply_stronger(loosest, edit @waiting, edit @steps)
      opening = @openings.last() else fail ReadError { at, problem: :unopened }
      if opening is :call(_, _) { @end_argument() }
      @close_group()
    }
    :atom(_) => fail ReadError { at, problem: :expected_operator }
  }
}

fn Reader.add_blank(edit self, separator: Symbol) {
  @steps.push(:blank(separator))
  @end_argument()
}

// Makes the latest operand an argument of the innermost call.
fn Reader.end_argument(edit self) {
  if edit @openings.last() is some(:call(_, count)) { count = one_more(count) }
  @has_operand = false
}

// A plain sum here would be a guard that only the claims remove, so each user would have to prove
// them all. `read` still claims that this never panics.
fn one_more(count: Size) -> Size {
  Size.of(count + 1) else panic("a call has fewer arguments than tokens")
}

// Finishes the left operand of an operator or a call that has this power.
fn Reader.win_operand(edit self, power: Power, at: Size) fails ReadError {
  apply_stronger(power, edit @waiting, edit @steps)
  if top_power(@waiting) == power { fail ReadError { at, problem: :chained } }
}

fn Reader.open_group(edit self, at: Size, take opening: Opening<Symbol>) {
  @waiting.push(:group(at))
  @openings.push(opening)
  @has_operand = false
}

// Closes the innermost parenthesis. If it's a call's own, that finishes the call.
fn Reader.close_group(edit self) {
  _ = @waiting.pop()
  if @openings.pop() is some(:call(separator, count)) { @steps.push(:call(separator, count)) }
  @has_operand = true
}

// The error for a symbol that has no meaning where it stands.
fn Table.misplaced(self, symbol: Symbol, at: Size, expected: Problem) -> ReadError {
  is_known = @prefixes.has(symbol) or @followers.has(symbol) or @is_separator(symbol)
  ReadError { at, problem: if is_known { expected } else { :unknown_symbol } }
}

// How strongly the latest operand is held from its left.
fn top_power<Symbol>(waiting: [Waiting<Symbol>]) -> Int {
  top = waiting.last() else return loosest
  match top {
    :prefix(_, power) | :infix(_, power) => power
    :group(_) => loosest
  }
}

// Gives the latest operand to each waiting operator that holds it more strongly than `power`, as
// far back as the innermost open group.
fn apply_stronger<Atom: Owned, Symbol: Owned>(
  power: Int,
  edit waiting: List<Waiting<Symbol>>,
  edit steps: List<Step<Atom, Symbol>>,
) {
  require power >= loosest

  claim top_power(waiting) <= power
  claim identical(waiting, still_waiting(old waiting, power))
  claim identical(steps, with_applied(old steps, old waiting, power))

  while top_power(waiting) > power {
    match waiting.pop() {
      some(:prefix(symbol, _)) => steps.push(:prefix(symbol))
      some(:infix(symbol, _)) => steps.push(:infix(symbol))
      some(:group(_)) | none => never
    }
  }
}

fn assemble<Atom: Owned, Symbol: Owned, Node, E>(
  take steps: List<Step<Atom, Symbol>>,
  build: fn(take Shape<Atom, Symbol, Node>) -> Node fails E,
) -> Node fails E {
  claim if succeeds and term_of(steps) is some(term) { is_built(term, result, build) }

  // `stet prove` calls this empty for a `build` that can't fail. For one that can, the claim above
  // would let this always fail, and `read` couldn't promise to accept well-formed tokens.
  claim if term_of(steps) is some(term) and built(term, build) succeeds { succeeds }

  var nodes = List<Node>()
  for at, step in take steps {
    // This one is apart, so that it also holds for a `build` that has effects.
    invariant if terms_of((old steps)[..at]) is some(terms) { terms.size == nodes.size }
    invariant if terms_of((old steps)[..at]) is some(terms) {
      every i, term in terms { is_built(term, nodes[i], build) }
    }

    proof start_has_terms(old steps, at + 1)
    proof start_can_be_built(old steps, at + 1, build)
    proof if step is :call(_, count)
        and terms_of((old steps)[..at]) is some(terms)
        and count <= terms.size {
      listed_are_built(terms[terms.size - count..], nodes[nodes.size - count..], build)
    }

    shape: Shape<Atom, Symbol, Node> = match take step {
      :atom(atom) => :atom(atom)
      :prefix(symbol) => :prefix(symbol, pop_operand(edit nodes))
      :infix(symbol) => {
        right = pop_operand(edit nodes)
        :infix(symbol, pop_operand(edit nodes), right)
      }
      :postfix(symbol) => :postfix(symbol, pop_operand(edit nodes))
      :call(separator, count) => {
        arguments = nodes.split_off(start_of_arguments(nodes, count))
        :call(separator, pop_operand(edit nodes), arguments)
      }
      :blank(separator) => :blank(separator)
    }

    nodes.push(build(shape))
  }

  pop_operand(edit nodes)
}

fn pop_operand<T>(edit operands: List<T>) -> T {
  operands.pop() else panic("each operator's step comes after its operands")
}

fn start_of_arguments<T>(operands: [T], count: Size) -> Size {
  if count > operands.size { panic("each call's step comes after its arguments") }
  operands.size - count
}
