// A recursive definition of reading. reader_loop.stet shows that the reader follows it.

part of fixity

// All that's to the left of an operand, from the inside out.
spec type Context<Atom, Symbol> =
  | outermost
  | group(Context<Atom, Symbol>)
  | prefix(Context<Atom, Symbol>, Symbol)
  | infix(Context<Atom, Symbol>, Term<Atom, Symbol>, Symbol)
  // A call's separator, its callee and its earlier arguments.
  | call(Context<Atom, Symbol>, Symbol, Term<Atom, Symbol>, Arguments<Atom, Symbol>)

spec fn Context.depth(self) -> Int {
  claim result >= 0

  match self {
    :outermost => 0
    :group(outer) | :prefix(outer, _) | :infix(outer, _, _) | :call(outer, _, _, _) =>
      outer.depth() + 1
  }
}

// Whether the innermost open parenthesis is a call's own.
spec fn Context.in_call(self) -> Bool {
  match self {
    :outermost | :group(_) => false
    :prefix(outer, _) | :infix(outer, _, _) => outer.in_call()
    :call(_, _, _, _) => true
  }
}

// How strongly an operand is held by what comes before it.
spec fn Table.hold<Symbol, Atom>(self, context: Context<Atom, Symbol>) -> Int {
  match context {
    :outermost | :group(_) | :call(_, _, _, _) => loosest
    :prefix(_, symbol) => @prefix_power(symbol)
    :infix(_, _, symbol) => @right_power(symbol)
  }
}

// How strongly an operand is pulled by what comes after it.
spec fn Table.pull<Symbol, Atom>(self, rest: [Token<Atom, Symbol>], in_call: Bool) -> Int {
  match rest.first() {
    some(:symbol(symbol)) if not (in_call and @has(symbol, :call)) => @left_power(symbol)
    some(:open) => @call_power()
    else => loosest
  }
}

// The whole expression, given that the rest starts with an operand.
spec fn Table.read_operand<Symbol, Atom>(
  self,
  context: Context<Atom, Symbol>,
  rest: [Token<Atom, Symbol>],
) -> Term<Atom, Symbol>? {
  decreases (rest.size, context.depth())

  match try rest.first() {
    :atom(atom) => @read_onward(context, :atom(atom), rest[1..])
    :symbol(symbol) => if @prefixes.has(symbol) {
      @read_operand(:prefix(context, symbol), rest[1..])
    } else if context is :call(outer, separator, callee, earlier) and @has(symbol, :blank) {
      @read_operand(:call(outer, separator, callee, :more(earlier, :blank(symbol))), rest[1..])
    } else {
      none
    }
    :open => @read_operand(:group(context), rest[1..])
    :close => if context is :call(outer, separator, callee, :empty) {
      @read_onward(outer, :call(separator, callee, :empty), rest[1..])
    } else if context is :call(outer, separator, callee, earlier) and @has(separator, :blank) {
      @read_onward(outer, :call(separator, callee, :more(earlier, :blank(separator))), rest[1..])
    } else {
      none
    }
  }
}

// The whole expression, given that the rest follows this term.
spec fn Table.read_onward<Symbol, Atom>(
  self,
  context: Context<Atom, Symbol>,
  term: Term<Atom, Symbol>,
  rest: [Token<Atom, Symbol>],
) -> Term<Atom, Symbol>? {
  decreases (rest.size, context.depth())

  if @hold(context) > @pull(rest, context.in_call()) {
    return match context {
      :prefix(outer, symbol) => @read_onward(outer, :prefix(symbol, term), rest)
      :infix(outer, left, symbol) => @read_onward(outer, :infix(symbol, left, term), rest)
      :outermost | :group(_) | :call(_, _, _, _) => none
    }
  }

  token = rest.first() else return if context is :outermost { term } else { none }
  match token {
    :symbol(symbol) if context.in_call() and @has(symbol, :call) => {
      :call(outer, separator, callee, earlier) = context else return none
      @read_operand(:call(outer, separator, callee, :more(earlier, term)), rest[1..])
    }
    :symbol(symbol) => {
      follower = try @followers.get(symbol)
      if @hold(context) == follower.left { return none }
      if follower.right is none {
        return @read_onward(context, :postfix(symbol, term), rest[1..])
      }

      @read_operand(:infix(context, term, symbol), rest[1..])
    }
    :open => {
      calls = try @calls
      if @hold(context) == calls.power { return none }
      @read_operand(:call(context, calls.separator, term, :empty), rest[1..])
    }
    :close => match context {
      :group(outer) => @read_onward(outer, term, rest[1..])
      :call(outer, separator, callee, earlier) =>
        @read_onward(outer, :call(separator, callee, :more(earlier, term)), rest[1..])
      else => none
    }
    :atom(_) => none
  }
}

spec fn Table.reading<Symbol, Atom>(self, tokens: [Token<Atom, Symbol>]) -> Term<Atom, Symbol>? {
  @read_operand(:outermost, tokens)
}

// Whether the rest begins with a token that can come after these arguments. A closing parenthesis
// can't come after a lone blank, since that call would have no arguments.
spec fn can_follow<Atom, Symbol>(
  separator: Symbol,
  arguments: Arguments<Atom, Symbol>,
  rest: [Token<Atom, Symbol>],
) -> Bool {
  rest.first() is some(token)
    and (identical(token, :symbol(separator))
      or (token is :close and not arguments.is_lone_blank()))
}

// An argument with no tokens is read as if a blank had just ended.
proof fn Table.nothing_is_a_blank<Symbol, Atom>(
  self,
  context: Context<Atom, Symbol>,
  rest: [Token<Atom, Symbol>],
) {
  claim if context is :call(_, separator, _, earlier)
      and @has(separator, :blank)
      and can_follow(separator, :more(earlier, :blank(separator)), rest) {
    identical(@read_operand(context, rest), @read_onward(context, :blank(separator), rest))
  }
}
