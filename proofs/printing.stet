// A recursive definition of printing. printer_loops.stet shows that the printer follows it.

part of fixity

spec fn Table.left_edge<Symbol, Atom>(self, term: Term<Atom, Symbol>) -> Int {
  match term {
    :atom(_) | :blank(_) | :prefix(_, _) => tightest
    :infix(symbol, operand, _) | :postfix(symbol, operand) => {
      power = @left_power(symbol)
      if @right_edge(operand) <= power { power } else { min(power, @left_edge(operand)) }
    }
    :call(_, callee, _) => {
      power = @call_power()
      if @right_edge(callee) <= power { power } else { min(power, @left_edge(callee)) }
    }
  }
}

spec fn Table.right_edge<Symbol, Atom>(self, term: Term<Atom, Symbol>) -> Int {
  match term {
    :atom(_) | :blank(_) | :postfix(_, _) | :call(_, _, _) => tightest
    :prefix(symbol, operand) => {
      power = @prefix_power(symbol)
      if @left_edge(operand) <= power { power } else { min(power, @right_edge(operand)) }
    }
    :infix(symbol, _, operand) => {
      power = @right_power(symbol)
      if @left_edge(operand) <= power { power } else { min(power, @right_edge(operand)) }
    }
  }
}

// Whether a term prints with the separator as an infix operator, outside all of its parentheses.
spec fn Table.exposes_separator<Symbol, Atom>(self, term: Term<Atom, Symbol>) -> Bool {
  match term {
    :atom(_) | :blank(_) => false
    :prefix(symbol, operand) =>
      @left_edge(operand) > @prefix_power(symbol) and @exposes_separator(operand)
    :infix(symbol, left, right) => @has(symbol, :call)
      or (@right_edge(left) > @left_power(symbol) and @exposes_separator(left))
      or (@left_edge(right) > @right_power(symbol) and @exposes_separator(right))
    :postfix(symbol, operand) =>
      @right_edge(operand) > @left_power(symbol) and @exposes_separator(operand)
    :call(_, callee, _) => @right_edge(callee) > @call_power() and @exposes_separator(callee)
  }
}

spec fn grouped_if<Atom, Symbol>(
  is_grouped: Bool,
  tokens: [Token<Atom, Symbol>],
) -> [Token<Atom, Symbol>] {
  if is_grouped { [:open] + tokens + [:close] } else { tokens }
}

spec fn Table.printed<Symbol, Atom>(self, term: Term<Atom, Symbol>) -> [Token<Atom, Symbol>] {
  match term {
    :atom(atom) => [:atom(atom)]
    :prefix(symbol, operand) => [:symbol(symbol)]
      + grouped_if(@left_edge(operand) <= @prefix_power(symbol), @printed(operand))
    :infix(symbol, left, right) => grouped_if(
      @right_edge(left) <= @left_power(symbol),
      @printed(left),
    )
      + [:symbol(symbol)]
      + grouped_if(@left_edge(right) <= @right_power(symbol), @printed(right))
    :postfix(symbol, operand) =>
      grouped_if(@right_edge(operand) <= @left_power(symbol), @printed(operand)) + [:symbol(symbol)]
    :call(separator, callee, arguments) => grouped_if(
      @right_edge(callee) <= @call_power(),
      @printed(callee),
    )
      + [:open]
      + @printed_each(separator, arguments)
      + [:close]
    :blank(_) => []
  }
}

spec fn Table.printed_each<Symbol, Atom>(
  self,
  separator: Symbol,
  arguments: Arguments<Atom, Symbol>,
) -> [Token<Atom, Symbol>] {
  :more(earlier, last) = arguments else return []
  tokens = grouped_if(@exposes_separator(last), @printed(last))
  if earlier is :empty {
    tokens
  } else {
    @printed_each(separator, earlier) + [:symbol(separator)] + tokens
  }
}

// Whether a neighbor is as strong as the term's edge, or a call would take its separator.
spec fn Table.needs_pair<Symbol, Atom>(
  self,
  context: Context<Atom, Symbol>,
  term: Term<Atom, Symbol>,
  pull: Int,
) -> Bool {
  @left_edge(term) <= @hold(context)
    or @right_edge(term) <= pull
    or (context.in_call() and @exposes_separator(term))
}
