// Why `print` only refuses a tree that the table doesn't know, and why its error is true.

part of fixity

proof fn Table.listed_are_known<Symbol, Atom>(self, terms: [Term<Atom, Symbol>]) {
  claim @knows_each(listed(terms)) == every term in terms { @knows_argument(term) }

  if terms.size > 0 { @listed_are_known(terms[..terms.size - 1]) }
}

// If the table knows the terms that some steps make, it has the operator of each step.
proof fn Table.knows_each_step<Symbol, Atom: Owned>(self, steps: [Step<Atom, Symbol>], at: Int) {
  require 0 <= at < steps.size

  claim if terms_of(steps) is some(terms) and (every term in terms { @knows_argument(term) }) {
    @powers_of(steps[at]) succeeds
  }

  if at < steps.size - 1 { @knows_each_step(steps[..steps.size - 1], at) }
  @listed_are_known(last_arguments(steps))
}

// Whether any of a term's nodes has this operator, or is a blank with this separator.
spec fn Term.uses(self, symbol: Symbol, fixity: Fixity) -> Bool {
  match self {
    :atom(_) => false
    :prefix(top, operand) =>
      (fixity == :prefix and identical(top, symbol)) or operand.uses(symbol, fixity)
    :infix(top, left, right) => (fixity == :infix and identical(top, symbol))
      or left.uses(symbol, fixity)
      or right.uses(symbol, fixity)
    :postfix(top, operand) =>
      (fixity == :postfix and identical(top, symbol)) or operand.uses(symbol, fixity)
    :call(top, callee, arguments) => (fixity == :call and identical(top, symbol))
      or callee.uses(symbol, fixity)
      or arguments.use(symbol, fixity)
    :blank(top) => fixity == :blank and identical(top, symbol)
  }
}

spec fn Arguments.use(self, symbol: Symbol, fixity: Fixity) -> Bool {
  self is :more(earlier, last) and (earlier.use(symbol, fixity) or last.uses(symbol, fixity))
}

proof fn listed_use<Atom, Symbol>(terms: [Term<Atom, Symbol>], symbol: Symbol, fixity: Fixity) {
  claim if (any term in terms { term.uses(symbol, fixity) }) { listed(terms).use(symbol, fixity) }

  if terms.size > 0 { listed_use(terms[..terms.size - 1], symbol, fixity) }
}

spec fn Step.operator(self) -> (Symbol, Fixity)? {
  match self {
    :atom(_) => none
    :prefix(symbol) => (symbol, :prefix)
    :infix(symbol) => (symbol, :infix)
    :postfix(symbol) => (symbol, :postfix)
    :call(symbol, _) => (symbol, :call)
    :blank(symbol) => (symbol, :blank)
  }
}

// Each step's operator is in one of the terms that the steps make.
proof fn uses_each_step<Atom, Symbol>(steps: [Step<Atom, Symbol>], at: Int) {
  require 0 <= at < steps.size

  claim if terms_of(steps) is some(terms) and steps[at].operator() is some((symbol, fixity)) {
    any term in terms { term.uses(symbol, fixity) }
  }

  if at < steps.size - 1 { uses_each_step(steps[..steps.size - 1], at) }
  if steps[at].operator() is some((symbol, fixity)) {
    listed_use(last_arguments(steps), symbol, fixity)
  }
}

// Whether a term has a blank anywhere but among two or more arguments of a call.
spec fn Term.has_stray_blank(self, is_argument: Bool) -> Bool {
  match self {
    :atom(_) => false
    :prefix(_, operand) | :postfix(_, operand) => operand.has_stray_blank(false)
    :infix(_, left, right) => left.has_stray_blank(false) or right.has_stray_blank(false)
    :call(_, callee, arguments) =>
      callee.has_stray_blank(false) or arguments.is_lone_blank() or arguments.have_stray_blank()
    :blank(_) => not is_argument
  }
}

spec fn Arguments.have_stray_blank(self) -> Bool {
  self is :more(earlier, last) and (earlier.have_stray_blank() or last.has_stray_blank(true))
}

// Whether an error that names this symbol and fixity is true of the term.
spec fn Table.objects_to<Symbol, Atom>(
  self,
  term: Term<Atom, Symbol>,
  symbol: Symbol,
  fixity: Fixity,
) -> Bool {
  if @has(symbol, fixity) {
    fixity == :blank and term.has_stray_blank(false)
  } else {
    term.uses(symbol, fixity)
  }
}

proof fn Table.known_has_no_stray_blank<Symbol, Atom>(self, term: Term<Atom, Symbol>) {
  decreases term.size()

  claim if @knows(term) {
    not term.has_stray_blank(false) and not term.has_stray_blank(true)
  }

  if term is :prefix(_, operand) | :postfix(_, operand) { @known_has_no_stray_blank(operand) }
  if term is :infix(_, left, right) {
    @known_has_no_stray_blank(left)
    @known_has_no_stray_blank(right)
  }

  if term is :call(_, callee, arguments) {
    @known_has_no_stray_blank(callee)
    @known_have_no_stray_blank(arguments)
  }
}

proof fn Table.known_have_no_stray_blank<Symbol, Atom>(self, arguments: Arguments<Atom, Symbol>) {
  decreases arguments.size()

  claim if @knows_each(arguments) { not arguments.have_stray_blank() }

  if arguments is :more(earlier, last) {
    @known_have_no_stray_blank(earlier)
    @known_has_no_stray_blank(last)
  }
}

proof fn listed_have_stray_blank<Atom, Symbol>(terms: [Term<Atom, Symbol>]) {
  claim if (any term in terms { term.has_stray_blank(true) }) { listed(terms).have_stray_blank() }

  if terms.size > 0 { listed_have_stray_blank(terms[..terms.size - 1]) }
}

// If the terms that some steps make hold no stray blank, nor do those of the steps at their start.
proof fn start_has_no_stray_blank<Atom, Symbol>(steps: [Step<Atom, Symbol>], count: Int) {
  require 0 <= count <= steps.size

  claim if terms_of(steps) is some(terms)
      and (every term in terms { not term.has_stray_blank(true) }) {
    terms_of(steps[..count]) is some(earlier)
      and every term in earlier { not term.has_stray_blank(true) }
  }

  if count < steps.size { start_has_no_stray_blank(steps[..steps.size - 1], count) }
  listed_have_stray_blank(last_arguments(steps))
}
