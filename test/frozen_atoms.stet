// Reads and prints `1 + f(1 + f(…))` a million deep, for a user who makes each call an atom. Atoms
// are copied, so its argument is in a Frozen, as README.md advises for a large one. Without that,
// each copy would include all the calls inside it, and this would take hours.

import fixity { Shape, Table, Token }

const depth = 1_000_000

type Value = one | call(Frozen<Sum>)
type Sum = value(Value) | plus(Sum, Sum)
data NotASum {}

fn build(take shape: Shape<Value, Char, Sum>) -> Sum {
  match take shape {
    :atom(value) => :value(value)
    :infix(_, left, right) => :plus(left, right)
    :prefix(_, _) | :postfix(_, _) | :call(_, _, _) | :blank(_) => fail NotASum {}
  }
}

fn take_apart(sum: Sum) -> Shape<Value, Char, read Sum> {
  match sum {
    :value(value) => :atom(value)
    :plus(left, right) => :infix('+', left, right)
  }
}

fn main() -> u8 {
  operators = Table<Char>.new([:left(['+'])])

  // The innermost argument is read first, and printed last.
  var value = Value.one
  for _ in 0..depth {
    tokens: List<Token<Value, Char>> = [:atom(:one), :symbol('+'), :atom(value)]
    value = :call(Frozen.of(operators.read(tokens, build)))
  }

  var calls = 0
  while value is :call(argument) {
    [:atom(:one), :symbol('+'), :atom(inner)] = operators.print(argument.value, take_apart) else {
      Log.line("an argument came back changed")
      return 1
    }

    value = inner
    calls += 1
  }

  if calls == depth { 0 } else { 1 }
}
