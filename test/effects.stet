// A user whose two functions have effects, and whose atoms are floats. No claim can cover such
// functions, so this program wouldn't pass its proofs if the package asked any of its callers.

import fixity { Shape, Table, Token }

fn main() -> u8 {
  operators = Table<Char>.new([:left(['+']), :prefix(['-']), :postfix(['!'])])
  tokens: List<Token<F64, Char>> = [
    :open,
    :symbol('-'),
    :atom(0.5),
    :close,
    :symbol('!'),
    :symbol('+'),
    :atom(2.0),
  ]

  var nodes = List<Shape<F64, Char, read Int>>()
  root = operators.read(tokens, (take shape: Shape<F64, Char, Int>) => {
    nodes.push(match shape {
      :atom(number) => :atom(number)
      :prefix(symbol, operand) => :prefix(symbol, operand)
      :infix(symbol, left, right) => :infix(symbol, left, right)
      :postfix(symbol, operand) => :postfix(symbol, operand)
      :call(separator, callee, arguments) => :call(separator, callee, arguments.map(node => node))
      :blank(separator) => :blank(separator)
    })

    nodes.size - 1
  })

  var visits = 0
  printed = operators.print(root, index => {
    visits += 1
    nodes[index]
  })

  if printed == tokens and nodes.size == 5 and visits == 5 { 0 } else { 1 }
}
