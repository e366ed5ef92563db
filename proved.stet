// The laws, for a real tree type and its two functions. That shows that what the laws ask of a user
// can be met. This file has no "pub module" line, so the package's users can't import it.

import ./fixity { Shape, Table }

pub type Tree = leaf(Int) | before(Int, Tree) | between(Int, Tree, Tree) | after(Int, Tree)

fn take_apart(tree: Tree) -> Shape<Int, Int, read Tree> {
  match tree {
    :leaf(value) => :atom(value)
    :before(symbol, operand) => :prefix(symbol, operand)
    :between(symbol, left, right) => :infix(symbol, left, right)
    :after(symbol, operand) => :postfix(symbol, operand)
  }
}

fn build(take shape: Shape<Int, Int, Tree>) -> Tree {
  match take shape {
    :atom(value) => :leaf(value)
    :prefix(symbol, operand) => :before(symbol, operand)
    :infix(symbol, left, right) => :between(symbol, left, right)
    :postfix(symbol, operand) => :after(symbol, operand)
  }
}

pub proof fn reads_back(operators: Table<Int>, tree: Tree) {
  claim if operators.print(tree, take_apart) returns tokens {
    operators.read(tokens, build) == tree
  }

  operators.printing_reads_back(tree, take_apart, build)
}

// Without any two of the printed tokens, such as a pair of parentheses, the rest reads differently
// or fails.
pub proof fn needs_each_pair(operators: Table<Int>, tree: Tree, open: Size, close: Size) {
  claim if operators.print(tree, take_apart) returns tokens
      and open < close < tokens.size
      and operators.read(tokens.without(close).without(open), build) returns found {
    found != tree
  }

  if operators.print(tree, take_apart) returns tokens and open < close < tokens.size {
    operators.printing_is_shortest(tree, tokens.without(close).without(open), take_apart, build)
  }
}
