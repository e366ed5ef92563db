// Reads and prints expressions that are a million operators deep, in each direction that a tree can
// grow. Recursion would run out of stack here, and quadratic work would take hours.

import fixity { Shape, Table, Token }

const depth = 1_000_000

type Tree = leaf | before(Char, Tree) | between(Char, Tree, Tree) | after(Char, Tree)

fn build(take shape: Shape<Char, Char, Tree>) -> Tree {
  match take shape {
    :atom(_) => :leaf
    :prefix(symbol, operand) => :before(symbol, operand)
    :infix(symbol, left, right) => :between(symbol, left, right)
    :postfix(symbol, operand) => :after(symbol, operand)
  }
}

fn take_apart(tree: Tree) -> Shape<Char, Char, read Tree> {
  match tree {
    :leaf => :atom('x')
    :before(symbol, operand) => :prefix(symbol, operand)
    :between(symbol, left, right) => :infix(symbol, left, right)
    :after(symbol, operand) => :postfix(symbol, operand)
  }
}

fn token_of(char: Char) -> Token<Char, Char> {
  match char {
    'x' => :atom(char)
    '(' => :open
    ')' => :close
    else => :symbol(char)
  }
}

fn main() -> u8 {
  operators = Table<Char>.new([:prefix(['~']), :left(['-']), :right(['^']), :postfix(['!'])])

  // What's repeated before and after the middle. None of them has a pair to spare.
  patterns = [
    ("", "-x"),
    ("x^", ""),
    ("~", ""),
    ("", "!"),
    ("x-(", ")"),
    ("(", ")^x"),
    ("(x^~", ")!"),
  ]
  for (before, after) in patterns {
    text = before.repeat(depth) + "x-x" + after.repeat(depth)
    tokens = text.char_list().map(token_of)
    if operators.print(operators.read(tokens, build), take_apart) != tokens {
      Log.line("`{before}x-x{after}` came back changed")
      return 1
    }
  }

  0
}
