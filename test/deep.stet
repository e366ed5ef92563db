// Reads and prints expressions that are a million operators deep, in each direction that a tree can
// grow. Recursion would run out of stack here, and quadratic work would take hours. Refusing
// such an expression mustn't recurse either.

import fixity { ReadError, Table, UnknownOperator }
import ./char_tree { Tree, build, error_in, take_apart, tokens_of }

const depth = 1_000_000

fn unknown_in(operators: Table<Char>, tree: Tree) -> UnknownOperator<Char>? {
  _ = operators.print(tree, take_apart) catch error { return error }
  none
}

fn refuses_deep_mistakes(operators: Table<Char>) -> Bool {
  opens = "(".repeat(depth)
  closes = ")".repeat(depth)
  var tree = Tree.before('?', :leaf)
  for _ in 0..depth { tree = :after('!', tree) }

  error_in(operators, "{opens}x{closes}") is none
    and error_in(operators, "{opens}x") == ReadError { at: depth - 1, problem: :unclosed }
    and error_in(operators, "{opens}x{closes})")
      == ReadError { at: 2 * depth + 1, problem: :unopened }
    and error_in(operators, "x^".repeat(depth))
      == ReadError { at: 2 * depth, problem: :expected_operand }
    and unknown_in(operators, tree) == UnknownOperator<Char> { symbol: '?', fixity: :prefix }
}

fn main() -> u8 {
  operators = Table<Char>.new([:prefix(['~']), :left(['-']), :right(['^']), :postfix(['!'])])

  // What's repeated before and after the middle. None of them has a pair to spare.
  patterns = [
    ("", "-x"),
    ("x^", ""),
    ("~", ""),
    ("", "!"),
    ("x-(", ")"),
    ("(", ")^x"),
    ("(x^~", ")!"),
  ]
  for (before, after) in patterns {
    text = before.repeat(depth) + "x-x" + after.repeat(depth)
    tokens = tokens_of(text)
    if operators.print(operators.read(tokens, build), take_apart) != tokens {
      Log.line("`{before}x-x{after}` came back changed")
      return 1
    }
  }

  if not refuses_deep_mistakes(operators) {
    Log.line("a deep expression got the wrong error")
    return 1
  }

  0
}
