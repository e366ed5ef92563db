// Reads and prints expressions that are a million operators deep, in each direction that a tree can
// grow. Recursion would run out of stack here, and quadratic work would take hours. Refusing
// such an expression mustn't recurse either.

import fixity { ReadError, Shape, Table, Token, UnknownOperator }

const depth = 1_000_000

type Tree =
  | leaf
  | before(Char, Tree)
  | between(Char, Tree, Tree)
  | after(Char, Tree)
  | call(Char, Tree, List<Tree>)
  | blank(Char)

fn build(take shape: Shape<Char, Char, Tree>) -> Tree {
  match take shape {
    :atom(_) => :leaf
    :prefix(symbol, operand) => :before(symbol, operand)
    :infix(symbol, left, right) => :between(symbol, left, right)
    :postfix(symbol, operand) => :after(symbol, operand)
    :call(separator, callee, arguments) => :call(separator, callee, arguments)
    :blank(separator) => :blank(separator)
  }
}

fn take_apart(tree: Tree) -> Shape<Char, Char, read Tree> {
  match tree {
    :leaf => :atom('x')
    :before(symbol, operand) => :prefix(symbol, operand)
    :between(symbol, left, right) => :infix(symbol, left, right)
    :after(symbol, operand) => :postfix(symbol, operand)
    :call(separator, callee, arguments) => :call(separator, callee, arguments.map(node => node))
    :blank(separator) => :blank(separator)
  }
}

fn token_of(char: Char) -> Token<Char, Char> {
  match char {
    'x' => :atom(char)
    '(' => :open
    ')' => :close
    else => :symbol(char)
  }
}

fn error_in(operators: Table<Char>, text: Str) -> ReadError? {
  _ = operators.read(text.char_list().map(token_of), build) catch error { return error }
  none
}

fn unknown_in(operators: Table<Char>, tree: Tree) -> UnknownOperator<Char>? {
  _ = operators.print(tree, take_apart) catch error { return error }
  none
}

fn refuses_deep_mistakes(operators: Table<Char>) -> Bool {
  opens = "(".repeat(depth)
  closes = ")".repeat(depth)
  var tree = Tree.before('?', :leaf)
  for _ in 0..depth { tree = :after('!', tree) }

  error_in(operators, "{opens}x{closes}") is none
    and error_in(operators, "{opens}x") == ReadError { at: depth - 1, problem: :unclosed }
    and error_in(operators, "{opens}x{closes})")
      == ReadError { at: 2 * depth + 1, problem: :unopened }
    and error_in(operators, "x^".repeat(depth))
      == ReadError { at: 2 * depth, problem: :expected_operand }
    and unknown_in(operators, tree) == UnknownOperator<Char> { symbol: '?', fixity: :prefix }
}

fn main() -> u8 {
  operators = Table<Char>.new([:prefix(['~']), :left(['-']), :right(['^']), :postfix(['!'])])

  // What's repeated before and after the middle. None of them has a pair to spare.
  patterns = [
    ("", "-x"),
    ("x^", ""),
    ("~", ""),
    ("", "!"),
    ("x-(", ")"),
    ("(", ")^x"),
    ("(x^~", ")!"),
  ]
  for (before, after) in patterns {
    text = before.repeat(depth) + "x-x" + after.repeat(depth)
    tokens = text.char_list().map(token_of)
    if operators.print(operators.read(tokens, build), take_apart) != tokens {
      Log.line("`{before}x-x{after}` came back changed")
      return 1
    }
  }

  if not refuses_deep_mistakes(operators) {
    Log.line("a deep expression got the wrong error")
    return 1
  }

  0
}
