// Reads and prints a million calls in each direction that they can grow, and a million arguments
// or blanks. Each has to come back unchanged within 10 seconds, where quadratic work would take
// hours.

import fixity { ReadError, Shape, Table, Token }

const count = 1_000_000

type Tree = leaf | blank | between(Char, Tree, Tree) | call(Tree, List<Tree>)
data NotATree {}

fn build(take shape: Shape<Char, Char, Tree>) -> Tree {
  match take shape {
    :atom(_) => :leaf
    :infix(symbol, left, right) => :between(symbol, left, right)
    :call(_, callee, arguments) => :call(callee, arguments)
    :blank(_) => :blank
    :prefix(_, _) | :postfix(_, _) => fail NotATree {}
  }
}

fn take_apart(tree: Tree) -> Shape<Char, Char, read Tree> {
  match tree {
    :leaf => :atom('x')
    :blank => :blank(',')
    :between(symbol, left, right) => :infix(symbol, left, right)
    :call(callee, arguments) => :call(',', callee, arguments.map(argument => argument))
  }
}

fn token_of(char: Char) -> Token<Char, Char> {
  match char {
    'x' => :atom(char)
    '(' => :open
    ')' => :close
    else => :symbol(char)
  }
}

fn error_in(operators: Table<Char>, text: Str) -> ReadError? {
  _ = operators.read(text.char_list().map(token_of), build) catch ReadError(error) { return error }
  none
}

fn comes_back_in_time(operators: Table<Char>, text: Str) -> Bool {
  tokens = text.char_list().map(token_of)
  start = Clock.monotonic()
  if operators.print(operators.read(tokens, build), take_apart) != tokens {
    Log.line("`{text.first_bytes(12)}…` came back changed")
    return false
  }

  elapsed = Clock.monotonic() - start
  if elapsed > 10s {
    Log.line("`{text.first_bytes(12)}…` took {elapsed}")
    return false
  }

  true
}

fn main() -> u8 {
  // The comma is right-associative, so that a run of them all wait for their operands at once.
  operators = Table<Char>.new([:right([',']), :right(['^']), :calls(',')])
  texts = [
    "x(".repeat(count) + "x" + ")".repeat(count),
    "x" + "(x)".repeat(count),
    "x(x" + ",x".repeat(count - 1) + ")",
    "x(x,".repeat(count) + "x()" + ",x)".repeat(count),
    "x((x,".repeat(count) + "x" + "))".repeat(count),
    "x((x" + ",x".repeat(count) + "))",
    "x^".repeat(count) + "x(x" + ",x".repeat(count) + ")",
  ]
  if not texts.all(text => comes_back_in_time(operators, text)) { return 1 }

  with_blanks = Table<Char>.new([:right([',']), :right(['^']), :calls_with_blanks(',')])
  blank_texts = [
    "x(" + ",".repeat(count - 1) + ")",
    "x(,".repeat(count) + ",)".repeat(count),
    "x^".repeat(count) + "x(" + "x,,".repeat(count) + ")",
  ]
  if not blank_texts.all(text => comes_back_in_time(with_blanks, text)) { return 1 }

  if error_in(operators, "x(".repeat(count) + "x")
      != ReadError { at: 2 * count - 1, problem: :unclosed } {
    Log.line("deep calls got the wrong error")
    return 1
  }

  0
}
