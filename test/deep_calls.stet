// Reads and prints a million calls in each direction that they can grow, and a million arguments
// or blanks. Each has to come back unchanged within 10 seconds, where quadratic work would take
// hours.

import fixity { ReadError, Shape, Table }
import ./char_tree { Tree, build, error_in, take_apart, tokens_of }

const count = 1_000_000

data NotInTable {}

// A `build` that can fail, so that the package's claims are also proved for one of those.
fn checked_build(take shape: Shape<Char, Char, Tree>) -> Tree {
  if shape is :prefix(_, _) | :postfix(_, _) { fail NotInTable {} }
  build(shape)
}

fn comes_back_in_time(operators: Table<Char>, text: Str) -> Bool {
  tokens = tokens_of(text)
  start = Clock.monotonic()
  if operators.print(operators.read(tokens, checked_build), take_apart) != tokens {
    Log.line("`{text.first_bytes(12)}…` came back changed")
    return false
  }

  elapsed = Clock.monotonic() - start
  if elapsed > 10s {
    Log.line("`{text.first_bytes(12)}…` took {elapsed}")
    return false
  }

  true
}

fn main() -> u8 {
  // The comma is right-associative, so that a run of them all wait for their operands at once.
  operators = Table<Char>.new([:right([',']), :right(['^']), :calls(',')])
  texts = [
    "x(".repeat(count) + "x" + ")".repeat(count),
    "x" + "(x)".repeat(count),
    "x(x" + ",x".repeat(count - 1) + ")",
    "x(x,".repeat(count) + "x()" + ",x)".repeat(count),
    "x((x,".repeat(count) + "x" + "))".repeat(count),
    "x((x" + ",x".repeat(count) + "))",
    "x^".repeat(count) + "x(x" + ",x".repeat(count) + ")",
  ]
  if not texts.all(text => comes_back_in_time(operators, text)) { return 1 }

  with_blanks = Table<Char>.new([:right([',']), :right(['^']), :calls_with_blanks(',')])
  blank_texts = [
    "x(" + ",".repeat(count - 1) + ")",
    "x(,".repeat(count) + ",)".repeat(count),
    "x^".repeat(count) + "x(" + "x,,".repeat(count) + ")",
  ]
  if not blank_texts.all(text => comes_back_in_time(with_blanks, text)) { return 1 }

  if error_in(operators, "x(".repeat(count) + "x")
      != ReadError { at: 2 * count - 1, problem: :unclosed } {
    Log.line("deep calls got the wrong error")
    return 1
  }

  0
}
