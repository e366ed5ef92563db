import fixity { ReadError, Shape }
import ./helpers { Tree, bracketed, build, sample_table, tokens_of }

// Reads the text, and shows how it was grouped.
fn grouped(text: Str) -> Text { sample_table().read(tokens_of(text), bracketed) }

test grouped {
  "a"              => "a"
  "( ( a ) )"      => "a"
  "a + b * c"      => "[a + [b * c]]"
  "a * b + c"      => "[[a * b] + c]"
  "( a + b ) * c"  => "[[a + b] * c]"
  "a - b + c"      => "[[a - b] + c]"
  "a ^ b ^ c"      => "[a ^ [b ^ c]]"
  "- a * b"        => "[[- a] * b]"
  "- a ^ b !"      => "[- [a ^ [b !]]]"
  "a - - b"        => "[a - [- b]]"
  "++ a ++"        => "[++ [a ++]]"
  "not a or b ?"   => "[[[not a] or b] ?]"
  "( a < b ) = c"  => "[[a < b] = c]"
  "a < b or b < c" => "[[a < b] or [b < c]]"
}

test "a loose prefix or postfix operator reaches as far beside a tighter one as anywhere else" {
  expect grouped("a * not b + c or d") == "[[a * [not [b + c]]] or d]"
  expect grouped("a ^ - b * c") == "[[a ^ [- b]] * c]"
  expect grouped("- not a + b") == "[- [not [a + b]]]"
  expect grouped("a < not b < c") == "[a < [not [b < c]]]"
  expect grouped("a + b ? * c") == "[[[a + b] ?] * c]"
}

test "an error points to the offending token" {
  expect grouped("") fails ReadError { at: 0, problem: :expected_operand }
  expect grouped("a +") fails ReadError { at: 2, problem: :expected_operand }
  expect grouped("a + * b") fails ReadError { at: 2, problem: :expected_operand }
  expect grouped("! a") fails ReadError { at: 0, problem: :expected_operand }
  expect grouped("( )") fails ReadError { at: 1, problem: :expected_operand }
  expect grouped("a b") fails ReadError { at: 1, problem: :expected_operator }
  expect grouped("a ( b )") fails ReadError { at: 1, problem: :expected_operator }
  expect grouped("a not b") fails ReadError { at: 1, problem: :expected_operator }
  expect grouped("a & b") fails ReadError { at: 1, problem: :unknown_symbol }
  expect grouped("a + & b") fails ReadError { at: 2, problem: :unknown_symbol }
  expect grouped("a < b + c = d") fails ReadError { at: 5, problem: :chained }
  expect grouped("( a ) + b )") fails ReadError { at: 5, problem: :unopened }
  expect grouped("( a * ( b + ( c ) !") fails ReadError { at: 3, problem: :unclosed }
}

test "an error prints its place and its problem" {
  expect "{ReadError { at: 2, problem: :expected_operand }}" == "at token 2: expected an operand"
}

test "nothing is built from malformed tokens" {
  var built = 0
  expect sample_table().read(tokens_of("a + b * c )"), (take shape: Shape<Text, Text, Tree>) => {
    built += 1
    build(shape)
  }) fails ReadError { at: 5, .. }

  expect built == 0
}

data NoFactorials {}

test "the user's own failure passes through" {
  expect sample_table().read(tokens_of("a + b !"), (take shape: Shape<Text, Text, Tree>) => {
    if shape is :postfix("!", _) { fail NoFactorials {} }
    build(shape)
  }) fails NoFactorials {}
}

data Refused { call: Int }

test "reading stops at the first failure of the user's, wherever it comes" {
  tokens = tokens_of("- a ! * ( b + not c ) ^ d ?")
  refused = each(1..=11)
  var calls = 0
  expect sample_table().read(tokens, (take shape: Shape<Text, Text, Tree>) => {
    calls += 1
    if calls >= refused { fail Refused { call: calls } }
    build(shape)
  }) fails Refused(failure) and failure.call == refused

  expect calls == refused
}

// Here the atom `f` is the name of a saved formula, which is read in its turn.
fn expanded(text: Str, saved: Str) -> Tree {
  operators = sample_table()
  operators.read(tokens_of(text), (take shape: Shape<Text, Text, Tree>) => {
    if shape is :atom("f") { operators.read(tokens_of(saved), build) } else { build(shape) }
  })
}

test "a ReadError from inside `build` passes through too, and points into its own tokens" {
  expect expanded("f", "a + b +") fails ReadError { at: 4, problem: :expected_operand }
}
