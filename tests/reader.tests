import fixity { ReadError, Shape }
import ./helpers { Tree, build, error_in, grouped, sample_levels, sample_table, tokens_of }

test "operators group as their levels and the parentheses say" {
  levels = sample_levels()
  expect grouped(levels, "a") == "a"
  expect grouped(levels, "( ( a ) )") == "a"
  expect grouped(levels, "a + b * c") == "[a + [b * c]]"
  expect grouped(levels, "a * b + c") == "[[a * b] + c]"
  expect grouped(levels, "( a + b ) * c") == "[[a + b] * c]"
  expect grouped(levels, "a - b + c") == "[[a - b] + c]"
  expect grouped(levels, "a ^ b ^ c") == "[a ^ [b ^ c]]"
  expect grouped(levels, "- a * b") == "[[- a] * b]"
  expect grouped(levels, "- a ^ b !") == "[- [a ^ [b !]]]"
  expect grouped(levels, "a - - b") == "[a - [- b]]"
  expect grouped(levels, "++ a ++") == "[++ [a ++]]"
  expect grouped(levels, "not a or b ?") == "[[[not a] or b] ?]"
  expect grouped(levels, "( a < b ) = c") == "[[a < b] = c]"
  expect grouped(levels, "a < b or b < c") == "[[a < b] or [b < c]]"
}

test "a loose prefix or postfix operator reaches as far beside a tighter one as anywhere else" {
  levels = sample_levels()
  expect grouped(levels, "a * not b + c or d") == "[[a * [not [b + c]]] or d]"
  expect grouped(levels, "a ^ - b * c") == "[[a ^ [- b]] * c]"
  expect grouped(levels, "- not a + b") == "[- [not [a + b]]]"
  expect grouped(levels, "a < not b < c") == "[a < [not [b < c]]]"
  expect grouped(levels, "a + b ? * c") == "[[[a + b] ?] * c]"
}

test "an error points to the offending token" {
  levels = sample_levels()
  expect grouped(levels, "") fails ReadError { at: 0, problem: :expected_operand }
  expect grouped(levels, "a +") fails ReadError { at: 2, problem: :expected_operand }
  expect grouped(levels, "a + * b") fails ReadError { at: 2, problem: :expected_operand }
  expect grouped(levels, "! a") fails ReadError { at: 0, problem: :expected_operand }
  expect grouped(levels, "( )") fails ReadError { at: 1, problem: :expected_operand }
  expect grouped(levels, "a b") fails ReadError { at: 1, problem: :expected_operator }
  expect grouped(levels, "a ( b )") fails ReadError { at: 1, problem: :expected_operator }
  expect grouped(levels, "a not b") fails ReadError { at: 1, problem: :expected_operator }
  expect grouped(levels, "a & b") fails ReadError { at: 1, problem: :unknown_symbol }
  expect grouped(levels, "a + & b") fails ReadError { at: 2, problem: :unknown_symbol }
  expect grouped(levels, "a < b + c = d") fails ReadError { at: 5, problem: :chained }
  expect grouped(levels, "( a ) + b )") fails ReadError { at: 5, problem: :unopened }
  expect grouped(levels, "( a * ( b + ( c ) !") fails ReadError { at: 3, problem: :unclosed }
}

test "a table of no levels reads only an atom and its parentheses" {
  expect grouped([], "( ( a ) )") == "a"
  expect error_in([], "a + b") == ReadError { at: 1, problem: :unknown_symbol }
  expect error_in([], "a ( b )") == ReadError { at: 1, problem: :expected_operator }
}

test "an error prints its place and its problem" {
  expect "{ReadError { at: 2, problem: :expected_operand }}" == "at token 2: expected an operand"
}

test "nothing is built from malformed tokens" {
  expect error_in(sample_levels(), "a + b * c )") == ReadError { at: 5, problem: :unopened }
}

data NoFactorials {}

test "the user's own failure passes through" {
  expect sample_table().read(tokens_of("a + b !"), (take shape: Shape<Text, Text, Tree>) => {
    if shape is :postfix("!", _) { fail NoFactorials {} }
    build(shape)
  }) fails NoFactorials {}
}

data Refused { call: Int }

test "reading stops at the first failure of the user's, wherever it comes" {
  tokens = tokens_of("- a ! * ( b + not c ) ^ d ?")
  refused = each(1..=11)
  var calls = 0
  expect sample_table().read(tokens, (take shape: Shape<Text, Text, Tree>) => {
    calls += 1
    if calls >= refused { fail Refused { call: calls } }
    build(shape)
  }) fails Refused(failure) and failure.call == refused

  expect calls == refused
}

// Here the atom `f` is the name of a saved formula, which is read in its turn.
fn expanded(text: Str, saved: Str) -> Tree {
  operators = sample_table()
  operators.read(tokens_of(text), (take shape: Shape<Text, Text, Tree>) => {
    if shape is :atom("f") { operators.read(tokens_of(saved), build) } else { build(shape) }
  })
}

test "a ReadError from inside `build` passes through too, and points into its own tokens" {
  expect expanded("f", "a + b +") fails ReadError { at: 4, problem: :expected_operand }
}
