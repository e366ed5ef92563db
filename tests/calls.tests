// Calls, by example.

import fixity { Level, ReadError, Table, UnknownOperator }
import ./helpers { Tree, call, error_in, kept, printed, reprinted }

fn call_levels() -> List<Level<Text>> {
  [
    :prefix(["not"]),
    :non_associative(["<"]),
    :left(["+"]),
    :left(["*"]),
    :prefix(["-"]),
    :calls(","),
    :left(["."]),
  ]
}

// The separator is also an infix operator, between `*` and `-`.
fn union_levels() -> List<Level<Text>> {
  var levels = call_levels()
  levels.insert(4, :left([","]))
  levels
}

test "a call prints as its callee and its arguments" {
  (f, a, b) = (Tree.leaf("f"), Tree.leaf("a"), Tree.leaf("b"))
  expect printed(call_levels(), call(f, [])) == "f ( )"
  expect printed(call_levels(), call(f, [:before("not", a), call(f, [b]), :between("+", a, b)]))
    == "f ( not a , f ( b ) , a + b )"
  expect printed(call_levels(), call(:before("-", f), [a])) == "( - f ) ( a )"
}

test "an argument only gets a pair to shield an infix separator" {
  (f, a, b) = (Tree.leaf("f"), Tree.leaf("a"), Tree.leaf("b"))
  union = Tree.between(",", a, b)
  expect printed(union_levels(), call(f, [union, a])) == "f ( ( a , b ) , a )"
  expect printed(union_levels(), call(f, [:before("not", union)])) == "f ( ( not a , b ) )"
  expect printed(union_levels(), call(f, [:before("-", union)])) == "f ( - ( a , b ) )"
}

test "a call is refused by a table without calls, or with another separator" {
  levels: List<Level<Text>> = each([:left([","])], [:calls(";")])
  expect printed(levels, call(:leaf("f"), [:leaf("a")])) fails UnknownOperator {
    symbol: ",",
    fixity: :call,
  }

  expect "{UnknownOperator<Char> { symbol: ',', fixity: :call }}"
    == "the table has no calls with `,` between their arguments"
}

test "a call has any number of arguments" {
  levels = call_levels()
  expect kept(levels, "f ( a + b , g ( ) , h ( c ) ) * d") == "[<f; [a + b]; <g>; <h; c>> * d]"
  expect reprinted(levels, "( f ) ( ( a ) , ( b + c ) )") == "f ( a , b + c )"
}

test "a call groups as a postfix operator at its level would" {
  levels = call_levels()
  expect kept(levels, "- f ( a )") == "[- <f; a>]"
  expect kept(levels, "( - f ) ( a )") == "<[- f]; a>"
  expect kept(levels, "a . b ( c )") == "<[a . b]; c>"
  expect kept(levels, "a . ( b ( c ) )") == "[a . <b; c>]"
  expect kept(levels, "f ( a ) ( b )") == "<<f; a>; b>"
  expect kept(levels, "f ( a ) . b") == "[<f; a> . b]"
}

test "no operator reaches past a separator or a call's closing parenthesis" {
  levels = call_levels()
  expect kept(levels, "f ( not a , b ) + c") == "[<f; [not a]; b> + c]"
  expect kept(levels, "f ( a < b , c < d )") == "<f; [a < b]; [c < d]>"
  expect error_in(levels, "f ( a < b < c )") == ReadError { at: 5, problem: :chained }
}

test "an error in a call counts the tokens of the whole expression" {
  levels = call_levels()
  expect error_in(levels, "f ( a , )") == ReadError { at: 4, problem: :expected_operand }
  expect error_in(levels, "f ( , a )") == ReadError { at: 2, problem: :expected_operand }
  expect error_in(levels, "f (") == ReadError { at: 2, problem: :expected_operand }
  expect error_in(levels, "f ( - )") == ReadError { at: 3, problem: :expected_operand }
  expect error_in(levels, "f ( ( ) )") == ReadError { at: 3, problem: :expected_operand }
  expect error_in(levels, "f ( a b )") == ReadError { at: 3, problem: :expected_operator }
  expect error_in(levels, "f ( a , g ( b )") == ReadError { at: 1, problem: :unclosed }
}

test "a separator that isn't infix belongs between a call's arguments" {
  levels = call_levels()
  expect error_in(levels, "a , b") == ReadError { at: 1, problem: :stray_separator }
  expect error_in(levels, "f ( ( a , b ) )") == ReadError { at: 4, problem: :stray_separator }
  expect "{ReadError { at: 1, problem: :stray_separator }}"
    == "at token 1: this separator belongs between a call's arguments"
}

test "a separator that's also infix only separates directly inside a call" {
  levels = union_levels()
  expect kept(levels, "a , b") == "[a , b]"
  expect kept(levels, "f ( a , b )") == "<f; a; b>"
  expect kept(levels, "f ( ( a , b ) )") == "<f; [a , b]>"
  expect kept(levels, "f ( g ( a , b ) )") == "<f; <g; a; b>>"
  expect kept(levels, "f ( ( a , b ) , c ) , d") == "[<f; [a , b]; c> , d]"
  expect reprinted(levels, "f ( ( a , b ) + ( c , d ) )") == "f ( ( a , b + c , d ) )"
  expect reprinted(levels, "f ( x * ( ( a , b ) + c ) )") == "f ( x * ( a , b + c ) )"
}

test "a separator that's non-associative is only chained where it doesn't separate" {
  levels: List<Level<Text>> = [:non_associative([","]), :calls(",")]
  expect kept(levels, "f ( a , b , c )") == "<f; a; b; c>"
  expect error_in(levels, "a , b , c") == ReadError { at: 3, problem: :chained }
  expect error_in(levels, "f ( ( a , b , c ) )") == ReadError { at: 6, problem: :chained }
}

test "a separator that's also prefix can begin an argument" {
  levels = call_levels() + [:prefix([","])]
  expect kept(levels, "f ( a , , b )") == "<f; a; [, b]>"
  expect error_in(levels, "a , b") == ReadError { at: 1, problem: :stray_separator }
}

test "the same table is refused with more calls or a postfix separator" {
  level: Level<Text> = each(:calls(","), :calls(";"), :postfix([","]))
  expect Table.new(call_levels() + [level]) fails
}

test "without its level of calls, the table neither reads nor prints one" {
  levels = call_levels().filter(level => level is not :calls(_))
  expect error_in(levels, "f ( a )") == ReadError { at: 1, problem: :expected_operator }
  expect printed(levels, call(:leaf("f"), [:leaf("a")])) fails UnknownOperator { fixity: :call, .. }
}
