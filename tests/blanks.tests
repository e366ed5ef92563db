// Blank arguments, by example.

import fixity { Level, ReadError, Shape, Table, UnknownOperator }
import ./helpers { Tree, build, call, error_in, kept, printed, reprinted, tokens_of }

fn levels_with(calls: Level<Text>) -> List<Level<Text>> {
  [:prefix(["not"]), :left(["+"]), :left(["*"]), :prefix(["-"]), calls]
}

fn blank_levels() -> List<Level<Text>> { levels_with(:calls_with_blanks(",")) }

test "a blank prints as no tokens, and the separators beside it stay" {
  (f, a, b, blank) = (Tree.leaf("f"), Tree.leaf("a"), Tree.leaf("b"), Tree.blank(","))
  expect printed(blank_levels(), call(f, [a, blank, b])) == "f ( a , , b )"
  expect printed(blank_levels(), call(f, [blank, a])) == "f ( , a )"
  expect printed(blank_levels(), call(f, [a, blank])) == "f ( a , )"
  expect printed(blank_levels(), call(f, [blank, blank, blank])) == "f ( , , )"
}

test "a blank that isn't an argument is refused" {
  (f, a, blank) = (Tree.leaf("f"), Tree.leaf("a"), Tree.blank(","))
  tree: Tree = each(
    blank,
    :between("+", a, blank),
    :between("+", blank, a),
    :before("-", blank),
    :after("!", blank),
    :call(",", blank, [a, a]),
    call(f, [a, :before("-", blank)]),
  )
  expect printed(blank_levels() + [:postfix(["!"])], tree) fails UnknownOperator {
    symbol: ",",
    fixity: :blank,
  }
}

test "a blank can't be a call's only argument, since that would read back as none" {
  lone = call(:leaf("f"), [:blank(",")])
  tree = each(lone, call(:leaf("f"), [lone, :leaf("a")]))
  expect printed(blank_levels(), tree) fails UnknownOperator { symbol: ",", fixity: :blank }
}

test "a blank is refused by a table that doesn't allow it" {
  levels = levels_with(each(:calls(","), :calls_with_blanks(";"), :left([","])))
  tree = each(call(:leaf("f"), [:leaf("a"), :blank(","), :leaf("b")]), :blank(","))
  expect printed(levels, tree) fails UnknownOperator { symbol: ",", fixity: :blank }
}

test "a blank has to have its call's separator" {
  expect printed(
    blank_levels(),
    call(:leaf("f"), [:leaf("a"), :blank(";")]),
  ) fails UnknownOperator { symbol: ";", fixity: :blank }
}

test "the error says that a blank is the trouble" {
  expect "{UnknownOperator<Char> { symbol: ',', fixity: :blank }}"
    == "a blank has to be one of several arguments, in a table that allows it beside `,`"
}

test "an argument with no tokens is a blank, but empty parentheses have no arguments" {
  levels = blank_levels()
  expect kept(levels, "f ( a , , b )") == "<f; a; _; b>"
  expect kept(levels, "f ( , a )") == "<f; _; a>"
  expect kept(levels, "f ( a , )") == "<f; a; _>"
  expect kept(levels, "f ( , )") == "<f; _; _>"
  expect kept(levels, "f ( , , )") == "<f; _; _; _>"
  expect kept(levels, "f ( )") == "<f>"
}

test "a blank changes nothing around it" {
  levels = blank_levels()
  expect reprinted(levels, "f ( ( a + b ) , , g ( , ( - c ) ) ) * d")
    == "f ( a + b , , g ( , - c ) ) * d"
  expect kept(levels, "f ( not a , ) + b") == "[<f; [not a]; _> + b]"
}

test "an operator still needs its operands, and a call its closing parenthesis" {
  levels = blank_levels()
  expect error_in(levels, "f ( a + , b )") == ReadError { at: 4, problem: :expected_operand }
  expect error_in(levels, "f ( a , - )") == ReadError { at: 5, problem: :expected_operand }
  expect error_in(levels, "f ( a ,") == ReadError { at: 4, problem: :expected_operand }
  expect error_in(levels, ", a") == ReadError { at: 0, problem: :expected_operand }
  expect error_in(levels, "f ( a , , b") == ReadError { at: 1, problem: :unclosed }
  expect error_in(levels, "f ( a , ( ) )") == ReadError { at: 5, problem: :expected_operand }
  expect error_in(levels, "f ( , + a )") == ReadError { at: 3, problem: :expected_operand }
}

test "a separator that's also infix only has blanks beside it directly inside a call" {
  var levels = blank_levels()
  levels.insert(3, :left([","]))
  expect kept(levels, "f ( ( a , b ) , , c )") == "<f; [a , b]; _; c>"
  expect error_in(levels, "f ( ( a , ) )") == ReadError { at: 5, problem: :expected_operand }
  expect error_in(levels, "a , , b") == ReadError { at: 2, problem: :expected_operand }
}

test "plain calls have no blanks" {
  expect error_in(levels_with(:calls(",")), "f ( a , , b )")
    == ReadError { at: 4, problem: :expected_operand }
}

test "a loose call that ends in a blank groups as any loose call does" {
  levels: List<Level<Text>> = [:calls_with_blanks(","), :left(["+"])]
  expect kept(levels, "a + f ( b , )") == "<[a + f]; b; _>"
  expect kept(levels, "a + ( f ( b , ) )") == "[a + <f; b; _>]"
  expect reprinted(levels, "( f ( b , ) ) + a") == "f ( b , ) + a"
}

test "what follows a blank, or a call of blanks, is read as it would be anywhere" {
  levels: List<Level<Text>> = [:calls_with_blanks(",")]
  expect kept(levels, "f ( , ) ( , a )") == "<<f; _; _>; _; a>"
  expect error_in(levels, "f ( , ) )") == ReadError { at: 4, problem: :unopened }
  expect error_in(levels, "f ( , ) ,") == ReadError { at: 4, problem: :stray_separator }
  expect error_in(levels, "f ( , & )") == ReadError { at: 3, problem: :unknown_symbol }
}

data NoBlanks {}

test "a `build` that fails on a blank isn't called again, and its failure passes through" {
  operators = Table<Text>.new([:left(["+"]), :calls_with_blanks(",")])
  var has_failed = false
  expect operators.read(tokens_of("f ( a , , g ( ) )"), (take shape: Shape<Text, Text, Tree>) => {
    expect not has_failed
    if shape is :blank(_) {
      has_failed = true
      fail NoBlanks {}
    }

    build(shape)
  }) fails NoBlanks {}
}
