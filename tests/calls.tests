// Calls, by example.

import fixity { Level, Table, UnknownOperator }
import ./helpers { Tree, spelled, take_apart }

fn call_levels() -> List<Level<Text>> {
  [
    :prefix(["not"]),
    :non_associative(["<"]),
    :left(["+"]),
    :left(["*"]),
    :prefix(["-"]),
    :calls(","),
    :left(["."]),
  ]
}

// The separator is also an infix operator, between `*` and `-`.
fn union_levels() -> List<Level<Text>> {
  var levels = call_levels()
  levels.insert(4, :left([","]))
  levels
}

fn printed(levels: [Level<Text>], tree: Tree) -> Text {
  spelled(Table.new(levels).print(tree, take_apart))
}

fn call(callee: Tree, arguments: List<Tree>) -> Tree { :call(",", callee, arguments) }

test "a call prints as its callee and its arguments" {
  (f, a, b) = (Tree.leaf("f"), Tree.leaf("a"), Tree.leaf("b"))
  expect printed(call_levels(), call(f, [])) == "f ( )"
  expect printed(call_levels(), call(f, [:before("not", a), call(f, [b]), :between("+", a, b)]))
    == "f ( not a , f ( b ) , a + b )"
  expect printed(call_levels(), call(:before("-", f), [a])) == "( - f ) ( a )"
}

test "an argument only gets a pair to shield an infix separator" {
  (f, a, b) = (Tree.leaf("f"), Tree.leaf("a"), Tree.leaf("b"))
  union = Tree.between(",", a, b)
  expect printed(union_levels(), call(f, [union, a])) == "f ( ( a , b ) , a )"
  expect printed(union_levels(), call(f, [:before("not", union)])) == "f ( ( not a , b ) )"
  expect printed(union_levels(), call(f, [:before("-", union)])) == "f ( - ( a , b ) )"
}

test "a call is refused by a table without calls, or with another separator" {
  levels: List<Level<Text>> = each([:left([","])], [:calls(";")])
  expect printed(levels, call(:leaf("f"), [:leaf("a")])) fails UnknownOperator {
    symbol: ",",
    fixity: :call,
  }

  expect "{UnknownOperator<Char> { symbol: ',', fixity: :call }}"
    == "the table has no calls with `,` between their arguments"
}
