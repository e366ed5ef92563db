// Blank arguments, by example.

import fixity { Level, Table, UnknownOperator }
import ./helpers { Tree, spelled, take_apart }

fn levels_with(calls: Level<Text>) -> List<Level<Text>> {
  [:prefix(["not"]), :left(["+"]), :left(["*"]), :prefix(["-"]), calls]
}

fn blank_levels() -> List<Level<Text>> { levels_with(:calls_with_blanks(",")) }

fn printed(levels: [Level<Text>], tree: Tree) -> Text {
  spelled(Table.new(levels).print(tree, take_apart))
}

fn call(arguments: List<Tree>) -> Tree { :call(",", :leaf("f"), arguments) }

test "a blank prints as no tokens, and the separators beside it stay" {
  (a, b, blank) = (Tree.leaf("a"), Tree.leaf("b"), Tree.blank(","))
  expect printed(blank_levels(), call([a, blank, b])) == "f ( a , , b )"
  expect printed(blank_levels(), call([blank, a])) == "f ( , a )"
  expect printed(blank_levels(), call([a, blank])) == "f ( a , )"
  expect printed(blank_levels(), call([blank, blank, blank])) == "f ( , , )"
}

test "a blank that isn't an argument is refused" {
  (a, blank) = (Tree.leaf("a"), Tree.blank(","))
  tree: Tree = each(
    blank,
    :between("+", a, blank),
    :between("+", blank, a),
    :before("-", blank),
    :after("!", blank),
    :call(",", blank, [a, a]),
    call([a, :before("-", blank)]),
  )
  expect printed(blank_levels() + [:postfix(["!"])], tree) fails UnknownOperator {
    symbol: ",",
    fixity: :blank,
  }
}

test "a blank can't be a call's only argument, since that would read back as none" {
  lone = call([:blank(",")])
  tree = each(lone, call([lone, :leaf("a")]))
  expect printed(blank_levels(), tree) fails UnknownOperator { symbol: ",", fixity: :blank }
}

test "a blank is refused by a table that doesn't allow it" {
  levels = levels_with(each(:calls(","), :calls_with_blanks(";"), :left([","])))
  tree = each(call([:leaf("a"), :blank(","), :leaf("b")]), :blank(","))
  expect printed(levels, tree) fails UnknownOperator { symbol: ",", fixity: :blank }
}

test "a blank has to have its call's separator" {
  expect printed(blank_levels(), call([:leaf("a"), :blank(";")])) fails UnknownOperator {
    symbol: ";",
    fixity: :blank,
  }
}

test "the error says that a blank is the trouble" {
  expect "{UnknownOperator<Char> { symbol: ',', fixity: :blank }}"
    == "a blank has to be one of several arguments, in a table that allows it beside `,`"
}
