// A `take_apart` that fails, as it has to if it's to stop a tree that's endless or too large.

import fixity { Shape, Table, UnknownOperator }
import ./helpers { Tree, build, sample_levels, sample_table, spelled, take_apart, tokens_of }

data GaveUp { call: Int }

// Prints the last of the definitions, unless that takes more than 1,000 nodes.
fn printed_last(definitions: [Shape<Text, Text, read Int>], edit calls: Int) -> Text {
  tokens = Table<Text>.new([:left(["+"])]).print(definitions.size - 1, index => {
    calls += 1
    if calls > 1_000 { fail GaveUp { call: calls } }
    definitions[index]
  })

  spelled(tokens)
}

test "a sum that's its own left operand can be stopped" {
  var calls = 0
  expect printed_last([:atom("a"), :infix("+", 1, 0)], edit calls) fails GaveUp { call: 1_001 }
  expect calls == 1_001
}

test "definitions that each use the one before twice can be stopped" {
  // A shape borrows its operands, so the indexes have to outlive the loop.
  indexes = List.filled_by(59, index => Int(index))
  var definitions: List<Shape<Text, Text, read Int>> = [:atom("a")], calls = 0
  for index in indexes { definitions.push(:infix("+", index, index)) }

  expect printed_last(definitions, edit calls) fails GaveUp { call: 1_001 }
  expect calls == 1_001

  calls = 0
  expect printed_last(definitions[..3], edit calls) == "a + a + ( a + a )"
  expect calls == 7
}

test "printing stops at the first failure, whatever the node, and is unchanged if there's none" {
  operators = Table.new(sample_levels() + [:calls_with_blanks(",")])
  tokens = tokens_of("- a ! * ( b + f ( c , , g ( ) ) )")
  tree = operators.read(tokens, build)
  node_count = 12
  limit = each(0..=node_count)
  var calls = 0
  printed = operators.print(tree, node => {
    calls += 1
    if calls > limit { fail GaveUp { call: calls } }
    take_apart(node)
  }) catch GaveUp { call } {
    expect limit < node_count and call == limit + 1 and calls == call
    return
  }

  expect limit == node_count and calls == node_count and printed == tokens
}

fn refusing_x(tree: Tree) -> Shape<Text, Text, read Tree> {
  if tree is :leaf("x") { fail GaveUp { call: 0 } }
  take_apart(tree)
}

test "a tree that's also refused gets one of the two failures, and no tokens" {
  (refused, refusal) = each(
    (Tree.before("*", :leaf("a")), UnknownOperator<Text> { symbol: "*", fixity: :prefix }),
    (Tree.call(",", :leaf("f"), []), UnknownOperator<Text> { symbol: ",", fixity: :call }),
    (Tree.blank(","), UnknownOperator<Text> { symbol: ",", fixity: :blank }),
  )
  tree = each(Tree.between("+", refused, :leaf("x")), Tree.between("+", :leaf("x"), refused))
  expect sample_table().print(tree, refusing_x) fails error
    and (error is GaveUp(_) or (error is UnknownOperator(found) and found == refusal))
}

test "an UnknownOperator from inside `take_apart` passes through too" {
  operators = sample_table()
  expect operators.print(Tree.leaf("a"), node => {
    _ = operators.print(Tree.before("&", node), take_apart)
    take_apart(node)
  }) fails UnknownOperator { symbol: "&", fixity: :prefix }
}
