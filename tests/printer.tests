import fixity { Shape, Table, UnknownOperator }
import ./helpers { Tree, build, sample_table, spelled, take_apart, tokens_of }

fn printed(tree: Tree) -> Text { spelled(sample_table().print(tree, take_apart)) }

fn reprinted(text: Str) -> Text { printed(sample_table().read(tokens_of(text), build)) }

test reprinted {
  "( ( a ) )"             => "a"
  "a + ( b * c )"         => "a + b * c"
  "( a + b ) * c"         => "( a + b ) * c"
  "( a - b ) - ( c - d )" => "a - b - ( c - d )"
  "( a ^ b ) ^ ( c ^ d )" => "( a ^ b ) ^ c ^ d"
  "( a < b ) = ( c < d )" => "( a < b ) = ( c < d )"
  "- ( - a )"             => "- - a"
  "- ( a * b )"           => "- ( a * b )"
  "( - a ) ^ ( - b )"     => "( - a ) ^ - b"
  "( - a ) !"             => "( - a ) !"
  "++ ( a ++ )"           => "++ a ++"
}

test "a loose prefix operator after a tighter one is only grouped if it would swallow what follows" {
  expect reprinted("a * ( not b )") == "a * not b"
  expect reprinted("- ( not a )") == "- not a"
  expect reprinted("a * ( not ( b + c ) )") == "a * not b + c"
  expect reprinted("( a * ( not b ) ) or c") == "a * not b or c"
  expect reprinted("a * ( not b ) + c") == "( a * not b ) + c"
}

test "a loose postfix operator mirrors that" {
  expect reprinted("( a ? ) * b") == "a ? * b"
  expect reprinted("( ( a + b ) ? ) * c") == "a + b ? * c"
  expect reprinted("a + ( b ? ) * c") == "a + ( b ? * c )"
}

test "one pair is used where it can do the work of two" {
  expect reprinted("a or ( b ? ) * ( not c ) + d") == "a or ( b ? * not c ) + d"
}

test "an operator that isn't in the table is refused" {
  a = Tree.leaf("a")
  expect printed(:between("&", a, a)) fails UnknownOperator { symbol: "&", fixity: :infix }
  expect printed(:between("!", a, a)) fails UnknownOperator { symbol: "!", fixity: :infix }
  expect printed(:after("+", a)) fails UnknownOperator { symbol: "+", fixity: :postfix }
  expect printed(:after("!", :before("*", a))) fails UnknownOperator {
    symbol: "*",
    fixity: :prefix,
  }

  expect "{UnknownOperator<Char> { symbol: '*', fixity: :prefix }}"
    == "the table has no prefix operator `*`"
}

type Sign = minus | times

test "a tree can be indexes into a list, and a symbol can be a case" {
  operators = Table<Sign>.new([:left([:minus]), :left([:times])])
  nodes: List<Shape<Char, Sign, read Int>> = [
    :atom('x'),
    :infix(:minus, 0, 0),
    :infix(:times, 1, 0),
  ]
  tokens = operators.print(2, index => nodes[index])
  expect tokens
    == [:open, :atom('x'), :symbol(:minus), :atom('x'), :close, :symbol(:times), :atom('x')]
}
