import fixity { Shape, Table, UnknownOperator }
import ./helpers { Tree, printed, reprinted, sample_levels }

test "a pair is only printed where the levels would group the tokens differently" {
  levels = sample_levels()
  expect reprinted(levels, "( ( a ) )") == "a"
  expect reprinted(levels, "a + ( b * c )") == "a + b * c"
  expect reprinted(levels, "( a + b ) * c") == "( a + b ) * c"
  expect reprinted(levels, "( a - b ) - ( c - d )") == "a - b - ( c - d )"
  expect reprinted(levels, "( a ^ b ) ^ ( c ^ d )") == "( a ^ b ) ^ c ^ d"
  expect reprinted(levels, "( a < b ) = ( c < d )") == "( a < b ) = ( c < d )"
  expect reprinted(levels, "- ( - a )") == "- - a"
  expect reprinted(levels, "- ( a * b )") == "- ( a * b )"
  expect reprinted(levels, "( - a ) ^ ( - b )") == "( - a ) ^ - b"
  expect reprinted(levels, "( - a ) !") == "( - a ) !"
  expect reprinted(levels, "++ ( a ++ )") == "++ a ++"
}

test "a loose prefix operator after a tighter one is only grouped if it would swallow what follows" {
  levels = sample_levels()
  expect reprinted(levels, "a * ( not b )") == "a * not b"
  expect reprinted(levels, "- ( not a )") == "- not a"
  expect reprinted(levels, "a * ( not ( b + c ) )") == "a * not b + c"
  expect reprinted(levels, "( a * ( not b ) ) or c") == "a * not b or c"
  expect reprinted(levels, "a * ( not b ) + c") == "( a * not b ) + c"
}

test "a loose postfix operator mirrors that" {
  levels = sample_levels()
  expect reprinted(levels, "( a ? ) * b") == "a ? * b"
  expect reprinted(levels, "( ( a + b ) ? ) * c") == "a + b ? * c"
  expect reprinted(levels, "a + ( b ? ) * c") == "a + ( b ? * c )"
}

test "one pair is used where it can do the work of two" {
  levels = sample_levels()
  expect reprinted(levels, "a or ( b ? ) * ( not c ) + d") == "a or ( b ? * not c ) + d"
}

test "an operator that isn't in the table is refused" {
  levels = sample_levels()
  a = Tree.leaf("a")
  expect printed(levels, :between("&", a, a)) fails UnknownOperator { symbol: "&", fixity: :infix }
  expect printed(levels, :between("!", a, a)) fails UnknownOperator { symbol: "!", fixity: :infix }
  expect printed(levels, :after("+", a)) fails UnknownOperator { symbol: "+", fixity: :postfix }
  expect printed(levels, :after("!", :before("*", a))) fails UnknownOperator {
    symbol: "*",
    fixity: :prefix,
  }

  expect "{UnknownOperator<Char> { symbol: '*', fixity: :prefix }}"
    == "the table has no prefix operator `*`"
}

type Sign = minus | times

test "a tree can be indexes into a list, and a symbol can be a case" {
  operators = Table<Sign>.new([:left([:minus]), :left([:times])])
  nodes: List<Shape<Char, Sign, read Int>> = [
    :atom('x'),
    :infix(:minus, 0, 0),
    :infix(:times, 1, 0),
  ]
  tokens = operators.print(2, index => nodes[index])
  expect tokens
    == [:open, :atom('x'), :symbol(:minus), :atom('x'), :close, :symbol(:times), :atom('x')]
}
