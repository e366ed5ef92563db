// The package's two promises, tried on many tables and trees: what's printed reads back, and has no
// parentheses to spare.

import fixity { Table, Token }
import ./helpers { Kind, Tree, build, level_of, take_apart }

// Each level has one operator, which is named after its rank.
fn table_of(kinds: [Kind]) -> Table<Text> {
  Table.new(List.filled_by(kinds.size, rank => level_of(kinds[rank], ["{rank}"])))
}

fn reads_as(operators: Table<Text>, tokens: [Token<Text, Text>], tree: Tree) -> Bool {
  (operators.read(tokens, build) catch _ { return false }) == tree
}

fn expect_both_promises(operators: Table<Text>, tree: Tree) {
  tokens = operators.print(tree, take_apart)
  expect reads_as(operators, tokens, tree)

  var opened = List<Int>()
  for at, token in tokens {
    if token is :open { opened.push(at) }
    if token is :close {
      start = opened.pop() else panic("the tokens were just read")
      expect not reads_as(
        operators,
        tokens[..start] + tokens[start + 1..at] + tokens[at + 1..],
        tree,
      )
    }
  }
}

// Builds a tree of any shape. Each pick chooses the top operator, and how to share out the rest.
fn tree_of(kinds: [Kind], picks: [(u8, u8)], first_leaf: Int = 0) -> Tree {
  (choice, share) = picks.first() else return :leaf("x{first_leaf}")
  rank = Int(choice) % kinds.size
  rest = picks[1..]
  match kinds[rank] {
    :prefix => :before("{rank}", tree_of(kinds, rest, first_leaf))
    :postfix => :after("{rank}", tree_of(kinds, rest, first_leaf))
    :left | :right | :non_associative => {
      cut = Int(share) % picks.size
      left = tree_of(kinds, rest[..cut], first_leaf)
      :between("{rank}", left, tree_of(kinds, rest[cut..], first_leaf + cut + 1))
    }
  }
}

type Kinds = List<Kind> where it.size > 0

test "any tree reads back, and needs each of its pairs" (kinds: Kinds, picks: List<(u8, u8)>) {
  expect_both_promises(table_of(kinds), tree_of(kinds, picks))
}

// Every tree with exactly this many operators.
fn all_trees(kinds: [Kind], size: Int) -> List<Tree> {
  if size == 0 { return [:leaf("x")] }
  var trees = List<Tree>()
  for rank, kind in kinds {
    match kind {
      :prefix => for tree in all_trees(kinds, size - 1) { trees.push(:before("{rank}", tree)) }
      :postfix => for tree in all_trees(kinds, size - 1) { trees.push(:after("{rank}", tree)) }
      :left | :right | :non_associative => for cut in 0..size {
        rights = all_trees(kinds, size - 1 - cut)
        for left in all_trees(kinds, cut) {
          for right in rights { trees.push(:between("{rank}", left, right)) }
        }
      }
    }
  }

  trees
}

test "so does every tree of three operators, with every table of three levels" {
  kinds = [each(Kind.all), each(Kind.all), each(Kind.all)]
  operators = table_of(kinds)
  for tree in all_trees(kinds, 3) { expect_both_promises(operators, tree) }
}

// Every way to write a tree, with or without a pair around each operator's node.
fn all_writings(tree: Tree) -> List<List<Token<Text, Text>>> {
  var bare = List<List<Token<Text, Text>>>()
  match tree {
    :leaf(name) => return [[:atom(name)]]
    :before(symbol, operand) => for inner in all_writings(operand) {
      bare.push([:symbol(symbol)] + inner)
    }
    :after(symbol, operand) => for inner in all_writings(operand) {
      bare.push(inner + [:symbol(symbol)])
    }
    :between(symbol, left, right) => for first in all_writings(left) {
      for second in all_writings(right) { bare.push(first + [:symbol(symbol)] + second) }
    }
    :call(_, _, _) => panic("the tables have no calls")
  }

  grouped = bare.map(tokens => [Token<Text, Text>.open] + tokens + [:close])
  bare + grouped
}

// It takes five operators, with a loose prefix and postfix among them, for the place of a pair to
// change how many are needed.
test "no other way to write a tree is shorter" {
  kinds: List<Kind> = [:postfix, :prefix, each(Kind.left, :right, :non_associative)]
  operators = table_of(kinds)
  for tree in all_trees(kinds, 5) {
    size = operators.print(tree, take_apart).size
    expect all_writings(tree)
      .all(tokens => tokens.size >= size or not reads_as(operators, tokens, tree))
  }
}
