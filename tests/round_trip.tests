// The package's two promises, tried on many tables and trees: what's printed reads back, and has no
// parentheses to spare.

import fixity { Level, Table, Token }
import ./helpers { Kind, Tree, build, level_of, take_apart }

// Each level has one operator, which is named after its rank.
fn numbered_levels(kinds: [Kind]) -> List<Level<Text>> {
  List.filled_by(kinds.size, rank => level_of(kinds[rank], ["{rank}"]))
}

// Numbered levels, with a level of calls at `rank`. Its separator is the operator at `shared`,
// unless that would make the table ambiguous.
fn with_calls(
  kinds: [Kind],
  rank: Int,
  shared: Int,
  allows_blanks: Bool = false,
) -> List<Level<Text>> {
  would_clash =
    kinds.get(shared) is some(kind) and (kind == :postfix or (kind == :prefix and allows_blanks))
  separator = if would_clash { "," } else { "{shared}" }
  var levels = numbered_levels(kinds)
  levels.insert(rank, if allows_blanks { :calls_with_blanks(separator) } else { :calls(separator) })
  levels
}

// The blanks that a generated call gets among its arguments, if it has any. There's one for each
// bit of `places`. An atom can stand in for each, to show how the call would print without them.
data Blanks { places: u8 = 0, stand_in: Tree? = none }

fn call_with(blanks: Blanks, separator: Text, callee: Tree, take arguments: List<Tree>) -> Tree {
  for at in 0..8 {
    if arguments.size > 0 and ((blanks.places >> at) & 1) == 1 {
      arguments.insert(at % (arguments.size + 1), blanks.stand_in else :blank(separator))
    }
  }

  :call(separator, callee, arguments)
}

fn reads_as(operators: Table<Text>, tokens: [Token<Text, Text>], tree: Tree) -> Bool {
  (operators.read(tokens, build) catch _ { return false }) == tree
}

fn expect_both_promises(operators: Table<Text>, tree: Tree) {
  tokens = operators.print(tree, take_apart)
  expect reads_as(operators, tokens, tree)

  var opened = List<Int>()
  for at, token in tokens {
    if token is :open { opened.push(at) }
    if token is :close {
      start = opened.pop() else panic("the tokens were just read")
      expect not reads_as(
        operators,
        tokens[..start] + tokens[start + 1..at] + tokens[at + 1..],
        tree,
      )
    }
  }
}

// Builds a tree of any shape. Each pick chooses the top operator, and how to share out the rest.
fn tree_of(
  levels: [Level<Text>],
  picks: [(u8, u8)],
  blanks: Blanks = Blanks {},
  first_leaf: Int = 0,
) -> Tree {
  (choice, share) = picks.first() else return :leaf("x{first_leaf}")
  rest = picks[1..]
  cut = Int(share) % picks.size
  match levels[Int(choice) % levels.size] {
    :prefix(symbols) => :before(symbols[0], tree_of(levels, rest, blanks, first_leaf))
    :postfix(symbols) => :after(symbols[0], tree_of(levels, rest, blanks, first_leaf))
    :left(symbols) | :right(symbols) | :non_associative(symbols) => {
      left = tree_of(levels, rest[..cut], blanks, first_leaf)
      :between(symbols[0], left, tree_of(levels, rest[cut..], blanks, first_leaf + cut + 1))
    }
    :calls(separator) | :calls_with_blanks(separator) => {
      // The first pick of each run only makes room for the argument's leaf.
      runs = rest[cut..].chunks(Int(choice) / levels.size % 8 + 1)
      arguments = runs.map(run => tree_of(levels, run[1..], blanks, first_leaf + run.size))
      call_with(blanks, separator, tree_of(levels, rest[..cut], blanks, first_leaf), arguments)
    }
  }
}

type Kinds = List<Kind> where it.size > 0

test "any tree reads back, and needs each of its pairs" (kinds: Kinds, picks: List<(u8, u8)>) {
  levels = numbered_levels(kinds)
  expect_both_promises(Table.new(levels), tree_of(levels, picks))
}

test "any tree with calls reads back, and needs each of its pairs" (
  kinds: Kinds,
  rank: u8,
  shared: u8,
  picks: List<(u8, u8)>,
) {
  levels = with_calls(kinds, Int(rank) % (kinds.size + 1), Int(shared) % (kinds.size + 1))
  expect_both_promises(Table.new(levels), tree_of(levels, picks))
}

// Every tree with exactly this many operators and calls. A call has at most two arguments.
fn all_trees(levels: [Level<Text>], size: Int, blanks: Blanks = Blanks {}) -> List<Tree> {
  if size == 0 { return [:leaf("x")] }
  operands = all_trees(levels, size - 1, blanks)
  pairs = all_pairs(levels, size - 1, blanks)
  levels.flat_map(level => match level {
    :prefix(symbols) => operands.map(tree => Tree.before(symbols[0], tree))
    :postfix(symbols) => operands.map(tree => Tree.after(symbols[0], tree))
    :left(symbols) | :right(symbols) | :non_associative(symbols) =>
      pairs.map(((left, right)) => Tree.between(symbols[0], left, right))
    :calls(separator) | :calls_with_blanks(separator) => operands.map(
      callee => Tree.call(separator, callee, [])
    )
      + pairs.map(((callee, argument)) => call_with(blanks, separator, callee, [argument]))
      + pairs.map(((first, second)) => call_with(blanks, separator, :leaf("f"), [first, second]))
  })
}

// Every two trees with this many operators and calls between them.
fn all_pairs(levels: [Level<Text>], size: Int, blanks: Blanks) -> List<(Tree, Tree)> {
  var pairs = List<(Tree, Tree)>()
  for cut in 0..=size {
    rights = all_trees(levels, size - cut, blanks)
    for left in all_trees(levels, cut, blanks) {
      for right in rights { pairs.push((left, right)) }
    }
  }

  pairs
}

test "every tree of three operators reads back and needs its pairs, with any three levels" {
  levels = numbered_levels([each(Kind.all), each(Kind.all), each(Kind.all)])
  operators = Table.new(levels)
  for tree in all_trees(levels, 3) { expect_both_promises(operators, tree) }
}

test "every tree of three reads back and needs its pairs, with calls and any two other levels" {
  levels = with_calls([each(Kind.all), each(Kind.all)], each(0..3), each(0..3))
  operators = Table.new(levels)
  for tree in all_trees(levels, 3) { expect_both_promises(operators, tree) }
}

// Every way to write a tree, with or without a pair around each operator's node.
fn all_writings(tree: Tree) -> List<List<Token<Text, Text>>> {
  var bare = List<List<Token<Text, Text>>>()
  match tree {
    :leaf(name) => return [[:atom(name)]]
    :blank(_) => return [[]]
    :before(symbol, operand) => for inner in all_writings(operand) {
      bare.push([:symbol(symbol)] + inner)
    }
    :after(symbol, operand) => for inner in all_writings(operand) {
      bare.push(inner + [:symbol(symbol)])
    }
    :between(symbol, left, right) => for first in all_writings(left) {
      for second in all_writings(right) { bare.push(first + [:symbol(symbol)] + second) }
    }
    :call(separator, callee, arguments) => {
      bare = all_writings(callee).map(start => start + [:open])
      for at, argument in arguments {
        if at > 0 { bare = bare.map(start => start + [:symbol(separator)]) }
        bare = all_writings(argument).flat_map(inner => bare.map(start => start + inner))
      }

      bare = bare.map(start => start + [:close])
    }
  }

  grouped = bare.map(tokens => [Token<Text, Text>.open] + tokens + [:close])
  bare + grouped
}

fn expect_shortest(levels: [Level<Text>], tree_size: Int, blanks: Blanks = Blanks {}) {
  operators = Table.new(levels)
  for tree in all_trees(levels, tree_size, blanks) {
    size = operators.print(tree, take_apart).size
    expect all_writings(tree)
      .all(tokens => tokens.size >= size or not reads_as(operators, tokens, tree))
  }
}

// It takes five operators, with a loose prefix and postfix among them, for the place of a pair to
// change how many are needed.
test "no other way to write a tree is shorter" {
  expect_shortest(
    numbered_levels([:postfix, :prefix, each(Kind.left, :right, :non_associative)]),
    5,
  )
}

test "no other way to write a tree with calls is shorter, though a pair may shield a separator" {
  kinds: List<Kind> = each([:prefix, :left], [:left, :prefix], [:postfix, :right], [:left, :left])
  shared =
    kinds.find_last_where(kind => kind is :left | :right) else panic("each has an infix level")
  expect_shortest(with_calls(kinds, each(0..3), shared), 4)
}

// Whether the symbol follows an operand outside all parentheses. This only looks at the tokens.
fn has_bare_infix(tokens: [Token<Text, Text>], symbol: Text, postfixes: [Text]) -> Bool {
  var depth = 0, is_after_operand = false
  for token in tokens {
    if depth == 0 and is_after_operand and token == :symbol(symbol) { return true }
    if token is :open { depth += 1 }
    if token is :close { depth -= 1 }
    is_after_operand =
      token is :atom(_) | :close or (token is :symbol(other) and postfixes.has(other))
  }

  false
}

test "an argument prints as it would alone, whatever is around its call" (
  kinds: Kinds,
  shared: u8,
  picks: List<(u8, u8)>,
) {
  levels = with_calls(kinds, 0, Int(shared) % kinds.size)
  :calls(separator) = levels[0] else panic("the calls were put first")
  postfixes = levels.filter_map(level => if level is :postfix(symbols) {
    some(copy symbols[0])
  } else {
    none
  })

  operators = Table.new(levels)
  argument = tree_of(levels, picks)
  var inner = operators.print(argument, take_apart)
  if has_bare_infix(inner, separator, postfixes) {
    inner = [Token<Text, Text>.open] + inner + [:close]
  }

  call = Tree.call(separator, :leaf("f"), [argument, argument])
  wanted = [Token<Text, Text>.atom("f"), :open] + inner + [:symbol(separator)] + inner + [:close]
  for tree in [call] + all_trees(levels, 1).map(top => with_operand(top, call)) {
    tokens = operators.print(tree, take_apart)
    expect tokens.find(:atom("f")) is some(at) and tokens[at..].first_items(wanted.size) == wanted
  }
}

// Replaces the last operand or argument of a node.
fn with_operand(top: Tree, operand: Tree) -> Tree {
  match top {
    :leaf(_) | :blank(_) => operand
    :before(symbol, _) => :before(symbol, operand)
    :between(symbol, left, _) => :between(symbol, left, operand)
    :after(symbol, _) => :after(symbol, operand)
    :call(separator, _, arguments) => :call(separator, :leaf("g"), arguments + [operand])
  }
}

test "a tree with blanks keeps both promises, and prints as it would with atoms there" (
  kinds: Kinds,
  rank: u8,
  shared: u8,
  picks: List<(u8, u8)>,
  places: u8,
) {
  levels = with_calls(
    kinds,
    Int(rank) % (kinds.size + 1),
    Int(shared) % (kinds.size + 1),
    allows_blanks: true,
  )
  operators = Table.new(levels)
  with_blanks = tree_of(levels, picks, Blanks { places })
  expect_both_promises(operators, with_blanks)

  with_atoms = tree_of(levels, picks, Blanks { places, stand_in: :leaf("_") })
  expect operators.print(with_blanks, take_apart)
    == operators.print(with_atoms, take_apart).filter(token => token != :atom("_"))
}

test "no other way to write a tree with blanks is shorter" {
  levels = with_calls([:prefix, :left], each(0..3), 1, allows_blanks: true)
  expect_shortest(levels, 3, Blanks { places: each(1, 2, 7) })
}
