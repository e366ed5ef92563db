// The laws, for a real tree type and its two functions. That shows that what the laws ask of a user
// can be met. This file has no "pub module" line, so the package's users can't import it.

import ./fixity { Level, Shape, Table, Token }

pub type Tree =
  | leaf(Int)
  | before(Int, Tree)
  | between(Int, Tree, Tree)
  | after(Int, Tree)
  | call(Int, Tree, List<Tree>)
  | blank(Int)

fn take_apart(tree: Tree) -> Shape<Int, Int, read Tree> {
  match tree {
    :leaf(value) => :atom(value)
    :before(symbol, operand) => :prefix(symbol, operand)
    :between(symbol, left, right) => :infix(symbol, left, right)
    :after(symbol, operand) => :postfix(symbol, operand)
    :call(separator, callee, arguments) => :call(separator, callee, arguments.map(node => node))
    :blank(separator) => :blank(separator)
  }
}

fn build(take shape: Shape<Int, Int, Tree>) -> Tree {
  match take shape {
    :atom(value) => :leaf(value)
    :prefix(symbol, operand) => :before(symbol, operand)
    :infix(symbol, left, right) => :between(symbol, left, right)
    :postfix(symbol, operand) => :after(symbol, operand)
    :call(separator, callee, arguments) => :call(separator, callee, arguments)
    :blank(separator) => :blank(separator)
  }
}

pub proof fn reads_back(operators: Table<Int>, tree: Tree) {
  claim if operators.print(tree, take_apart) returns tokens {
    operators.read(tokens, build) == tree
  }

  operators.printing_reads_back(tree, take_apart, build)
}

// Without any two of the printed tokens, such as a pair of parentheses, the rest reads differently
// or fails.
pub proof fn needs_each_pair(operators: Table<Int>, tree: Tree, open: Size, close: Size) {
  claim if operators.print(tree, take_apart) returns tokens
      and open < close < tokens.size
      and operators.read(tokens.without(close).without(open), build) returns found {
    found != tree
  }

  if operators.print(tree, take_apart) returns tokens and open < close < tokens.size {
    operators.printing_is_shortest(tree, tokens.without(close).without(open), take_apart, build)
  }
}

pub proof fn prints_what_is_read(operators: Table<Int>, tokens: [Token<Int, Int>]) {
  claim if operators.read(tokens, build) returns tree {
    not (operators.print(tree, take_apart) fails)
  }

  operators.reading_can_be_printed(tokens, take_apart, build)
}

// `print` can only promise this for a `take_apart` that never panics itself.
pub fn tokens_for(operators: Table<Int>, tree: Tree) -> List<Token<Int, Int>>? {
  claim never panics

  operators.print(tree, take_apart) catch _ { return none }
}

pub data Negative { value: Int }

// A `take_apart` that can fail.
fn refuse_negatives(tree: Tree) -> Shape<Int, Int, read Tree> fails Negative {
  if tree is :leaf(value) and value < 0 { fail Negative { value } }
  take_apart(tree)
}

pub proof fn prints_well_or_fails(operators: Table<Int>, tree: Tree, other: [Token<Int, Int>]) {
  claim if operators.print(tree, refuse_negatives) returns tokens {
    operators.read(tokens, build) == tree
  }

  claim if operators.print(tree, refuse_negatives) returns tokens
      and operators.read(other, build) returns found
      and found == tree {
    tokens.size <= other.size
  }

  operators.printing_reads_back(tree, refuse_negatives, build)
  operators.printing_is_shortest(tree, other, refuse_negatives, build)
}

// A failure is neither lost nor made up.
pub proof fn passes_failures_on(operators: Table<Int>, tree: Tree) {
  claim if tree is :between(_, :leaf(value), _)
      and operators.print(tree, refuse_negatives) succeeds {
    value >= 0
  }

  claim if operators.print(tree, refuse_negatives) fails Negative { value } { value < 0 }
}

// The rest say how two operators share the operand between them, in terms of the declared levels.
// They don't use `spells`, so they'd catch a slip that it shared with the reader.

spec fn has_infix(level: Level<Int>, symbol: Int) -> Bool {
  level is :left(symbols) | :right(symbols) | :non_associative(symbols) and symbols.has(symbol)
}

pub proof fn infix_then_infix(levels: [Level<Int>], i: Size, j: Size, first: Int, second: Int) {
  spec a = Tree.leaf(1)
  spec b = Tree.leaf(2)
  spec c = Tree.leaf(3)
  spec tokens = [Token<Int, Int>.atom(1), :symbol(first), :atom(2), :symbol(second), :atom(3)]

  require i < levels.size,
    j < levels.size,
    has_infix(levels[i], first),
    has_infix(levels[j], second)

  claim if Table.new(levels) returns operators {
    if i == j and levels[i] is :non_associative(_) {
      operators.read(tokens, build) fails
    } else if i > j or (i == j and levels[i] is :left(_)) {
      operators.read(tokens, build) == :between(second, :between(first, a, b), c)
    } else {
      operators.read(tokens, build) == :between(first, a, :between(second, b, c))
    }
  }
}

pub proof fn prefix_then_infix(levels: [Level<Int>], i: Size, j: Size, first: Int, second: Int) {
  spec tokens = [Token<Int, Int>.symbol(first), :atom(1), :symbol(second), :atom(2)]

  require i < levels.size, j < levels.size
  require levels[i] is :prefix(symbols) and symbols.has(first), has_infix(levels[j], second)

  claim if Table.new(levels) returns operators {
    operators.read(tokens, build)
      == if i > j {
        Tree.between(second, :before(first, :leaf(1)), :leaf(2))
      } else {
        :before(first, :between(second, :leaf(1), :leaf(2)))
      }
  }
}

pub proof fn infix_then_postfix(levels: [Level<Int>], i: Size, j: Size, first: Int, second: Int) {
  spec tokens = [Token<Int, Int>.atom(1), :symbol(first), :atom(2), :symbol(second)]

  require i < levels.size, j < levels.size
  require has_infix(levels[i], first), levels[j] is :postfix(symbols) and symbols.has(second)

  claim if Table.new(levels) returns operators {
    operators.read(tokens, build)
      == if i > j {
        Tree.after(second, :between(first, :leaf(1), :leaf(2)))
      } else {
        :between(first, :leaf(1), :after(second, :leaf(2)))
      }
  }
}

pub proof fn prefix_then_postfix(levels: [Level<Int>], i: Size, j: Size, first: Int, second: Int) {
  spec tokens = [Token<Int, Int>.symbol(first), :atom(1), :symbol(second)]

  require i < levels.size, j < levels.size
  require levels[i] is :prefix(symbols) and symbols.has(first)
  require levels[j] is :postfix(symbols) and symbols.has(second)

  claim if Table.new(levels) returns operators {
    operators.read(tokens, build)
      == if i > j {
        Tree.after(second, :before(first, :leaf(1)))
      } else {
        :before(first, :after(second, :leaf(1)))
      }
  }
}

pub proof fn infix_then_call(levels: [Level<Int>], i: Size, j: Size, first: Int, separator: Int) {
  spec tokens = [Token<Int, Int>.atom(1), :symbol(first), :atom(2), :open, :atom(3), :close]

  require i < levels.size, j < levels.size
  require has_infix(levels[i], first)
  require levels[j] == :calls(separator) or levels[j] == :calls_with_blanks(separator)

  claim if Table.new(levels) returns operators {
    operators.read(tokens, build)
      == if i > j {
        Tree.call(separator, :between(first, :leaf(1), :leaf(2)), [:leaf(3)])
      } else {
        :between(first, :leaf(1), :call(separator, :leaf(2), [:leaf(3)]))
      }
  }
}

// Directly inside a call, the separator separates, even if it's also an infix operator.
pub proof fn two_arguments(levels: [Level<Int>], separator: Int) {
  spec tokens = [Token<Int, Int>.atom(1), :open, :atom(2), :symbol(separator), :atom(3), :close]

  require levels.has(:calls(separator)) or levels.has(:calls_with_blanks(separator))

  claim if Table.new(levels) returns operators {
    operators.read(tokens, build) == :call(separator, :leaf(1), [:leaf(2), :leaf(3)])
  }
}

// An argument with no tokens is a blank, exactly where the levels allow that.
pub proof fn two_blanks(levels: [Level<Int>], separator: Int) {
  spec tokens = [Token<Int, Int>.atom(1), :open, :symbol(separator), :close]

  claim if Table.new(levels) returns operators {
    if levels.has(:calls_with_blanks(separator)) {
      operators.read(tokens, build)
        == :call(separator, :leaf(1), [:blank(separator), :blank(separator)])
    } else {
      operators.read(tokens, build) fails
    }
  }
}

// Empty parentheses have no arguments, even where blanks are allowed.
pub proof fn no_arguments(levels: [Level<Int>], separator: Int) {
  spec tokens = [Token<Int, Int>.atom(1), :open, :close]

  require levels.has(:calls(separator)) or levels.has(:calls_with_blanks(separator))

  claim if Table.new(levels) returns operators {
    operators.read(tokens, build) == :call(separator, :leaf(1), [])
  }
}
