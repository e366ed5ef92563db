// Compares the table, the reader and the printer's refusals with a slow, recursive model. The model
// searches the levels as they were declared, and knows nothing of binding powers.

import fixity { Ambiguous, Fixity, Level, Problem, ReadError, Shape, Table, Token, UnknownOperator }
import ./helpers { Kind, Tree, build, level_of, sample_levels, spelled, take_apart, tokens_of }

// The ranks of the levels that give a symbol this fixity.
fn ranks_of(levels: [Level<Text>], symbol: Str, wanted: Fixity) -> List<Int> {
  var ranks = List<Int>()
  for rank, level in levels {
    is_match = match level {
      :left(symbols) | :right(symbols) | :non_associative(symbols) =>
        wanted == :infix and symbols.has(symbol)
      :prefix(symbols) => wanted == :prefix and symbols.has(symbol)
      :postfix(symbols) => wanted == :postfix and symbols.has(symbol)
      :calls(separator) => wanted == :call and separator == symbol
      :calls_with_blanks(separator) => wanted is :call | :blank and separator == symbol
    }

    if is_match { ranks.push(rank) }
  }

  ranks
}

type Model { levels: [Level<Text>], tokens: [Token<Text, Text>], at: Size = 0 }

fn Model.error(self, expected: Problem) -> ReadError {
  is_unknown = @tokens.get(@at) is some(:symbol(symbol))
    and Fixity.all.all(each_fixity => ranks_of(@levels, symbol, each_fixity).is_empty())

  ReadError { at: @at, problem: if is_unknown { :unknown_symbol } else { expected } }
}

fn Model.rank_here(self, wanted: Fixity) -> Int? {
  :symbol(symbol) = try @tokens.get(@at) else return none
  ranks_of(@levels, symbol, wanted).first()
}

fn is_calls(level: Level<Text>) -> Bool { level is :calls(_) | :calls_with_blanks(_) }

fn Model.is_at_separator(self) -> Bool { @rank_here(:call) is not none }

// The rank of the operator or the call that follows an operand.
fn Model.follower_rank(self) -> Int fails ReadError {
  if @tokens[@at] is :open and @levels.find_where(is_calls) is some(rank) { return rank }

  @rank_here(:infix)
    else @rank_here(:postfix)
    else fail @error(if @is_at_separator() { :stray_separator } else { :expected_operator })
}

fn Model.next_word(edit self) -> Text {
  @at += 1
  spelled(@tokens[@at - 1..@at])
}

// Reads the right operand of an operator of rank `outer`, which is -1 if there's no such operator.
// `in_call` says whether the innermost open parenthesis is a call's own.
fn Model.expression(edit self, outer: Int, in_call: Bool) -> Tree fails ReadError {
  var tree = @operand(in_call)
  while @at < @tokens.size and @tokens[@at] is not :close and not (in_call and @is_at_separator()) {
    rank = @follower_rank()
    level = @levels[rank]
    if rank < outer or (rank == outer and level is :left(_)) { break }
    if rank == outer and level is :non_associative(_) { fail @error(:chained) }
    if level is :calls(separator) | :calls_with_blanks(separator) {
      tree = :call(separator, tree, @arguments(level))
      continue
    }

    symbol = @next_word()
    tree = if level is :postfix(_) {
      :after(symbol, tree)
    } else {
      :between(symbol, tree, @expression(rank, in_call))
    }
  }

  tree
}

// Reads a call's parentheses, and what's between them.
fn Model.arguments(edit self, level: Level<Text>) -> List<Tree> fails ReadError {
  start = @at
  @at += 1
  var arguments = List<Tree>()
  if @tokens.get(@at) is not some(:close) { arguments.push(@argument(level)) }
  while @is_at_separator() {
    @at += 1
    arguments.push(@argument(level))
  }

  if @at == @tokens.size { fail ReadError { at: start, problem: :unclosed } }
  @at += 1
  arguments
}

fn Model.argument(edit self, level: Level<Text>) -> Tree fails ReadError {
  has_no_tokens = @is_at_separator() or @tokens.get(@at) is some(:close)
  if has_no_tokens and level is :calls_with_blanks(separator) { return :blank(separator) }
  @expression(-1, true)
}

fn Model.operand(edit self, in_call: Bool) -> Tree fails ReadError {
  start = @at
  if @tokens.get(start) is some(:atom(_)) { return :leaf(@next_word()) }
  if @tokens.get(start) is some(:open) {
    @at += 1
    tree = @expression(-1, false)
    if @at == @tokens.size { fail ReadError { at: start, problem: :unclosed } }
    @at += 1
    return tree
  }

  rank = @rank_here(:prefix) else fail @error(:expected_operand)
  symbol = @next_word()
  :before(symbol, @expression(rank, in_call))
}

type Outcome = tree(Tree) | error(ReadError)

fn model_outcome(levels: [Level<Text>], tokens: [Token<Text, Text>]) -> Outcome {
  var model = Model { levels, tokens }
  tree = model.expression(-1, false) catch error { return :error(error) }
  if model.at < tokens.size { :error(model.error(:unopened)) } else { :tree(tree) }
}

fn node_count(tree: Tree) -> Int {
  1 + match tree {
    :leaf(_) | :blank(_) => 0
    :before(_, operand) | :after(_, operand) => node_count(operand)
    :between(_, left, right) => node_count(left) + node_count(right)
    :call(_, callee, arguments) => node_count(callee) + arguments.sum(node_count)
  }
}

fn real_outcome(operators: Table<Text>, tokens: [Token<Text, Text>]) -> Outcome {
  var built = 0
  tree = operators.read(tokens, (take shape: Shape<Text, Text, Tree>) => {
    built += 1
    build(shape)
  }) catch error {
    expect built == 0
    return :error(error)
  }

  expect built == node_count(tree)
  :tree(tree)
}

// Tries each way to add up to `room` more tokens, but doesn't go on past one that's refused.
fn compare_from(
  levels: [Level<Text>],
  operators: Table<Text>,
  tokens: [Token<Text, Text>],
  choices: [Token<Text, Text>],
  room: Int,
) {
  outcome = model_outcome(levels, tokens)
  expect real_outcome(operators, tokens) == outcome
  is_stuck = outcome is :error(error) and error.at < tokens.size and error.problem != :unclosed
  if room == 0 or is_stuck { return }
  for choice in choices {
    compare_from(levels, operators, tokens + [choice], choices, room - 1)
  }
}

test "every short run of tokens gets the model's tree or the model's error" {
  levels = sample_levels()
  compare_from(levels, Table.new(levels), [], tokens_of("a ( ) ? not < - ^ ++ &"), 7)
}

test "every short run with calls reads as in the model, whatever else their separator is" {
  var levels: List<Level<Text>> = [:prefix(["not"]), :non_associative(["<"]), :postfix(["!"])]
  levels.insert(each(0, 2, 3), :calls(","))
  levels.insert(each(0, 4), each(:left([]), :right([","]), :non_associative([","]), :prefix([","])))
  compare_from(levels, Table.new(levels), [], tokens_of("a ( ) , not < !"), 7)
}

test "longer runs of calls, groups and separators read as in the model" {
  levels: List<Level<Text>> =
    each([:calls(",")], [:left([","]), :calls(",")], [:calls(","), :left([","])])
  compare_from(levels, Table.new(levels), [], tokens_of("a ( ) ,"), 12)
}

test "every short run reads as in the model where blanks are allowed" {
  var levels: List<Level<Text>> = [:prefix(["not"]), :non_associative(["<"]), :postfix(["!"])]
  levels.insert(each(0, 2, 3), :calls_with_blanks(","))
  levels.insert(each(0, 4), each(:left([]), :right([","]), :non_associative([","])))
  compare_from(levels, Table.new(levels), [], tokens_of("a ( ) , not < !"), 7)
}

test "longer runs of calls, groups and blanks read as in the model" {
  levels: List<Level<Text>> = [:calls_with_blanks(","), :left(each([], [","]))]
  compare_from(levels, Table.new(levels), [], tokens_of("a ( ) ,"), 11)
}

type Sign = plus | minus | bang

fn is_ambiguous(levels: [Level<Text>], symbol: Str) -> Bool {
  ranks_of(levels, symbol, :prefix).size > 1
    or ranks_of(levels, symbol, :infix).size + ranks_of(levels, symbol, :postfix).size > 1
    or (ranks_of(levels, symbol, :blank).size > 0 and ranks_of(levels, symbol, :prefix).size > 0)
    or (ranks_of(levels, symbol, :call).size > 0
      and (ranks_of(levels, symbol, :postfix).size > 0 or levels.count(is_calls) > 1))
}

test "any table is refused if it's ambiguous, and otherwise reads as the model does" (
  rows: List<(Kind, List<Sign>)>,
) {
  compare_table(levels_from_rows(rows))
}

test "any table with calls is refused if it's ambiguous, and otherwise reads as the model does" (
  rows: List<(Kind, List<Sign>)>,
  calls: (u8, Sign),
  more: (u8, Sign)?,
) {
  var levels = levels_from_rows(rows)
  for added in [some(calls), more] {
    if added is some((place, sign)) {
      levels.insert(Int(place) % (levels.size + 1), :calls(sign.name))
    }
  }

  compare_table(levels)
}

test "any table with blanks is refused if it's ambiguous, and otherwise reads as the model does" (
  rows: List<(Kind, List<Sign>)>,
  place: u8,
  sign: Sign,
) {
  var levels = levels_from_rows(rows)
  levels.insert(Int(place) % (levels.size + 1), :calls_with_blanks(sign.name))
  compare_table(levels)
}

fn levels_from_rows(rows: [(Kind, List<Sign>)]) -> List<Level<Text>> {
  rows.map(((kind, signs)) => level_of(kind, signs.map(sign => sign.name)))
}

fn compare_table(levels: [Level<Text>]) {
  operators = Table.new(levels) catch problem {
    expect is_ambiguous(levels, problem.symbol)
    expect_real_clash(levels, problem)
    return
  }

  expect Sign.all.all(sign => not is_ambiguous(levels, sign.name))
  compare_from(levels, operators, [], tokens_of("a ( ) plus minus bang"), 5)
}

// The level, with no operator but this one.
fn cut_down(level: Level<Text>, symbol: Str) -> Level<Text> {
  match level {
    :left(_) => :left([symbol])
    :right(_) => :right([symbol])
    :non_associative(_) => :non_associative([symbol])
    :prefix(_) => :prefix([symbol])
    :postfix(_) => :postfix([symbol])
    :calls(_) | :calls_with_blanks(_) => level
  }
}

// The levels have the two things that the error names, in that order, and those alone are refused.
fn expect_real_clash(levels: [Level<Text>], problem: Ambiguous<Text>) {
  Ambiguous { symbol, first, second } = problem
  looser = if first == :call and second == :call {
    levels.find_where(is_calls)
  } else {
    ranks_of(levels, symbol, first).first()
  }

  expect looser is some(i)
    and ranks_of(levels, symbol, second).last() is some(j)
    and i < j
    and Table.new([cut_down(levels[i], symbol), cut_down(levels[j], symbol)]) fails Ambiguous { .. }
}

test "the error for any table of four levels names two things that are refused on their own" {
  var choices: List<Level<Text>> = [:calls(","), :calls(";")]
  choices.extend([:calls_with_blanks(","), :calls_with_blanks(";")])
  for kind in Kind.all {
    choices.extend([level_of(kind, [","]), level_of(kind, [";"]), level_of(kind, [";", ",", ","])])
  }

  var tables: List<List<Level<Text>>> = [[]]
  for _ in 0..4 {
    tables = tables.flat_map(levels => choices.map(level => levels + [level]))
  }

  for levels in tables {
    _ = Table.new(levels) catch problem { expect_real_clash(levels, problem) }
  }
}

fn operators_in(tree: Tree) -> List<(Text, Fixity)> {
  match tree {
    :leaf(_) => []
    :before(symbol, operand) => operators_in(operand) + [(symbol, :prefix)]
    :between(symbol, left, right) => operators_in(left) + operators_in(right) + [(symbol, :infix)]
    :after(symbol, operand) => operators_in(operand) + [(symbol, :postfix)]
    :call(separator, callee, arguments) =>
      operators_in(callee) + arguments.flat_map(operators_in) + [(separator, :call)]
    :blank(separator) => [(separator, :blank)]
  }
}

// Each way to put a new operator on top of a tree, whether or not the table has it.
fn grown(tree: Tree, symbol: Str) -> List<Tree> {
  [
    :before(symbol, tree),
    :between(symbol, tree, :before("-", :leaf("a"))),
    :between(symbol, :after("!", :leaf("a")), tree),
    :after(symbol, tree),
    :call(symbol, tree, []),
    :call(symbol, :leaf("f"), [:leaf("a"), tree]),
  ]
}

test "a tree is refused exactly if the table lacks one of its operators, and the error names one" {
  levels = if each(false, true) { sample_levels() + [:calls("-")] } else { sample_levels() }
  operators = Table.new(levels)
  var trees: List<Tree> = [:leaf("a")]
  for _ in 0..3 {
    trees = trees.flat_map(tree => ["not", "-", "++", "!", "&"].flat_map(top => grown(tree, top)))
    for tree in trees {
      lacking = operators_in(tree).filter(((top, kind)) => ranks_of(levels, top, kind).is_empty())
      _ = operators.print(tree, take_apart) catch UnknownOperator { symbol, fixity } {
        expect lacking.has((symbol, fixity))
        continue
      }

      expect lacking.is_empty()
    }
  }
}

// Whether a blank stands anywhere but among two or more arguments.
fn has_misplaced_blank(tree: Tree, may_be_blank: Bool = false) -> Bool {
  match tree {
    :leaf(_) => false
    :blank(_) => not may_be_blank
    :before(_, operand) | :after(_, operand) => has_misplaced_blank(operand)
    :between(_, left, right) => has_misplaced_blank(left) or has_misplaced_blank(right)
    :call(_, callee, arguments) => has_misplaced_blank(callee)
      or arguments.any(argument => has_misplaced_blank(argument, arguments.size > 1))
  }
}

test "a tree with a blank is also refused if that's misplaced, and otherwise reads back" {
  levels = sample_levels() + [each(:calls("-"), :calls("*"), :calls_with_blanks("*"), :left([]))]
  operators = Table.new(levels)
  var trees: List<Tree> = [:blank(each("*", "-"))]
  for _ in 0..3 {
    trees = trees.flat_map(
      tree => ["-", "*", "!"].flat_map(top => grown(tree, top) + [:call(top, :leaf("f"), [tree])])
    )
    for tree in trees {
      lacking = operators_in(tree).filter(((top, kind)) => ranks_of(levels, top, kind).is_empty())
      tokens = operators.print(tree, take_apart) catch UnknownOperator { symbol, fixity } {
        expect lacking.has((symbol, fixity))
          or (symbol == "*" and fixity == :blank and has_misplaced_blank(tree))
        continue
      }

      expect lacking.is_empty() and not has_misplaced_blank(tree)
      expect model_outcome(levels, tokens) == :tree(tree)
    }
  }
}
