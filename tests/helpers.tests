// What the tests share: a user's tree type, a table, a spelling for tokens, and ways to read and
// print that spelling.

import fixity { Level, ReadError, Shape, Table, Token }

pub type Tree =
  | leaf(Text)
  | before(Text, Tree)
  | between(Text, Tree, Tree)
  | after(Text, Tree)
  | call(Text, Tree, List<Tree>)
  | blank(Text)

pub fn call(callee: Tree, arguments: List<Tree>) -> Tree { :call(",", callee, arguments) }

pub fn build(take shape: Shape<Text, Text, Tree>) -> Tree {
  match take shape {
    :atom(name) => :leaf(name)
    :prefix(symbol, operand) => :before(symbol, operand)
    :infix(symbol, left, right) => :between(symbol, left, right)
    :postfix(symbol, operand) => :after(symbol, operand)
    :call(separator, callee, arguments) => :call(separator, callee, arguments)
    :blank(separator) => :blank(separator)
  }
}

pub fn take_apart(tree: Tree) -> Shape<Text, Text, read Tree> {
  match tree {
    :leaf(name) => :atom(name)
    :before(symbol, operand) => :prefix(symbol, operand)
    :between(symbol, left, right) => :infix(symbol, left, right)
    :after(symbol, operand) => :postfix(symbol, operand)
    :call(separator, callee, arguments) => :call(separator, callee, arguments.map(node => node))
    :blank(separator) => :blank(separator)
  }
}

// It has every kind of level, and both a loose and a tight prefix and postfix operator.
pub fn sample_levels() -> List<Level<Text>> {
  [
    :postfix(["?"]),
    :left(["or"]),
    :prefix(["not"]),
    :non_associative(["<", "="]),
    :left(["+", "-"]),
    :left(["*"]),
    :prefix(["-", "++"]),
    :right(["^"]),
    :postfix(["!", "++"]),
  ]
}

pub fn sample_table() -> Table<Text> { Table.new(sample_levels()) }

pub type Kind = left | right | non_associative | prefix | postfix

pub fn level_of(kind: Kind, symbols: [Str]) -> Level<Text> {
  owned: List<Text> = symbols.map(symbol => "{symbol}")
  match kind {
    :left => :left(owned)
    :right => :right(owned)
    :non_associative => :non_associative(owned)
    :prefix => :prefix(owned)
    :postfix => :postfix(owned)
  }
}

// Each word is a token, and an atom is a single letter.
pub fn tokens_of(text: Str) -> List<Token<Text, Text>> {
  text.words().map(word => {
    if word == "(" { return Token<Text, Text>.open }
    if word == ")" { return :close }
    if word.size == 1 and word[0].is_letter() { :atom(word) } else { :symbol(word) }
  })
}

// Builds a text that shows how the tokens were grouped.
fn bracketed(take shape: Shape<Text, Text, Text>) -> Text {
  match shape {
    :atom(name) => name
    :prefix(symbol, operand) => "[{symbol} {operand}]"
    :infix(symbol, left, right) => "[{left} {symbol} {right}]"
    :postfix(symbol, operand) => "[{operand} {symbol}]"
    :call(_, callee, arguments) => "<{([callee] + arguments).join("; ")}>"
    :blank(_) => "_"
  }
}

pub fn spelled(tokens: [Token<Text, Text>]) -> Text {
  words: List<Text> = tokens.map(token => match token {
    :atom(word) | :symbol(word) => word
    :open => "("
    :close => ")"
  })

  words.join(" ")
}

pub fn printed(levels: [Level<Text>], tree: Tree) -> Text {
  spelled(Table.new(levels).print(tree, take_apart))
}

pub fn reprinted(levels: [Level<Text>], text: Str) -> Text {
  printed(levels, Table.new(levels).read(tokens_of(text), build))
}

// Shows a call as `<callee; argument; argument>`, and a blank as `_`.
pub fn grouped(levels: [Level<Text>], text: Str) -> Text {
  Table.new(levels).read(tokens_of(text), bracketed)
}

// Shows how the text is grouped, and checks that it prints unchanged.
pub fn kept(levels: [Level<Text>], text: Str) -> Text {
  expect reprinted(levels, text) == text
  grouped(levels, text)
}

// Returns the text's error, and checks that no node was built.
pub fn error_in(levels: [Level<Text>], text: Str) -> ReadError? {
  var built = 0
  _ = Table.new(levels).read(tokens_of(text), (take shape: Shape<Text, Text, Tree>) => {
    built += 1
    build(shape)
  }) catch ReadError(error) {
    expect built == 0
    return error
  }

  none
}
