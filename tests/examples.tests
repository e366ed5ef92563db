// Reads and prints text with some levels, for the examples of calls and blanks.

import fixity { Level, ReadError, Shape, Table }
import ./helpers { Tree, bracketed, build, spelled, take_apart, tokens_of }

pub fn printed(levels: [Level<Text>], tree: Tree) -> Text {
  spelled(Table.new(levels).print(tree, take_apart))
}

// Shows a call as `<callee; argument; argument>`, and a blank as `_`.
fn grouped(levels: [Level<Text>], text: Str) -> Text {
  Table.new(levels).read(tokens_of(text), bracketed)
}

pub fn reprinted(levels: [Level<Text>], text: Str) -> Text {
  printed(levels, Table.new(levels).read(tokens_of(text), build))
}

// Shows how the text is grouped, and checks that it prints unchanged.
pub fn kept(levels: [Level<Text>], text: Str) -> Text {
  expect reprinted(levels, text) == text
  grouped(levels, text)
}

// Returns the text's error, and checks that no node was built.
pub fn error_in(levels: [Level<Text>], text: Str) -> ReadError? {
  var built = 0
  _ = Table.new(levels).read(tokens_of(text), (take shape: Shape<Text, Text, Tree>) => {
    built += 1
    build(shape)
  }) catch ReadError(error) {
    expect built == 0
    return error
  }

  none
}
