// The tree and the spelling that deep.stet and deep_calls.stet share. Each token is one character,
// and `x` is the only atom. This file has no main, so it isn't run as a script.

import fixity { ReadError, Shape, Table, Token }

pub type Tree =
  | leaf
  | before(Char, Tree)
  | between(Char, Tree, Tree)
  | after(Char, Tree)
  | call(Char, Tree, List<Tree>)
  | blank(Char)

pub fn build(take shape: Shape<Char, Char, Tree>) -> Tree {
  match take shape {
    :atom(_) => :leaf
    :prefix(symbol, operand) => :before(symbol, operand)
    :infix(symbol, left, right) => :between(symbol, left, right)
    :postfix(symbol, operand) => :after(symbol, operand)
    :call(separator, callee, arguments) => :call(separator, callee, arguments)
    :blank(separator) => :blank(separator)
  }
}

pub fn take_apart(tree: Tree) -> Shape<Char, Char, read Tree> {
  match tree {
    :leaf => :atom('x')
    :before(symbol, operand) => :prefix(symbol, operand)
    :between(symbol, left, right) => :infix(symbol, left, right)
    :after(symbol, operand) => :postfix(symbol, operand)
    :call(separator, callee, arguments) => :call(separator, callee, arguments.map(node => node))
    :blank(separator) => :blank(separator)
  }
}

fn token_of(char: Char) -> Token<Char, Char> {
  match char {
    'x' => :atom(char)
    '(' => :open
    ')' => :close
    else => :symbol(char)
  }
}

pub fn tokens_of(text: Str) -> List<Token<Char, Char>> { text.char_list().map(token_of) }

pub fn error_in(operators: Table<Char>, text: Str) -> ReadError? {
  _ = operators.read(tokens_of(text), build) catch error { return error }
  none
}
