// Tidies spreadsheet formulas. It reads each argument as a formula, and prints it again without the
// parentheses that it doesn't need. With no arguments, it tidies a few samples.

must only panic explicitly

import fixity { Problem, ReadError, Shape, Table, Token }

pub type Formula =
  | value(Text)  // A number, a cell or a function's name.
  | unary(Text, Formula)
  | binary(Text, Formula, Formula)
  | percent(Formula)
  | call(Formula, List<Formula>)
  | blank  // An argument that's left out.

fn formula_operators() -> Table<Text> {
  Table<Text>.new([
    :left(["or"]),
    :left(["and"]),
    :prefix(["not"]),
    :non_associative(["=", "<", ">", "<=", ">=", "<>"]),
    :left(["+", "-"]),
    :left(["*", "/"]),
    // As in a spreadsheet, `2^3^2` is `(2^3)^2`, and `-A1^2` is `(-A1)^2`.
    :left(["^"]),
    :postfix(["%"]),
    :prefix(["-"]),
    :left([":"]),
    :calls_with_blanks(","),
  ])
}

fn take_apart(formula: Formula) -> Shape<Text, Text, read Formula> {
  match formula {
    :value(text) => :atom(text)
    :unary(symbol, operand) => :prefix(symbol, operand)
    :binary(symbol, left, right) => :infix(symbol, left, right)
    :percent(operand) => :postfix("%", operand)
    :call(callee, arguments) => :call(",", callee, arguments.map(argument => argument))
    :blank => :blank(",")
  }
}

fn build(take shape: Shape<Text, Text, Formula>) -> Formula {
  match take shape {
    :atom(text) => :value(text)
    :prefix(symbol, operand) => :unary(symbol, operand)
    :infix(symbol, left, right) => :binary(symbol, left, right)
    :postfix(_, operand) => :percent(operand)
    :call(_, callee, arguments) => :call(callee, arguments)
    :blank(_) => :blank
  }
}

// The package's two laws hold for these formulas, though `build` doesn't store a postfix symbol.
pub proof fn tidying_is_safe_and_shortest(formula: Formula, other: [Token<Text, Text>]) {
  spec operators = formula_operators()

  claim if operators.print(formula, take_apart) returns tokens {
    operators.read(tokens, build) == formula
  }

  claim if operators.print(formula, take_apart) returns tokens
      and operators.read(other, build) returns found
      and found == formula {
    tokens.size <= other.size
  }

  operators.printing_reads_back(formula, take_apart, build)
  operators.printing_is_shortest(formula, other, take_apart, build)
}

// Spelling and spacing are the caller's job, so the rest of this file is up to you.

// A token's text, and the column where it starts.
data Word {
  text: Text,
  column: Size,
  is_alphanumeric: Bool,  // It's a number or a name, and not punctuation.
  is_touching: Bool,      // There's no space between it and the word before.
}

fn is_word_char(char: Char) -> Bool { char is 'a'..='z' | 'A'..='Z' | '0'..='9' | '.' }

// Whether a word and the characters after it are a number with a signed exponent, such as `1e-5`.
fn has_signed_exponent(word: Str, rest: [Char]) -> Bool {
  rest is ['+' | '-', '0'..='9', ..]
    and word.lower_ascii().strip_suffix("e") is some(digits)
    and digits.bytes.any(byte => byte.is_digit())
    and digits.bytes.all(byte => byte.is_digit() or byte == '.')
}

// Whether the character in this column is part of the word that it touches.
fn continues(word: Word, chars: [Char], column: Size) -> Bool {
  require column < chars.size

  match chars[column] {
    char if is_word_char(char) => word.is_alphanumeric
    '=' => word.text is "<" | ">"
    '>' => word.text == "<"
    else => has_signed_exponent(word.text, chars[column..])
  }
}

fn split_words(line: Str) -> List<Word> {
  chars = line.char_list()
  var words = List<Word>(), is_touching = false
  for column, char in chars {
    if is_touching and edit words.last() is some(last) and continues(last, chars, column) {
      last.text.push_char(char)
    } else if char.is_space() {
      is_touching = false
    } else {
      words.push(Word { text: "{char}", column, is_alphanumeric: is_word_char(char), is_touching })
      is_touching = true
    }
  }

  words
}

fn token_of(word: Word, later: [Word]) -> Token<Text, Text> {
  match word.text {
    "(" => :open
    ")" => :close
    // In `not(A1)`, it's the name of a spreadsheet's function.
    "not" if later is [next, ..] and next.text == "(" and next.is_touching => :atom(word.text)
    "and" | "or" | "not" => :symbol(word.text)
    else => if word.is_alphanumeric { :atom(word.text) } else { :symbol(word.text) }
  }
}

fn tokens_of(words: [Word]) -> List<Token<Text, Text>> {
  List.filled_by(words.size, at => token_of(words[at], words[at + 1..]))
}

fn ends_operand(token: Token<Text, Text>) -> Bool { token is :atom(_) | :close | :symbol("%") }

fn is_name(token: Token<Text, Text>) -> Bool {
  token is :atom(text) and text.get(0) is some(first) and first.is_letter()
}

// The package lets any operand be called, but here only a name that touches its parenthesis can be,
// since in a spreadsheet a space there intersects two ranges. This finds the first parenthesis that
// would begin any other call.
fn find_refused_call(words: [Word], tokens: [Token<Text, Text>]) -> Size? {
  require tokens.size == words.size

  for at in 1..tokens.size {
    callee = tokens[at - 1]
    is_call = tokens[at] is :open and ends_operand(callee)
    if is_call and not (is_name(callee) and words[at].is_touching) { return at }
  }

  none
}

fn read_formula(operators: Table<Text>, words: [Word]) -> Formula {
  tokens = tokens_of(words)
  at = find_refused_call(words, tokens) else return operators.read(tokens, build)

  // A mistake before the refused call comes first, but a parenthesis may still be open there.
  _ = operators.read(tokens[..at], build) catch ReadError { problem: :unclosed, .. } {}
  fail ReadError { at, problem: :expected_operator }
}

fn spell(tokens: [Token<Text, Text>]) -> Text {
  var line = "", wants_operand = true
  for at, token in tokens {
    match token {
      :atom(text) => line.add(text)
      :open => line.add("(")
      :close => line.add(")")
      :symbol("not") => line.add("not ")
      :symbol(",") => line.add(if tokens.get(at + 1) is some(:close) { "," } else { ", " })
      :symbol(symbol) =>
        line.add(if wants_operand or symbol is "%" | ":" { symbol } else { " {symbol} " })
    }

    wants_operand = not ends_operand(token)
  }

  line
}

data Mistake { column: Size, problem: Problem }

// Returns the line without its spare parentheses, or fails with its first mistake.
fn tidy(operators: Table<Text>, line: Str) -> Text {
  words = split_words(line)
  formula = read_formula(operators, words) catch ReadError { at, problem } {
    column = if at == words.size { line.char_count() } else { words[at].column }
    fail Mistake { column, problem }
  }

  spell(operators.print(formula, take_apart))
}

// A tab or a line break isn't one column wide, so it would push a mistake away from its caret.
fn with_plain_spaces(line: Str) -> Text {
  var plain = ""
  for char in line.chars {
    plain.push_char(if char.is_space() { ' ' } else { char })
  }

  plain
}

fn with_caret(line: Str, mistake: Mistake) -> Text {
  "{with_plain_spaces(line)}\n{" ".repeat(mistake.column)}^ {mistake.problem.message}"
}

fn main() -> u8 {
  operators = formula_operators()
  var lines: List<Text> = Env.args().map(argument => "{argument}")
  if lines.is_empty() {
    lines = ["((A1+B1)*(C1%))-(2^(-n))", "A1 = (not (B1 > 0))", "(A1 = (not B1)) = C1"]
  }

  var status: u8 = 0
  for line in lines {
    tidy_line = tidy(operators, line) catch Mistake(mistake) {
      Console.print(with_caret(line, mistake))
      status = 1
      continue
    }

    Console.print("{line}  =>  {tidy_line}")
  }

  status
}
