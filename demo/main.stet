// Tidies spreadsheet formulas. It reads each argument as a formula, and prints it again without the
// parentheses that it doesn't need. With no arguments, it tidies a few samples.

must only panic explicitly

import fixity { Shape, Table, Token }

pub type Formula =
  | value(Text)  // A number, a cell or a function's name.
  | unary(Text, Formula)
  | binary(Text, Formula, Formula)
  | percent(Formula)
  | call(Formula, List<Formula>)
  | blank  // An argument that's left out.

fn formula_operators() -> Table<Text> {
  Table<Text>.new([
    :left(["or"]),
    :left(["and"]),
    :prefix(["not"]),
    :non_associative(["=", "<", ">", "<=", ">=", "<>"]),
    :left(["+", "-"]),
    :left(["*", "/"]),
    // As in a spreadsheet, `2^3^2` is `(2^3)^2`, and `-A1^2` is `(-A1)^2`.
    :left(["^"]),
    :postfix(["%"]),
    :prefix(["-"]),
    :left([":"]),
    :calls_with_blanks(","),
  ])
}

fn take_apart(formula: Formula) -> Shape<Text, Text, read Formula> {
  match formula {
    :value(text) => :atom(text)
    :unary(symbol, operand) => :prefix(symbol, operand)
    :binary(symbol, left, right) => :infix(symbol, left, right)
    :percent(operand) => :postfix("%", operand)
    :call(callee, arguments) => :call(",", callee, arguments.map(argument => argument))
    :blank => :blank(",")
  }
}

fn build(take shape: Shape<Text, Text, Formula>) -> Formula {
  match take shape {
    :atom(text) => :value(text)
    :prefix(symbol, operand) => :unary(symbol, operand)
    :infix(symbol, left, right) => :binary(symbol, left, right)
    :postfix(_, operand) => :percent(operand)
    :call(_, callee, arguments) => :call(callee, arguments)
    :blank(_) => :blank
  }
}

// The package's two laws hold for these formulas, though `build` doesn't store a postfix symbol.
pub proof fn tidying_is_safe_and_shortest(formula: Formula, other: [Token<Text, Text>]) {
  spec operators = formula_operators()

  claim if operators.print(formula, take_apart) returns tokens {
    operators.read(tokens, build) == formula
  }

  claim if operators.print(formula, take_apart) returns tokens
      and operators.read(other, build) returns found
      and found == formula {
    tokens.size <= other.size
  }

  operators.printing_reads_back(formula, take_apart, build)
  operators.printing_is_shortest(formula, other, take_apart, build)
}

// Spelling and spacing are the caller's job, so the rest of this file is up to you.

// A token's text, and the column where it starts.
data Word { text: Text, column: Size }

fn is_word_char(char: Char) -> Bool { char is 'a'..='z' | 'A'..='Z' | '0'..='9' | '.' }

// Whether a word and the characters after it are a number with a signed exponent, such as `1e-5`.
fn has_signed_exponent(word: Str, rest: [Char]) -> Bool {
  rest is ['+' | '-', '0'..='9', ..]
    and word.lower_ascii().strip_suffix("e") is some(digits)
    and digits.bytes.any(byte => byte.is_digit())
    and digits.bytes.all(byte => byte.is_digit() or byte == '.')
}

// Whether a word and the character after it are a comparison such as `<=`.
fn is_comparison(word: Str, char: Char) -> Bool { "{word}{char}" is "<=" | ">=" | "<>" }

fn split_words(line: Str) -> List<Word> {
  chars = line.char_list()
  var words = List<Word>(), is_in_word = false
  for column, char in chars {
    if is_in_word
        and (is_word_char(char)
          or has_signed_exponent(words[words.size - 1].text, chars[column..])) {
      words[words.size - 1].text.push_char(char)
    } else if words.last() is some(last)
        and last.column + 1 == column
        and is_comparison(last.text, char) {
      words[words.size - 1].text.push_char(char)
    } else {
      if not char.is_space() { words.push(Word { text: "{char}", column }) }
      is_in_word = is_word_char(char)
    }
  }

  words
}

fn token_of(word: Str) -> Token<Text, Text> {
  match word {
    "(" => :open
    ")" => :close
    "and" | "or" | "not" => :symbol(word)
    else => if word.char_list().any(is_word_char) { :atom(word) } else { :symbol(word) }
  }
}

// Whether an opening parenthesis follows the word at this index, with no space between.
fn touches_parenthesis(words: [Word], at: Int) -> Bool {
  words.get(at) is some(word)
    and words.get(at + 1) is some(next)
    and next.text == "("
    and next.column == word.column + word.text.char_count()
}

// The package lets any operand be called, but here only a name that touches its parenthesis can be,
// since in a spreadsheet a space there intersects two ranges. Any other opening parenthesis after
// an operand is passed as an atom. That's refused where it stands, like any second operand.
fn tokens_of(words: [Word]) -> List<Token<Text, Text>> {
  var tokens = List<Token<Text, Text>>()
  for at, word in words {
    is_called_not = word.text == "not" and touches_parenthesis(words, at)
    is_misplaced = word.text == "("
      and tokens.last() is some(last)
      and ends_operand(last)
      and not (is_name(last) and touches_parenthesis(words, at - 1))
    tokens.push(if is_called_not or is_misplaced { :atom(word.text) } else { token_of(word.text) })
  }

  tokens
}

fn ends_operand(token: Token<Text, Text>) -> Bool { token is :atom(_) | :close | :symbol("%") }

fn is_name(token: Token<Text, Text>) -> Bool {
  token is :atom(text) and text.get(0) is some(first) and first.is_letter()
}

fn spell(tokens: [Token<Text, Text>]) -> Text {
  var line = "", wants_operand = true
  for at, token in tokens {
    match token {
      :atom(text) => line.add(text)
      :open => line.add("(")
      :close => line.add(")")
      :symbol("not") => line.add("not ")
      :symbol(",") => line.add(if tokens.get(at + 1) is some(:close) { "," } else { ", " })
      :symbol(symbol) =>
        line.add(if wants_operand or symbol is "%" | ":" { symbol } else { " {symbol} " })
    }

    wants_operand = not ends_operand(token)
  }

  line
}

// A tab or a line break isn't one column wide, so it would push a mistake away from its caret.
fn with_plain_spaces(line: Str) -> Text {
  var plain = ""
  for char in line.chars {
    plain.push_char(if char.is_space() { ' ' } else { char })
  }

  plain
}

// Prints the line tidied, or else points to its mistake and returns false.
fn tidy(operators: Table<Text>, line: Str) -> Bool {
  words = split_words(line)
  formula = operators.read(tokens_of(words), build) catch error {
    column = if error.at == words.size { line.char_count() } else { words[error.at].column }
    Console.print("{with_plain_spaces(line)}\n{" ".repeat(column)}^ {error.problem.message}")
    return false
  }

  Console.print("{line}  =>  {spell(operators.print(formula, take_apart))}")
  true
}

fn main() -> u8 {
  operators = formula_operators()
  var lines: List<Text> = Env.args().map(argument => "{argument}")
  if lines.is_empty() {
    lines = ["((A1+B1)*(C1%))-(2^(-n))", "A1 = (not (B1 > 0))", "(A1 = (not B1)) = C1"]
  }

  var status: u8 = 0
  for line in lines {
    if not tidy(operators, line) { status = 1 }
  }

  status
}
