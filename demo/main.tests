import system { FakeEnv, FakeStdout }
import ./spreadsheet

fn tidied(line: Str) -> Text { tidy(formula_operators(), line) }

// Runs the command, and returns its exit code and what it printed.
fn run(arguments: List<Text>) -> (u8, Text) {
  var stdout = FakeStdout.new()
  status = with Console = edit stdout, Env = FakeEnv { arguments } { main() }
  (status, stdout.out.utf8_lossy())
}

// Whether the command refuses the formula, and shows it on one line with this caret below.
fn has_caret(line: Str, column: Int, message: Str) -> Bool {
  shown = line.replace("\t", " ").replace("\n", " ")
  run([line]) == (1, "{shown}\n{" ".repeat(column)}^ {message}\n")
}

// Every formula with exactly this many operators, with a pair around each operation.
fn all_formulas(size: Int) -> List<Text> {
  if size == 0 { return ["A1"] }
  var formulas = List<Text>()
  for operand in all_formulas(size - 1) {
    formulas.extend(["(- {operand})", "(not {operand})", "({operand}%)"])
  }

  for cut in 0..size {
    for left in all_formulas(cut) {
      for right in all_formulas(size - 1 - cut) {
        for symbol in "or and = < > <= >= <> + - * / ^ :".words() {
          formulas.push("({left} {symbol} {right})")
        }
      }
    }
  }

  formulas
}

// Each text of up to six of these pieces that the demo accepts, with what it's tidied to.
fn short_formulas(pieces: [Str]) -> List<(Text, Text)> {
  operators = formula_operators()
  var lines: List<Text> = [""], formulas = List<(Text, Text)>()
  for _ in 0..6 {
    lines = lines.flat_map(line => pieces.map(piece => line + piece))
    for line in lines {
      tidy_line = tidy(operators, line) catch Mistake(_) { continue }
      formulas.push((line, tidy_line))
    }
  }

  formulas
}

// The command, and how it shows a mistake.

test "with no arguments, the command tidies its samples" {
  (status, output) = run([])
  expect status == 0
  expect output
    == "((A1+B1)*(C1%))-(2^(-n))  =>  (A1 + B1) * C1% - 2 ^ -n\n"
      + "A1 = (not (B1 > 0))  =>  A1 = not B1 > 0\n"
      + "(A1 = (not B1)) = C1  =>  (A1 = not B1) = C1\n"
}

test "the command goes on after a mistake, and exits with 1" {
  expect run(["A1+", "(B1)"]) == (1, "A1+\n   ^ expected an operand\n(B1)  =>  B1\n")
}

test "a mistake gets a caret under it" {
  expect has_caret("10 * (A1", 5, "this parenthesis is never closed")
  expect has_caret("10 *", 4, "expected an operand")
}

test "the caret is under the mistake in a formula that has a tab or a line break" {
  expect has_caret("A1\t+ )", 5, "expected an operand")
  expect has_caret("A1 +\nB1 C1", 8, "expected an infix or postfix operator")
}

test "a mistake is shown in the same way, whatever kind of space a formula has" {
  lines = [" A1 + )", "A1  B1", "2 * ( A1 ", "2 * ", "SUM(A1:C3 (B2:D4))", "MAX (-1,not(A1),(2%))"]
  chars = List.filled_by(0x10000, code => u32(code)).filter_map(code => Char.of(code))
  for space in chars.filter(char => char.is_space()) {
    for line in lines { expect run([line.replace(" ", "{space}")]) == run([line]) }
  }
}

// Splitting a formula into words.

test "a symbol that the demo lacks is refused, and so is an empty formula" {
  message = "this symbol isn't an operator"
  expect has_caret("$A$1", 0, message)
  expect has_caret("A1&B1", 2, message)
  expect has_caret(`"x"`, 0, message)
  expect has_caret("", 0, "expected an operand")
}

test "a comparison of two characters is one operator, beside `<`" {
  symbol = each("<=", ">=", "<>")
  expect tidied("(A1+1){symbol}(-B1)") == "A1 + 1 {symbol} -B1"
  expect has_caret("A1<B1{symbol}C1", 5, "this operator doesn't associate, so it needs parentheses")
  expect has_caret("A1{symbol[..1]} {symbol[1..]}B1", 4, "expected an operand")
  expect has_caret("A1{symbol}=B1", 4, "expected an operand")
}

test "a number keeps the sign of its exponent" {
  expect tidied("2*(1E+5)") == "2 * 1E+5"
  expect tidied("A1*1e-5") == "A1 * 1e-5"
}

// Numbers in each notation, and names that look like the start of one.
fn sample_values() -> List<Text> {
  var values: List<Text> = ["A1", "E1", "e", "rate", "Q1e"]
  for digits in ["1", "25", "2.5", ".5", "3."] {
    for exponent in ["", "e5", "E5", "e-5", "E-05", "e+5", "E+10"] {
      values.push("{digits}{exponent}")
    }
  }

  values
}

test "tidying never splits a value, or joins it to its neighbor" {
  values = sample_values()
  symbol = each("+", "-", "*", "/", "^", "<", "<=", ">=", "<>")
  for left in values {
    for right in values {
      tidy_line = "{left} {symbol} {right}"
      for line in ["{left}{symbol}{right}", "({left}){symbol}({right})", tidy_line] {
        expect tidied(line) == tidy_line
      }
    }
  }
}

// The order of operators.

test "a formula is printed without its spare parentheses" {
  expect tidied("((A1+B1)*(C1%))-(2^(-n))") == "(A1 + B1) * C1% - 2 ^ -n"
  expect tidied("A1 = (not B1)") == "A1 = not B1"
}

test "a power keeps the parentheses that a spreadsheet needs" {
  expect tidied("EXP(-(A1^2)/2)") == "EXP(-(A1 ^ 2) / 2)"
  expect tidied("(-A1)^2") == "-A1 ^ 2"
  expect tidied("2^(3^2)") == "2 ^ (3 ^ 2)"
  expect tidied("(2^3)^2") == "2 ^ 3 ^ 2"
}

test "a sign is tighter than `%` and `^`, and looser than a range" {
  expect tidied("-(A1%)") == "-(A1%)"
  expect tidied("(-A1)%") == "-A1%"
  expect tidied("(2^(-n))^(3%)") == "2 ^ -n ^ 3%"
  expect tidied("-(A1:B2)") == "-A1:B2"
}

test "a spreadsheet groups any tidied formula as it did the original" {
  for line in all_formulas(each(1..=3)) {
    words: List<Text> = split_words(tidied(line)).map(word => word.text)
    expect spreadsheet.grouping(words) == line
  }
}

// Calls.

test "calls and ranges are tidied" {
  expect tidied("IF((A1>=0),ROUND((SUM(B1:B9))*(1+(C1%)),2),NOW())")
    == "IF(A1 >= 0, ROUND(SUM(B1:B9) * (1 + C1%), 2), NOW())"
  expect tidied("A1:(INDEX(B1:B9,2))") == "A1:INDEX(B1:B9, 2)"
  expect tidied("MAX(-1,not(A1),(2%))") == "MAX(-1, not(A1), 2%)"
  expect tidied("-((A1 : B1):C1)%") == "-A1:B1:C1%"
  expect tidied("A1:(B1:C1)") == "A1:(B1:C1)"
}

test "an argument may be left blank" {
  expect tidied("SUM(A1,,B1)") == "SUM(A1, , B1)"
  expect tidied("IF((A1>0),,(B1))") == "IF(A1 > 0, , B1)"
  expect tidied("VLOOKUP(A1,B:C,2,)") == "VLOOKUP(A1, B:C, 2,)"
  expect tidied("IF( , , )") == "IF(, ,)"
  expect tidied("IF(,-1,)-NOW( )") == "IF(, -1,) - NOW()"
}

test "a comma only separates arguments" {
  expect has_caret("SUM(A1+,B1)", 7, "expected an operand")
  expect has_caret("SUM((A1,B1))", 7, "this separator belongs between a call's arguments")
}

test "only a word that begins with a letter can be called" {
  callee = each("2", "(A1)", ".5", "1e5", "A1%", "SUM(A1)", "A1:2")

  // What comes later makes no difference, but an earlier mistake is still the first.
  line = callee + each("(A1+B1)", "(B1)", "()", "(A1+", "(&")
  expect has_caret(line, callee.size, "expected an infix or postfix operator")
  expect has_caret("*{line}", 0, "expected an operand")
}

test "a call's parenthesis has to touch its name" {
  message = "expected an infix or postfix operator"
  expect has_caret("SUM(A1:C3 (B2:D4))", 10, message)
  expect has_caret("SUM(A1:C3 B2:D4)", 10, message)
  expect has_caret("MAX (-1,not(A1),(2%))", 4, message)
  expect has_caret("NOW  ()", 5, message)
  expect tidied("A1:(LOG10( B1 ))") == "A1:LOG10(B1)"
}

test "`not` is called if a parenthesis touches it, and is otherwise the operator" {
  expect tidied("not(A1)+1") == "not(A1) + 1"
  expect tidied("not (A1)+1") == "not A1 + 1"
  expect tidied("not ((A1 or B1))") == "not (A1 or B1)"
  expect tidied("not\t(not(A1,B1))") == "not not(A1, B1)"
  expect tidied("A1 and(B1)") == "A1 and B1"
  expect tidied("A1 or(B1)") == "A1 or B1"
}

test "tidying keeps every call, and makes no other" {
  name = each("not", "NOT", "and", "or", "SUM")
  for (line, tidy_line) in short_formulas([name, "A1", "2", "(", ")", " ", ",", "-"]) {
    expect spreadsheet.called_names(tidy_line) == spreadsheet.called_names(line)
  }
}

// Reading a tidied formula again.

fn tree_of(line: Str) -> Formula { read_formula(formula_operators(), split_words(line)) }

fn expect_settled(line: Str, tidy_line: Str) {
  expect tree_of(tidy_line) == tree_of(line)
  expect tidied(tidy_line) == tidy_line
}

test "a tidied formula reads as the same tree, and tidying it again changes nothing" {
  operand = each("A1", "1e", "not(A1)", "IF(,not (2),)")
  for formula in all_formulas(3) {
    line = formula.replace("A1", operand)
    expect_settled(line, tidied(line))
  }
}

test "any short text that's accepted keeps its tree when tidied, and then stays as it is" {
  pieces = each("not A1 or ,", "not A1 : %", "1e 5 - :", "A1 < > =", "2 - ^ %").words().list()
  for (line, tidy_line) in short_formulas(pieces + ["(", ")", " "]) {
    expect_settled(line, tidy_line)
  }
}
