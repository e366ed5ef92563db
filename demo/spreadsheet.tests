// A model of how a spreadsheet reads a formula. It's written apart from the demo, so that
// main.tests can judge the demo by it.

// A spreadsheet's order of operators, with the demo's `or`, `and` and `not` below them.
table rank_of(word: Str, is_prefix: Bool) -> Int {
  ":"                                       | false => 10
  "-"                                       | true  => 9
  "%"                                       | false => 8
  "^"                                       | false => 7
  "*" or "/"                                | false => 6
  "+" or "-"                                | false => 5
  "=" or "<" or ">" or "<=" or ">=" or "<>" | false => 4
  "not"                                     | true  => 3
  "and"                                     | false => 2
  "or"                                      | false => 1
  _                                         | _     => 0
}

// Reads as far as an operator of this rank reaches. A spreadsheet groups every tie from the left.
fn read_operand(edit words: List<Text>, rank: Int) -> Text {
  var left = words.remove(0)
  if left == "(" {
    left = read_operand(edit words, 0)
    expect words.remove(0) == ")"
  } else if rank_of(left, true) > 0 {
    left = "({left} {read_operand(edit words, rank_of(left, true))})"
  }

  while not words.is_empty() and rank_of(words[0], false) > rank {
    symbol = words.remove(0)
    left = if symbol == "%" {
      "({left}%)"
    } else {
      "({left} {symbol} {read_operand(edit words, rank_of(symbol, false))})"
    }
  }

  left
}

// A formula that has no calls, with a pair around each operation that a spreadsheet would see.
pub fn grouping(take words: List<Text>) -> Text { read_operand(edit words, 0) }

// The names that a spreadsheet would call, which are those that touch an opening parenthesis. The
// demo's own `and` and `or` aren't names.
pub fn called_names(line: Str) -> List<Text> {
  var names = List<Text>(), word = ""
  for byte in line.bytes {
    if byte == '(' and word.size > 0 and word[0].is_letter() and word is not "and" | "or" {
      names.push(word)
    }

    if byte.is_letter() or byte.is_digit() { word.push(byte) } else { word.clear() }
  }

  names
}
