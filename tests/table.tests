import fixity { Ambiguous, Level, Table }

fn verdict(levels: [Level<Text>]) -> Text {
  _ = Table.new(levels) catch problem { return "{problem}" }
  "accepted"
}

test "a symbol can't be both infix and postfix" {
  expect Table<Text>.new([:left(["+", "!"]), :postfix(["!"])]) fails Ambiguous {
    symbol: "!",
    first: :infix,
    second: :postfix,
  }

  expect verdict([:postfix(["!"]), :left(["+"]), :right(["!"])]) == "`!` is both postfix and infix"
}

test "a symbol can't have two precedences or two associativities" {
  expect verdict([:left(["+"]), :left(["*", "+"])]) == "`+` is infix at two levels"
  expect verdict([:right(["+"]), :non_associative(["+"])]) == "`+` is infix at two levels"
  expect verdict([:prefix(["-"]), :prefix(["-"])]) == "`-` is prefix at two levels"
  expect verdict([:postfix(["!"]), :postfix(["!"])]) == "`!` is postfix at two levels"
}

test "a prefix symbol may also be infix or postfix" {
  expect verdict([:left(["-"]), :prefix(["-", "++"]), :postfix(["++"])]) == "accepted"
}

test "an empty table, an empty level and a repeat within a level are harmless" {
  expect verdict([]) == "accepted"
  expect verdict([:left([]), :left(["+", "+"]), :prefix(["-", "-"])]) == "accepted"
}

test "a table can't have two levels of calls, whatever their separators" {
  separator = each(",", ";")
  levels: List<Level<Text>> = [:left(["+"]), :calls(","), :left(["."]), :calls(separator)]
  expect Table.new(levels) fails Ambiguous { symbol, first: :call, second: :call }
    and symbol == separator
  expect verdict(levels) == "the table has two levels of calls"
}

test "a separator can't also be postfix" {
  expect Table<Text>.new([:calls(","), :postfix(["!", ","])]) fails Ambiguous {
    symbol: ",",
    first: :call,
    second: :postfix,
  }

  expect Table<Text>.new([:postfix([","]), :calls(",")]) fails Ambiguous {
    symbol: ",",
    first: :postfix,
    second: :call,
  }

  expect verdict([:calls(","), :postfix([","])]) == "`,` is both the separator of calls and postfix"
  expect verdict([:postfix([","]), :calls(",")]) == "`,` is both the separator of calls and postfix"
}

test "a separator may also be prefix or infix" {
  expect verdict([:left([","]), :calls(","), :prefix([","]), :postfix(["!"])]) == "accepted"
  expect verdict([:prefix([","]), :calls(","), :right([","])]) == "accepted"
}

test "a level that allows blanks is a level of calls like any other" {
  blanks = Level<Text>.calls_with_blanks(",")
  expect verdict([:left([","]), blanks, :prefix(["-"]), :postfix(["!"])]) == "accepted"
  expect verdict([:prefix(["-"]), blanks, :right([","])]) == "accepted"
  expect verdict([blanks, :postfix([","])]) == "`,` is both the separator of calls and postfix"
  expect verdict([:postfix([","]), blanks]) == "`,` is both the separator of calls and postfix"

  other: Level<Text> = each(:calls(","), :calls(";"), blanks)
  expect verdict([blanks, other]) == "the table has two levels of calls"
  expect verdict([other, blanks]) == "the table has two levels of calls"
}

// `f(, a)` could be a blank and `a`, or the one argument `, a`.
test "a separator can't also be prefix where blanks are allowed" {
  expect Table<Text>.new([:calls_with_blanks(","), :prefix(["-", ","])]) fails Ambiguous {
    symbol: ",",
    first: :blank,
    second: :prefix,
  }

  expect Table<Text>.new([:prefix([","]), :calls_with_blanks(",")]) fails Ambiguous {
    symbol: ",",
    first: :prefix,
    second: :blank,
  }

  expect verdict([:prefix([","]), :calls_with_blanks(",")])
    == "`,` is both the separator of calls with blanks and prefix"
}

test "two levels of calls are blamed, and not an infix operator that's also their separator" {
  var levels: List<Level<Text>> = [
    each(:calls(","), :calls_with_blanks(",")),
    each(:calls(","), :calls_with_blanks(",")),
  ]
  levels.insert(each(0..=2), :left([","]))
  expect Table.new(levels) fails Ambiguous { symbol: ",", first: :call, second: :call }
  expect verdict(levels) == "the table has two levels of calls"
}
