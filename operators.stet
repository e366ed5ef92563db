// The table of operators, which turns levels of precedence into binding powers.

part of fixity

// The operators that share one precedence. They're all of one kind, so a level can't leave it open
// how two of them group.
pub type Level<Symbol> =
  | left(List<Symbol>)             // Infix, where `a - b - c` is `(a - b) - c`.
  | right(List<Symbol>)            // Infix, where `a ^ b ^ c` is `a ^ (b ^ c)`.
  | non_associative(List<Symbol>)  // Infix, where `a < b < c` is an error.
  | prefix(List<Symbol>)
  | postfix(List<Symbol>)
  | calls(Symbol)              // Calls such as `f(a, b)`, whose arguments this symbol separates.
  | calls_with_blanks(Symbol)  // The same, but an argument may be left blank, as in `f(a, , b)`.

// A table gave a symbol two meanings that a reader couldn't tell apart. `first` is its fixity at
// the looser level. The two are the same if the symbol just has two precedences. They're both
// `call` if the table has two levels of calls, and then `symbol` is the tighter one's separator.
// One is `blank` if the other is `prefix`, and the symbol separates calls that allow blanks.
pub data Ambiguous<Symbol> { symbol: Symbol, first: Fixity, second: Fixity }

Ambiguous<Symbol: Shown> is Shown {
  fn text(self) -> Text {
    match (@first, @second) {
      (:call, :call) => "the table has two levels of calls"
      (:call, other) | (other, :call) => "`{@symbol}` is both the separator of calls and {other}"
      (:blank, other) | (other, :blank) =>
        "`{@symbol}` is both the separator of calls with blanks and {other}"
      _ if @first == @second => "`{@symbol}` is {@first} at two levels"
      else => "`{@symbol}` is both {@first} and {@second}"
    }
  }
}

// How strongly an operator holds the operand on one of its sides. An operand that stands between
// two operators belongs to the stronger one, and a tie is an error.
type Power = Int where loosest < it < tightest

const loosest = 0
const tightest = 1 << 62

// An operator that follows an operand. It's postfix if it has no power on its right.
data Follower { left: Power, right: Power? }

fn Follower.fixity(self) -> Fixity {
  if @right is none { :postfix } else { :infix }
}

// A call holds its callee with this power, as a postfix operator would.
data Calls<Symbol> { separator: Symbol, power: Power, allows_blanks: Bool }

// A language's operators, which drive both `print` and `read`.
pub type Table<Symbol: Key + Owned + Copy> {
  // A reader always knows whether it has just seen an operand, so a symbol can have one meaning in
  // each of these maps.
  prefixes: Map<Symbol, Power>,
  followers: Map<Symbol, Follower>,
  calls: Calls<Symbol>?,
}
  // The separator is never postfix.
  claim if @calls is some(calls) and @followers.get(calls.separator) is some(follower) {
    follower.right is not none
  }

  // Where blanks are allowed it's never prefix, or `f(, a)` could have one argument or two.
  claim if @calls is some(calls) and calls.allows_blanks { not @prefixes.has(calls.separator) }

// Makes a table from its levels, which go from the loosest to the tightest. A symbol may be prefix
// at one level, and either infix or postfix at one other. One level may be of calls, and its
// separator may also be infix. It may be prefix too, unless that level allows blanks.
pub fn Table.new(levels: [Level<Symbol>]) -> Table<Symbol> fails Ambiguous<Symbol> {
  claim fails == any i in 0..levels.size {
    any j in 0..i { levels[i].clashes_with(levels[j]) }
  }

  // The error names the symbol that clashes, and its two fixities in the order of their levels.
  // Two levels of calls clash even if their separators differ.
  claim if fails Ambiguous { symbol, first, second } {
    any i in 0..levels.size {
      levels[i].declares(symbol, second) and any j in 0..i {
        if first == :call and second == :call {
          levels[j].is_of_calls()
        } else {
          levels[j].declares(symbol, first)
        }
      }
    }
  }

  // A table with only those two things in it would be refused too.
  claim if fails Ambiguous { symbol, first, second } {
    lone_level(symbol, second).clashes_with(lone_level(symbol, first))
  }

  claim if succeeds { result.has_exactly(levels) }
  claim if succeeds {
    every symbol: Symbol {
      every fixity: Fixity {
        result.has(symbol, fixity) == any level in levels { level.declares(symbol, fixity) }
      }
    }
  }

  var operators = Table<Symbol> { prefixes: Map(), followers: Map(), calls: none }
  for rank, level in levels {
    invariant operators.has_exactly(levels[..rank])
    invariant every i in 0..rank {
      every j in 0..i { not levels[i].clashes_with(levels[j]) }
    }

    // Each level has two powers, so that an infix operator can be stronger on one side.
    weak = 2 * rank + 1
    strong = weak + 1
    match level {
      :left(symbols) => operators.add_followers(symbols, Follower { left: weak, right: strong })
      :right(symbols) => operators.add_followers(symbols, Follower { left: strong, right: weak })
      :non_associative(symbols) =>
        operators.add_followers(symbols, Follower { left: weak, right: weak })
      :prefix(symbols) => operators.add_prefixes(symbols, weak)
      :postfix(symbols) => operators.add_followers(symbols, Follower { left: weak, right: none })
      :calls(separator) =>
        operators.add_calls(Calls { separator, power: weak, allows_blanks: false })
      :calls_with_blanks(separator) =>
        operators.add_calls(Calls { separator, power: weak, allows_blanks: true })
    }
  }

  operators
}

fn Table.add_prefixes(edit self, symbols: [Symbol], power: Power) fails Ambiguous<Symbol> {
  claim fails == any symbol in symbols {
    ((old @prefixes).get(symbol) is some(earlier) and earlier != power) or @has(symbol, :blank)
  }

  claim if fails Ambiguous { symbol, first, second } {
    symbols.has(symbol)
      and second == :prefix
      and if first == :blank {
        @has(symbol, :blank)
      } else {
        first == :prefix and (old @prefixes).has(symbol)
      }
  }

  claim if succeeds {
    every symbol: Symbol {
      @prefixes.get(symbol)
        == if symbols.has(symbol) { some(power) } else { (old @prefixes).get(symbol) }
    }
  }

  for symbol in symbols {
    if @prefixes.get(symbol) is some(earlier) and earlier != power {
      fail Ambiguous { symbol, first: :prefix, second: :prefix }
    }

    if @allows_blank(symbol) { fail Ambiguous { symbol, first: :blank, second: :prefix } }
    @prefixes[symbol] = power
  }
}

fn Table.add_followers(edit self, symbols: [Symbol], follower: Follower) fails Ambiguous<Symbol> {
  claim fails == any symbol in symbols {
    ((old @followers).get(symbol) is some(earlier) and earlier != follower)
      or (follower.right is none and @has(symbol, :call))
  }

  claim if fails Ambiguous { symbol, first, second } {
    symbols.has(symbol)
      and second == follower.fixity()
      and if first == :call {
        second == :postfix and @has(symbol, :call)
      } else {
        (old @followers).get(symbol) is some(earlier) and first == earlier.fixity()
      }
  }

  claim if succeeds {
    every symbol: Symbol {
      @followers.get(symbol)
        == if symbols.has(symbol) { some(follower) } else { (old @followers).get(symbol) }
    }
  }

  for symbol in symbols {
    if @followers.get(symbol) is some(earlier) and earlier != follower {
      fail Ambiguous { symbol, first: earlier.fixity(), second: follower.fixity() }
    }

    if follower.right is none and @is_separator(symbol) {
      fail Ambiguous { symbol, first: :call, second: :postfix }
    }

    @followers[symbol] = follower
  }
}

fn Table.add_calls(edit self, calls: Calls<Symbol>) fails Ambiguous<Symbol> {
  separator = calls.separator
  if @calls is not none {
    fail Ambiguous { symbol: separator, first: :call, second: :call }
  }

  if @followers.get(separator) is some(follower) and follower.right is none {
    fail Ambiguous { symbol: separator, first: :postfix, second: :call }
  }

  if calls.allows_blanks and @prefixes.has(separator) {
    fail Ambiguous { symbol: separator, first: :prefix, second: :blank }
  }

  @calls = calls
}

fn Table.is_separator(self, symbol: Symbol) -> Bool {
  @calls is some(calls) and calls.separator == symbol
}

// Whether an argument beside this symbol may be left blank.
fn Table.allows_blank(self, symbol: Symbol) -> Bool {
  @calls is some(calls) and calls.allows_blanks and calls.separator == symbol
}

spec fn Level.is_of_calls(self) -> Bool { self is :calls(_) | :calls_with_blanks(_) }

spec fn Level.symbols(self) -> [Symbol] {
  match self {
    :left(symbols)
      | :right(symbols)
      | :non_associative(symbols)
      | :prefix(symbols)
      | :postfix(symbols) => symbols
    :calls(separator) | :calls_with_blanks(separator) => [separator]
  }
}

// Whether a level lists the symbol, and gives it this fixity.
pub spec fn Level.declares<Symbol: Key>(self, symbol: Symbol, fixity: Fixity) -> Bool {
  @symbols().has(symbol) and match self {
    :left(_) | :right(_) | :non_associative(_) => fixity == :infix
    :prefix(_) => fixity == :prefix
    :postfix(_) => fixity == :postfix
    :calls(_) => fixity == :call
    :calls_with_blanks(_) => fixity is :call | :blank
  }
}

// Whether the table has this operator, which it does if one of its levels declared it.
pub spec fn Table.has(self, symbol: Symbol, fixity: Fixity) -> Bool {
  match fixity {
    :prefix => @prefixes.has(symbol)
    :infix => @followers.get(symbol) is some(follower) and follower.right is not none
    :postfix => @followers.get(symbol) is some(follower) and follower.right is none
    :call => @calls is some(calls) and calls.separator == symbol
    :blank => @calls is some(calls) and calls.separator == symbol and calls.allows_blanks
  }
}

// Whether two levels are both of calls, or have a symbol in common that they can't share.
spec fn Level.clashes_with<Symbol: Key>(self, other: Level<Symbol>) -> Bool {
  if @is_of_calls() and other.is_of_calls() { return true }
  not (can_share(self, other) or can_share(other, self))
    and any symbol in @symbols() { other.symbols().has(symbol) }
}

// The kinds of level between which a reader can tell a symbol's two meanings apart. Each pair is
// listed in just one order.
spec fn can_share<Symbol>(one: Level<Symbol>, other: Level<Symbol>) -> Bool {
  match one {
    // Nothing else stands where an operand has to start, except a separator after a blank.
    :prefix(_) => other is not :prefix(_) | :calls_with_blanks(_)
    // Parentheses tell a separator from an infix operator, but not from a postfix one.
    :left(_) | :right(_) | :non_associative(_) => other.is_of_calls()
    :postfix(_) | :calls(_) | :calls_with_blanks(_) => false
  }
}

// A level that has only this symbol, with this fixity.
spec fn lone_level<Symbol>(symbol: Symbol, fixity: Fixity) -> Level<Symbol> {
  match fixity {
    :prefix => :prefix([symbol])
    :infix => :left([symbol])
    :postfix => :postfix([symbol])
    :call => :calls(symbol)
    :blank => :calls_with_blanks(symbol)
  }
}

// Whether the table gives a symbol the meaning that it has in this level.
spec fn Table.places(self, symbol: Symbol, rank: Int, level: Level<Symbol>) -> Bool {
  if level is :prefix(_) {
    return @prefixes.get(symbol) is some(power) and power == 2 * rank + 1
  }

  if level.is_of_calls() {
    return @calls is some(calls)
      and calls.separator == symbol
      and calls.power == 2 * rank + 1
      and calls.allows_blanks == (level is :calls_with_blanks(_))
  }

  follower = @followers.get(symbol) else return false
  follower.left == 2 * rank + (if level is :right(_) { 2 } else { 1 })
    and if follower.right is some(right) {
      level is not :postfix(_) and right == 2 * rank + (if level is :left(_) { 2 } else { 1 })
    } else {
      level is :postfix(_)
    }
}

// Whether the table has every operator of these levels, and no others.
spec fn Table.has_exactly(self, levels: [Level<Symbol>]) -> Bool {
  (every rank, level in levels {
    every symbol in level.symbols() { @places(symbol, rank, level) }
  })
    and (every symbol, _ in @prefixes {
      any level in levels { level is :prefix(_) and level.symbols().has(symbol) }
    })
    and (every symbol, _ in @followers {
      any level in levels {
        level is not :prefix(_) and not level.is_of_calls() and level.symbols().has(symbol)
      }
    })
    and (@calls is none or any level in levels { level.is_of_calls() })
}
