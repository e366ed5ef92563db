// The table of operators, which turns levels of precedence into binding powers.

part of fixity

// The operators that share one precedence. They're all of one kind, so a level can't leave it open
// how two of them group.
pub type Level<Symbol> =
  | left(List<Symbol>)             // Infix, where `a - b - c` is `(a - b) - c`.
  | right(List<Symbol>)            // Infix, where `a ^ b ^ c` is `a ^ (b ^ c)`.
  | non_associative(List<Symbol>)  // Infix, where `a < b < c` is an error.
  | prefix(List<Symbol>)
  | postfix(List<Symbol>)

// A table gave a symbol two meanings that a reader couldn't tell apart. `first` is its fixity at
// the looser level. The two are the same if the symbol just has two precedences.
pub data Ambiguous<Symbol> { symbol: Symbol, first: Fixity, second: Fixity }

Ambiguous<Symbol: Shown> is Shown {
  fn text(self) -> Text {
    if @first == @second { return "`{@symbol}` is {@first} at two levels" }
    "`{@symbol}` is both {@first} and {@second}"
  }
}

// How strongly an operator holds the operand on one of its sides. An operand that stands between
// two operators belongs to the stronger one, and a tie is an error.
type Power = Int where loosest < it < tightest

const loosest = 0
const tightest = 1 << 62

// An operator that follows an operand. It's postfix if it has no power on its right.
data Follower { left: Power, right: Power? }

fn Follower.fixity(self) -> Fixity {
  if @right is none { :postfix } else { :infix }
}

// A reader always knows whether it has just seen an operand, so a symbol can have one meaning in
// each of these maps.
pub type Table<Symbol: Key + Owned + Copy> {
  prefixes: Map<Symbol, Power>,
  followers: Map<Symbol, Follower>,
}

// Makes a table from its levels, which go from the loosest to the tightest. A symbol may be prefix
// at one level, and either infix or postfix at one other.
pub fn Table.new(levels: [Level<Symbol>]) -> Table<Symbol> fails Ambiguous<Symbol> {
  var operators = Table<Symbol> { prefixes: Map(), followers: Map() }
  for rank, level in levels {
    // Each level has two powers, so that an infix operator can be stronger on one side.
    weak = 2 * rank + 1
    strong = weak + 1
    match level {
      :left(symbols) => operators.add_followers(symbols, Follower { left: weak, right: strong })
      :right(symbols) => operators.add_followers(symbols, Follower { left: strong, right: weak })
      :non_associative(symbols) =>
        operators.add_followers(symbols, Follower { left: weak, right: weak })
      :prefix(symbols) => operators.add_prefixes(symbols, weak)
      :postfix(symbols) => operators.add_followers(symbols, Follower { left: weak, right: none })
    }
  }

  operators
}

fn Table.add_prefixes(edit self, symbols: [Symbol], power: Power) fails Ambiguous<Symbol> {
  for symbol in symbols {
    if @prefixes.get(symbol) is some(earlier) and earlier != power {
      fail Ambiguous { symbol, first: :prefix, second: :prefix }
    }

    @prefixes[symbol] = power
  }
}

fn Table.add_followers(edit self, symbols: [Symbol], follower: Follower) fails Ambiguous<Symbol> {
  for symbol in symbols {
    if @followers.get(symbol) is some(earlier) and earlier != follower {
      fail Ambiguous { symbol, first: earlier.fixity(), second: follower.fixity() }
    }

    @followers[symbol] = follower
  }
}
