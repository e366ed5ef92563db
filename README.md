# fixity
Prints and reads your own expression trees from one table of prefix, infix and postfix operators, with only the parentheses that are needed to get the same tree back. Both directions work on tokens, so spelling and spacing are up to you. Both take linear time, and a tree can be of any depth.

Add it to your project with `stet add DIR local/fixity`, where DIR is this folder.

```stet
import local/fixity { Shape, Table, Token }

pub type Sum = number(Int) | negate(Sum) | binary(Char, Sum, Sum)

// `read Sum` lends the operands, so that they aren't copied.
fn take_apart(sum: Sum) -> Shape<Int, Char, read Sum> {
  match sum {
    :number(n) => :atom(n)
    :negate(operand) => :prefix('-', operand)
    :binary(symbol, left, right) => :infix(symbol, left, right)
  }
}

// The two `take`s move the operands into the new node, so that they aren't copied either.
fn build(take shape: Shape<Int, Char, Sum>) -> Sum {
  match take shape {
    :atom(n) => :number(n)
    :prefix(_, operand) => :negate(operand)
    :infix(symbol, left, right) => :binary(symbol, left, right)
    :postfix(_, _) | :call(_, _, _) => panic("the table has no postfix operators or calls")
  }
}

fn sum_operators() -> Table<Char> {
  // The levels go from the loosest to the tightest.
  Table<Char>.new([:left(['+', '-']), :left(['*']), :prefix(['-'])])
}

fn main() {
  operators = sum_operators()

  // 1 + (2 * 3)
  tokens: List<Token<Int, Char>> = [
    :atom(1), :symbol('+'), :open, :atom(2), :symbol('*'), :atom(3), :close,
  ]

  sum = operators.read(tokens, build)
  Console.print("{sum}")  // binary('+', number(1), binary('*', number(2), number(3)))

  // 1 + 2 * 3
  Console.print("{operators.print(sum, take_apart).size} tokens")  // 5 tokens
}
```

demo/main.stet is a whole program that tidies spreadsheet formulas, from text to text, and puts a caret under a mistake. Try it with `stet run demo/main.stet -- '(A1*B1)+(C1%)'`.

## The calls
| Call | What it does | How it fails |
|-|-|-|
| `Table.new(levels)` | Makes a table. Each level is `:left`, `:right` or `:non_associative` for infix operators, or `:prefix` or `:postfix`. | `Ambiguous`, if a symbol is both infix and postfix, or has one fixity at two levels. A prefix symbol may also be infix, as `-` is, or postfix, as `++` is. |
| `print(tree, take_apart)` | Returns the tree's tokens. | `UnknownOperator`, if the tree uses an operator that isn't in the table. |
| `read(tokens, build)` | Returns the tree that the tokens spell. It only calls `build` if they're all well formed. | `ReadError`, whose `at` is the index of the offending token, or the number of tokens if they end too soon. A failure of `build` passes through. |

A symbol can be of any type that can be a Map's key, and an atom of any type that you own and can copy. If your nodes live in a list, use their indexes as the tree, with `read Int` for the operands.

Whatever isn't an operator, such as a call with its arguments, is an atom of yours. Both directions copy each atom, so keep a call's arguments in a `Frozen`, as test/calls.stet does. Otherwise each call is copied again for every call around it, and nested calls take quadratic time.

If your `build` calls `read` on other tokens, such as a call's arguments or a saved formula, catch that `ReadError` there, and fail with a type of your own. Otherwise it passes through with an `at` that counts the other tokens, and may be past the end of yours.

A loose prefix operator may follow a tighter infix one without parentheses, and reaches as far there as it would anywhere else. So if `not` is looser than `+` and `*`:

| The tree | Prints as |
|-|-|
| `a * (not b)` | `a * not b` |
| `a * (not (b + c))` | `a * not b + c` |
| `(a * (not b)) + c` | `(a * not b) + c` |

## What's proved
These hold for every table and every tree:
- A printed tree reads back as the same tree, if building a node from its own parts gives that node.
- No shorter run of tokens reads as that tree, if a new node comes apart into the parts that it was built from. That's only asked of atoms and the table's own operators. So without any printed pair of parentheses, the rest reads differently or fails.
- `print` refuses a tree exactly when it uses an operator that no level declares, and the error names such an operator.
- A table is refused exactly when a symbol is prefix at two levels, or is infix or postfix at two. The error names such a symbol, and its fixities at those levels.
- Expressions of any length group as their levels and associativity say, and other tokens are refused. `spells` in grammar.stet states that rule from the levels alone, and `read` is proved to accept exactly the tokens that spell a tree, and to build that tree, unless `build` fails on one of its nodes.
- The `ReadError` for malformed tokens points to the first token that can't continue an expression: the tokens before it can be completed to one, and nothing can mend them once it's added. If there's no such token, it points just past the end if an operand is missing, and otherwise to the innermost open parenthesis. So its `at` is never more than the number of tokens. Its `problem` is the one that `problem_with` in grammar.stet defines, and only a non-associative operator is ever `chained`.
- `read` doesn't panic unless `build` does.

The proofs take your two functions to have no effects, and say nothing of a call in which one of them panics. Those about the round trip and the fewest tokens take `build` not to fail, and those about errors take it not to fail with a `ReadError`. They're checked with Int for symbols and atoms, and some also with Text or Char. The first two are checked for the demo's tree, the example's, and the one in proved.stet, for which `print` is also proved not to panic.

Under `must not panic`, call `read` and `print` from functions of your own that say `claim never panics`, as `tokens_for` in proved.stet does. A direct call is refused.

To prove the first two for your own tree, cite the lemmas in laws.stet, and run `stet prove`. For the example above:

```stet
pub proof fn sums_print_well(sum: Sum, other: [Token<Int, Char>]) {
  spec operators = sum_operators()

  claim if operators.print(sum, take_apart) returns tokens { operators.read(tokens, build) == sum }
  claim if operators.print(sum, take_apart) returns tokens
      and operators.read(other, build) returns found
      and found == sum {
    tokens.size <= other.size
  }

  operators.printing_reads_back(sum, take_apart, build)
  operators.printing_is_shortest(sum, other, take_apart, build)
}
```

## What's only tested
- Other types of symbol and atom, and functions that have effects.
- That `read` stops at the first failure of `build`, and passes that one on.
- That `print` ends, that depth is no limit, and the time that both calls take. A script reads, prints and refuses trees that are a million operators deep, and another reads and prints calls that are nested as deeply.
- That `build` is called once for each node, and never for malformed tokens. Tests count its calls as they compare the reader with a recursive model, on every short run of tokens and on generated tables.
- The demo's work on text: how it splits a formula into tokens, spells them and places its caret.
- What the examples above print. A script pastes them into a new project, runs them, and checks their proof.
