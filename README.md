# fixity
This package prints your own expression trees with only the parentheses that are needed, and reads them back. A spreadsheet could use it to show formulas, and a search tool to save and reload filters.

One table of operators drives both directions. They work on tokens, so spelling and spacing are up to you. Both take linear time, and a tree can be of any depth.

Add it to your project with `stet add DIR local/fixity`, where DIR is this folder.

## A first example
You keep your own tree type, and write two functions for it. `take_apart` gives a node's `Shape`, such as an atom, or an operator and its operands. `build` makes a node from a `Shape`. An atom is a leaf of your tree, such as a number or a name, and a symbol names an operator.

Save this as main.stet, and run it with `stet run main.stet`. The comment after each `Console.print` shows what it prints.

```stet
import local/fixity { Shape, Table, Token }

pub type Sum = number(Int) | negate(Sum) | binary(Char, Sum, Sum)

// `read Sum` lends the operands, so that they aren't copied.
fn take_apart(sum: Sum) -> Shape<Int, Char, read Sum> {
  match sum {
    :number(n) => :atom(n)
    :negate(operand) => :prefix('-', operand)
    :binary(symbol, left, right) => :infix(symbol, left, right)
  }
}

// The two `take`s move the operands into the new node, so that they aren't copied either.
fn build(take shape: Shape<Int, Char, Sum>) -> Sum {
  match take shape {
    :atom(n) => :number(n)
    :prefix(_, operand) => :negate(operand)
    :infix(symbol, left, right) => :binary(symbol, left, right)
    :postfix(_, _) | :call(_, _, _) | :blank(_) => panic("the table has no postfix operators or calls")
  }
}

fn sum_operators() -> Table<Char> {
  // The levels go from the loosest to the tightest.
  Table<Char>.new([:left(['+', '-']), :left(['*']), :prefix(['-'])])
}

fn main() {
  operators = sum_operators()

  // 1 + (2 * 3)
  tokens: List<Token<Int, Char>> = [
    :atom(1), :symbol('+'), :open, :atom(2), :symbol('*'), :atom(3), :close,
  ]

  sum = operators.read(tokens, build)
  Console.print("{sum}")  // binary('+', number(1), binary('*', number(2), number(3)))

  // 1 + 2 * 3
  Console.print("{operators.print(sum, take_apart).size} tokens")  // 5 tokens
}
```

[The demo](#the-demo) is a whole program that works from text to text.

## Making a table
`Table.new(levels)` makes a table from its levels of precedence, which go from the loosest to the tightest.

| Level | What it means |
|-|-|
| `:left(symbols)` | These operators are infix, and `a - b - c` is `(a - b) - c`. |
| `:right(symbols)` | These are infix, and `a ^ b ^ c` is `a ^ (b ^ c)`. |
| `:non_associative(symbols)` | These are infix, and `a < b < c` is an error. |
| `:prefix(symbols)` | These come before their operand, as in `-a`. |
| `:postfix(symbols)` | These come after their operand, as in `a!`. |
| `:calls(separator)` | An operand can be [called with arguments](#calls-with-arguments), as in `f(a, b)`. |
| `:calls_with_blanks(separator)` | An operand can be called, and an argument can be [left blank](#blank-arguments), as in `f(a, , b)`. |

The way that a symbol is used is its *fixity*. An operator's is `:prefix`, `:infix` or `:postfix`. A separator's is `:call`, and also `:blank` if its level allows blanks.

A prefix symbol may also be infix, as `-` is, or postfix, as `++` is. But `Table.new` refuses a table that could be read in two ways. It fails with an `Ambiguous`, which names a symbol and two fixities, in the order of their levels:

| A table is refused if | The error's fixities |
|-|-|
| A symbol has the same fixity at two levels. | That fixity, twice |
| A symbol is both infix and postfix. | `:infix` and `:postfix` |
| There are two levels of calls. | `:call`, twice |
| The separator is also postfix. | `:call` and `:postfix` |
| The separator is also prefix, and blanks are allowed. | `:blank` and `:prefix` |

## Printing and reading
`operators.print(tree, take_apart)` returns the tree's tokens. If the tree uses an operator that isn't in the table, it fails with an `UnknownOperator`, which names the symbol and its fixity. That fixity is `:call` if the table has no calls with that separator, and `:blank` if a blank is the trouble.

`operators.read(tokens, build)` returns the tree that the tokens spell, and only calls `build` if they're all well formed. Otherwise it fails with a `ReadError`, whose `at` is the index of the offending token, or the number of tokens if they end too soon.

Your two functions may fail too, and their failures pass through as they are. So take care if they use this package themselves:
- If your `build` calls `read` on other tokens, such as a saved formula, catch that `ReadError` there, and fail with a type of your own. Otherwise it passes through with an `at` that counts the other tokens, and may be past the end of yours.
- If your `take_apart` calls `print`, do the same with its `UnknownOperator`. Otherwise that passes through as it is, and can't be told from one about the tree that you're printing.

A symbol can be of any type that can be a Map's key, and an atom of any type that you own and can copy. If your nodes live in a list, use their indexes as the tree, with `read Int` for the operands, but beware of [cycles and shared nodes](#cycles-and-shared-nodes).

Both directions copy each atom, so keep a large one in a `Frozen`.

If your `build` calls `read` on other tokens, such as a saved formula, catch that `ReadError` there, and fail with a type of your own. Otherwise it passes through with an `at` that counts the other tokens, and may be past the end of yours.

A loose prefix operator may follow a tighter infix one without parentheses, and reaches as far there as it would anywhere else. So if `not` is looser than `+` and `*`:

| The tree | Prints as |
|-|-|
| `a * (not b)` | `a * not b` |
| `a * (not (b + c))` | `a * not b + c` |
| `(a * (not b)) + c` | `(a * not b) + c` |

## Calls with arguments
A level of calls names the symbol that separates arguments. A call's shape has that symbol, a callee and a list of arguments, and the callee and each argument are trees of yours.

```stet
import local/fixity { Shape, Table, Token }

pub type Formula = name(Text) | binary(Char, Formula, Formula) | call(Formula, List<Formula>)

fn take_apart(formula: Formula) -> Shape<Text, Char, read Formula> {
  match formula {
    :name(name) => :atom(name)
    :binary(symbol, left, right) => :infix(symbol, left, right)
    // The `map` lends each argument, and copies none of them.
    :call(callee, arguments) => :call(',', callee, arguments.map(argument => argument))
  }
}

fn build(take shape: Shape<Text, Char, Formula>) -> Formula {
  match take shape {
    :atom(name) => :name(name)
    :infix(symbol, left, right) => :binary(symbol, left, right)
    :call(_, callee, arguments) => :call(callee, arguments)
    :prefix(_, _) | :postfix(_, _) | :blank(_) => panic("the table has none of these")
  }
}

fn token_of(word: Str) -> Token<Text, Char> {
  match word {
    "(" => :open
    ")" => :close
    "*" | "," => :symbol(Char(word[0]))
    else => :atom(word)
  }
}

fn word_of(token: Token<Text, Char>) -> Text {
  match token {
    :open => "("
    :close => ")"
    :symbol(symbol) => "{symbol}"
    :atom(name) => name
  }
}

fn main() {
  operators = Table<Char>.new([:left(['*']), :calls(',')])
  formula = operators.read("( SUM ( ( A1 ) , NOW ( ) ) ) * B1".words().map(token_of), build)
  line = operators.print(formula, take_apart).map(word_of).join(" ")
  Console.print(line)  // SUM ( A1 , NOW ( ) ) * B1

  _ = operators.read("SUM ( A1 , )".words().map(token_of), build) catch error {
    Console.print("{error}")  // at token 4: expected an operand
  }
}
```

An opening parenthesis after any operand begins a call, which groups as a postfix operator at its level would. Each argument is a whole expression, and none may be left out unless the level allows blanks.

The separator may also be a prefix or an infix operator. After an operand, it always separates if the innermost open parenthesis is a call's own. Anywhere else there it's the infix operator, or a `stray_separator` if it isn't one. So `f(a, b)` has two arguments, and `f((a, b))` has one. An argument that would show that operator outside all of its parentheses is printed with one pair around the whole of it, and no other argument gets a pair.

## Blank arguments
Declare the level as `:calls_with_blanks(separator)` to let an argument be left out, as in `IF(A1, , 0)`. A blank is a node with no operands, which holds its place among the arguments. Its shape has the separator, as its call's does, and your tree needn't store that.

```stet
import local/fixity { Shape, Table, Token }

pub type Formula = name(Text) | call(Formula, List<Formula>) | blank

fn take_apart(formula: Formula) -> Shape<Text, Char, read Formula> {
  match formula {
    :name(name) => :atom(name)
    :call(callee, arguments) => :call(',', callee, arguments.map(argument => argument))
    :blank => :blank(',')
  }
}

fn build(take shape: Shape<Text, Char, Formula>) -> Formula {
  match take shape {
    :atom(name) => :name(name)
    :call(_, callee, arguments) => :call(callee, arguments)
    :blank(_) => :blank
    :prefix(_, _) | :infix(_, _, _) | :postfix(_, _) => panic("the table has no operators")
  }
}

fn main() {
  operators = Table<Char>.new([:calls_with_blanks(',')])

  // IF(A1,)
  tokens: List<Token<Text, Char>> = [:atom("IF"), :open, :atom("A1"), :symbol(','), :close]
  formula = operators.read(tokens, build)
  Console.print("{formula is :call(_, [:name("A1"), :blank])}")  // true
  Console.print("{operators.print(formula, take_apart) == tokens}")  // true

  _ = operators.print(Formula.blank, take_apart) catch error {
    Console.print("{error.fixity}")  // blank
  }
}
```

An argument with no tokens is a blank, whether it's before the first separator, between two or after the last. So `f(,)` has two blanks, but `f()` still has no arguments. An operator still needs its operands, so `f(a + , b)` is an error. A blank prints as no tokens, and the separators beside it stay.

`print` fails with an `UnknownOperator` whose fixity is `:blank` for:
- A blank that the table doesn't allow, or that has another separator.
- A blank that isn't an argument, such as an operand, a callee or a whole tree.
- A blank that's a call's only argument, since `f()` would read back with none. If your code removes arguments and leaves only a blank, remove that too.

The separator may still be infix, but it can't be prefix, since `f(, a)` could then have one argument or two.

## Cycles and shared nodes
`print` has no limit of its own. It runs out of memory if your nodes form a cycle. Shared nodes can do that with no cycle, since a node is printed again for each use: if each definition uses the one before twice, each doubles the output.

So if your nodes come from a file or a user, have `take_apart` count its calls, and fail after as many as you can afford. `print` then stops, calls it no more, and passes that failure on as it is.

```stet
import local/fixity { Shape, Table, Token }

// A sum's operands are the indexes of other definitions.
type Definition = name(Text) | sum(Int, Int)
data TooLarge { max_nodes: Int }

fn take_apart(definition: Definition) -> Shape<Text, Char, read Int> {
  match definition {
    :name(name) => :atom(name)
    :sum(left, right) => :infix('+', left, right)
  }
}

fn tokens_for(definitions: [Definition], root: Int, max_nodes: Int) -> List<Token<Text, Char>> {
  var nodes = 0
  Table<Char>.new([:left(['+'])]).print(root, index => {
    if nodes >= max_nodes { fail TooLarge { max_nodes } }
    nodes += 1
    take_apart(definitions[index])
  })
}

fn main() {
  var definitions: List<Definition> = [:name("a")]
  for index in 0..59 { definitions.push(:sum(index, index)) }

  // a + a + (a + a)
  Console.print("{tokens_for(definitions, 2, 1000).size} tokens")  // 9 tokens

  _ = tokens_for(definitions, 59, 1000) catch TooLarge { max_nodes } {
    Console.print("gave up after {max_nodes} nodes")  // gave up after 1000 nodes
  }

  // This sum is its own left operand.
  _ = tokens_for([:name("a"), :sum(1, 0)], 1, 1000) catch TooLarge { max_nodes } {
    Console.print("gave up after {max_nodes} nodes")  // gave up after 1000 nodes
  }
}
```

If the tree also has an operator, a call or a blank that's refused, you may get either failure.

## The demo
demo/main.stet tidies spreadsheet formulas, and puts a caret under a mistake.

```console
$ stet run demo/main.stet -- '(SUM(A1:A9,B1)*2)+(C1%)' 'A1+'
(SUM(A1:A9,B1)*2)+(C1%)  =>  SUM(A1:A9, B1) * 2 + C1%
A1+
   ^ expected an operand
```

It exits with 1 if any formula has a mistake. With no arguments, it tidies three samples.

It reads only part of a spreadsheet's language: numbers, names such as `A1`, calls and the operators below. It refuses quoted text, `$A$1`, `&`, and ranges that are intersected by a space. `and`, `or` and `not` are operators of its own, which a spreadsheet doesn't have.

Its levels, from the loosest to the tightest:

| Level | How it groups |
|-|-|
| `or` | From the left |
| `and` | From the left |
| `not` | Prefix |
| `=` `<` `>` `<=` `>=` `<>` | Non-associative |
| `+` `-` | From the left |
| `*` `/` | From the left |
| `^` | From the left, so `2^3^2` is `(2^3)^2` |
| `%` | Postfix |
| `-` | Prefix, so `-A1^2` is `(-A1)^2` |
| `:` | From the left |
| Calls | `,` separates the arguments, which may be blank |

Only a name can be called, and its opening parenthesis has to touch it. So `MAX(A1)` is a call, and `MAX (A1)` is refused. `not` is a name where a parenthesis touches it, and is otherwise the operator: `not(A1)+1` adds 1 to a call, and `not (A1)+1` negates the whole sum. `and` and `or` are always operators.

## What's proved
These hold for every table and every finite tree, with or without calls and blanks.

Printing and reading back:
- **Round trip.** A printed tree reads back as the same tree, as long as `build` gives a node back from its own parts.
- **Shortest output.** No shorter run of tokens reads as that tree, as long as `take_apart` gives back the parts that a node was built from. So if you remove any printed pair of parentheses, the rest reads differently or fails.
- **What's read can be printed.** `print` never refuses a tree that `read` made with the same table, as long as `take_apart` gives back the parts that a node was built from, and can't fail.

For printing and reading back, the proofs take `build` not to fail. `take_apart` only has to give back the parts of atoms, and of the table's own operators, calls and blanks.

Grouping:
- Operators group as their levels and associativity say, and a call groups as a postfix operator does. `read` accepts exactly the tokens that spell a tree, and builds that tree unless `build` fails. `spells` in grammar.stet has the full rule.
- Directly inside a call, the separator is never infix.
- An argument with no tokens is a blank if the level allows that, and nothing else ever is. `f()` has no arguments, and a blank prints as no tokens.
- Each argument is read and printed as it would be alone, whatever is around it. It gets one more pair of parentheses exactly when an infix separator would otherwise split it.

Refusals:
- `Table.new` refuses exactly the tables that are listed under [Making a table](#making-a-table). Its error names two things that the table really has, and that would be refused on their own.
- Unless `take_apart` fails, `print` refuses a tree exactly when it has an operator or a call that the table lacks, or a blank that's listed under [Blank arguments](#blank-arguments). Its error names a symbol and a fixity that are at fault.
- `print` returns tokens only if `take_apart` succeeds for every node. Any failure but a refusal is the one that `take_apart` gave for a node of the tree.
- A `ReadError` points to the first token that can't continue an expression. The tokens before it could be completed, and nothing after it could mend them.
- If no token is at fault, the error points just past the end when the tokens stop where an operand could start, as `a +`, `f(` and `f(a,` do. Otherwise it points to the innermost parenthesis that's left open.
- The error's `problem` is the one that `problem_with` in grammar.stet gives that token. Only a non-associative operator is ever `chained`.
- `read` doesn't panic unless `build` does.

Where the proofs stop:
- They take your two functions to have no effects, and say nothing of a call in which one of them panics. Counting calls is an effect.
- The rules about errors take `build` not to fail with a `ReadError`.
- They're checked with Int for symbols and atoms, and some also with Text or Char.
- The round trip and the shortest output are also checked for real trees: `Sum` in the first example, `Formula` in the demo and `Tree` in proved.stet. `Formula` and `Tree` have calls and blanks.
- The rules are checked for one `take_apart` that can fail, which is in proved.stet.
- `print` is only proved not to panic for the tree in proved.stet.

Under `must not panic`, call `read` and `print` from functions of your own that say `claim never panics`, as `tokens_for` in proved.stet does. A direct call is refused.

To prove the round trip and the shortest output for your own tree, cite the lemmas in laws.stet, and run `stet prove`. For `Sum`, add this to the first example:

```stet
pub proof fn sums_print_well(sum: Sum, other: [Token<Int, Char>]) {
  spec operators = sum_operators()

  claim if operators.print(sum, take_apart) returns tokens { operators.read(tokens, build) == sum }
  claim if operators.print(sum, take_apart) returns tokens
      and operators.read(other, build) returns found
      and found == sum {
    tokens.size <= other.size
  }

  operators.printing_reads_back(sum, take_apart, build)
  operators.printing_is_shortest(sum, other, take_apart, build)
}
```

As `stet prove` will tell you, this proof holds unless the example's `build` panics. It only does that for a postfix operator, a call or a blank, which its table doesn't have.

## What's only tested
- The package works with other types of symbol and atom, and with functions that have effects.
- `read` stops at the first failure of `build`, and passes that one on.
- `print` calls `take_apart` no more once it has failed, and counting its calls stops a cycle or shared nodes.
- `print` ends for a finite tree, depth is no limit, and both directions take linear time. A script reads, prints and refuses trees that are a million operators deep, and another reads and prints a million nested calls, a million chained ones, a million arguments and a million blanks, each within 10 seconds.
- `build` is called once for each node, and never for malformed tokens. Tests count its calls as they compare the reader with a recursive model, on every short run of tokens and on generated tables.
- The demo's work on text has no proofs. It splits a formula into tokens, decides what's a call, spells the tokens and places its caret. Tests compare its order of operators with a model of a spreadsheet's, on every formula of up to three operators, and check on short texts that it neither makes a call nor loses one.
- The demo's tidied text reads there as the same tree, and doesn't change when it's tidied again.
- The examples above print what they show. A script pastes each into a new project, runs it and checks its proofs. It runs the demo's command too.

tests/ has the tests that `stet test` runs, and the demo's are beside it. test/ has the scripts, which are whole programs for the largest inputs and for what a user's own project would see. `stet test --scripts` runs those too.
