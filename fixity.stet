// Prints and reads your own expression trees from one table of prefix, infix and postfix operators
// and calls, with only the parentheses that are needed to get the same tree back.

pub module

must only panic explicitly

part operators, reader, printer, grammar, laws
part proofs/words
part proofs/reading, proofs/progress, proofs/reader_loop, proofs/assembling
part proofs/printing, proofs/flattening, proofs/printer_loops, proofs/refusals
part proofs/round_trip, proofs/fewest, proofs/errors, proofs/grouping, proofs/arguments

// Where a symbol stands: before its operand, between two of them, after its operand, between the
// arguments of a call, or beside an argument that's left blank.
pub type Fixity = prefix | infix | postfix | call | blank

// A symbol names an operator. Its place among the tokens says whether it's prefix, infix or
// postfix.
pub type Token<Atom, Symbol> = atom(Atom) | symbol(Symbol) | open | close

// One node of your tree, as this package sees it: an atom, an operator and its operands, a call or
// a blank. A call has the symbol that separates its arguments, then its callee, and then its
// arguments. A blank is an argument that's left out, and has the same symbol as its call.
pub type Shape<Atom, Symbol, Node> =
  | atom(Atom)
  | prefix(Symbol, Node)
  | infix(Symbol, Node, Node)
  | postfix(Symbol, Node)
  | call(Symbol, Node, List<Node>)
  | blank(Symbol)

// Inside the package, a tree is a list of steps in which each operator comes after its operands.
// Loops over that list take the place of recursion, so a tree can be of any depth.
type Step<Atom, Symbol> =
  | atom(Atom)
  | prefix(Symbol)
  | infix(Symbol)
  | postfix(Symbol)
  | call(Symbol, Size)  // It comes after its callee and this many arguments.
  | blank(Symbol)
