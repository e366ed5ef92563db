// Prints and reads your own expression trees from one table of prefix, infix and postfix operators,
// with only the parentheses that are needed to get the same tree back.

pub module

part operators

// Where an operator stands: before its operand, between two of them, or after its operand.
pub type Fixity = prefix | infix | postfix
