# fixity
Prints and reads your own expression trees from one table of prefix, infix and postfix operators, with only the parentheses that are needed to get the same tree back.
