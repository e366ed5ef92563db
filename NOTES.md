# Notes

## Open questions
- Should a call whose only argument is a blank be refused? The ticket doesn't list it among the refusals, but it would print as `f()`, which reads back with no arguments. Rule 1 outranks that, so `print` refuses it, and the error says that a blank is the trouble. `read` never makes such a call.
- May a separator be prefix where blanks are allowed? The ticket doesn't say, and `f(, a)` would then be either a blank and `a`, or the one argument `, a`. So by rule 4 `Table.new` refuses that table. The alternative is to let the blank win, and print a pair around any argument that begins with that operator.
- Should a blank's `Shape` name its separator? Here it's `:blank(separator)`, as a call's shape does, and a user's tree needn't store it. That lets `print` refuse any blank with today's `UnknownOperator`, which has to name a symbol even if the table has no calls. A second type of failure would stop existing programs that read `error.symbol` from compiling.

## Rules that must always hold
1. A tree that I print reads back as the same tree, calls and blanks and all, as long as my two functions undo each other.
2. I never see parentheses that I don't need. No shorter run of tokens reads as my tree, so if I remove any printed pair, the rest reads differently or fails.
3. Operators group the way my table says they do, and a call groups as a postfix operator at its level would.
4. A table that would be ambiguous is refused when I make it, and no other table is. Two levels of calls count as ambiguous, and so does a separator that's also postfix, or one that's also prefix where blanks are allowed.
5. Tokens that aren't an expression are refused, and the error points to the offending one.
6. No expression is too long or too deeply nested to print or read. Both take linear time, however deeply calls nest and however many arguments they have.
7. Each argument is read and printed as it would be alone, whatever surrounds its call, but for the one pair that shields a separator. A blank changes nothing in how the other arguments are read or printed.
8. If my table doesn't allow blanks, I never get one: an argument with no tokens is an error, and a tree with a blank is refused. Other tokens and trees get the answers and errors that they got before there were blanks.

## Other rules
- A level may be empty, and may repeat a symbol, since neither is ambiguous.
- A loose postfix operator or call reaches as far to its left as it would anywhere else, just as a loose prefix operator does to its right.
- A pair of parentheses that would do in two places goes around the whole operand.
- The reader accepts spare parentheses, and `build` isn't told of them. Empty ones are an error, unless they're a call's own.
- Reading stops at the first token that can't continue an expression. If several parentheses are left open, the error points to the innermost, unless an operand is missing at the end too.
- Of two non-associative operators that meet, the error points to the second. That goes for a separator too, where it's such an operator.
- Where an operand has to start, a separator is the prefix operator if there is one. Otherwise an operand is expected, unless it ends a blank.
- Tokens that end right after a separator lack an operand, even where blanks are allowed.
- If a tree has both an unknown operator and a blank that's refused, the error may name either.
- The error for two levels of calls names the tighter one's separator.
- `take_apart` has to describe a finite tree. Printing has no size limit, so one that has a cycle runs out of memory.
- In the demo, `<=`, `>=` and `<>` have no space inside, and a called word may have a space before its parenthesis. `and`, `or` and `not` are still operators, and can't be called.
- The demo allows blanks, and spells a comma with a space after it, except directly before a closing parenthesis.
