# Notes

## Open questions
- Should a call's `Shape` name its separator? The ticket gives a call just a callee and arguments. Here it's `:call(separator, callee, arguments)`, as every operator's shape has its symbol, though a user's tree needn't store it. That lets `print` refuse a call with today's `UnknownOperator`, which has to name a symbol. A second type of failure would stop existing programs that read `error.symbol` from compiling. It also means that a call is refused by a table whose calls have another separator.

## Rules that must always hold
1. A tree that I print reads back as the same tree, calls and all, as long as my two functions undo each other.
2. I never see parentheses that I don't need. No shorter run of tokens reads as my tree, so if I remove any printed pair, the rest reads differently or fails.
3. Operators group the way my table says they do, and a call groups as a postfix operator at its level would.
4. A table that would be ambiguous is refused when I make it, and no other table is. Two levels of calls count as ambiguous, and so does a separator that's also postfix.
5. Tokens that aren't an expression are refused, and the error points to the offending one.
6. No expression is too long or too deeply nested to print or read. Both take linear time, however deeply calls nest and however many arguments they have.
7. Each argument is read and printed as it would be alone, whatever surrounds its call, but for the one pair that shields a separator.

## Other rules
- A level may be empty, and may repeat a symbol, since neither is ambiguous.
- A loose postfix operator or call reaches as far to its left as it would anywhere else, just as a loose prefix operator does to its right.
- A pair of parentheses that would do in two places goes around the whole operand.
- The reader accepts spare parentheses, and `build` isn't told of them. Empty ones are an error, unless they're a call's own.
- Reading stops at the first token that can't continue an expression. If several parentheses are left open, the error points to the innermost, unless an operand is missing at the end too.
- Of two non-associative operators that meet, the error points to the second. That goes for a separator too, where it's such an operator.
- Where an operand has to start, a separator is the prefix operator if there is one, and otherwise an operand is expected.
- The error for two levels of calls names the tighter one's separator.
- `take_apart` has to describe a finite tree. Printing has no size limit, so one that has a cycle runs out of memory.
- In the demo, `<=`, `>=` and `<>` have no space inside, and a called word may have a space before its parenthesis. `and`, `or` and `not` are still operators, and can't be called.
