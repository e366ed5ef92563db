# Notes

## Open questions
- How far does a loose prefix operator reach when it follows a tighter infix one? SPEC.md doesn't say. Here it reaches as far as it would anywhere else, so with a loose `not`, `a * not b + c` is `a * (not (b + c))`. A loose postfix operator mirrors that.
- Where should a pair of parentheses go if it would do in two places? Here it goes around the whole operand, as in `(a * not b) + c` and not `a * (not b) + c`. That choice also gives the fewest pairs.
- Should `read` wrap a failure of `build`? Here it passes through unchanged. So a `ReadError` from a `read` inside `build` looks like one about the outer tokens, unless the user converts it as README.md says. Wrapping would rule that out, but every caller whose `build` fails would have to unwrap it.
- Should `print` take a limit on its size? Here it has none, and can't see a cycle, since nodes needn't be comparable. That matters if a tree is made of indexes that were loaded from outside, because a bad index could use up all the memory.

## Rules that must always hold
1. A tree that I print reads back as the same tree, as long as my two functions undo each other.
2. I never see parentheses that I don't need. If I remove any printed pair, the rest reads differently or fails.
3. Operators group the way my table says they do.
4. A table that would be ambiguous is refused when I make it, and no other table is.
5. Tokens that aren't an expression are refused, and the error points to the offending one.
6. No expression is too long or too deeply nested to print or read.

## Other rules
- A level may be empty, and may repeat a symbol, since neither is ambiguous.
- The reader accepts spare parentheses, and `build` isn't told of them. Empty ones are an error.
- Reading stops at the first token that can't continue an expression. If several parentheses are left open, the error points to the innermost, unless an operand is missing at the end too.
- Of two non-associative operators that meet, the error points to the second.
- `take_apart` has to describe a finite tree. Printing one that has a cycle runs out of memory.
