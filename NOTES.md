# Notes

## Open questions
None.

## Rules that must always hold
1. A tree that I print reads back as the same tree, calls and blanks and all, as long as my two functions undo each other.
2. I never see parentheses that I don't need. No shorter run of tokens reads as my tree, so if I remove any printed pair, the rest reads differently or fails.
3. Operators group the way my table says they do, and a call groups as a postfix operator at its level would.
4. A table that would be ambiguous is refused when I make it, and no other table is. The error names two things in it that would be refused on their own.
5. Tokens that aren't an expression are refused, and the error points to the offending one.
6. No expression is too long or too deeply nested to print or read. Both take linear time, however deeply calls nest and however many arguments they have.
7. Each argument is read and printed as it would be alone, whatever surrounds its call and whichever others are blank, but for the one pair that shields a separator.
8. If my table doesn't allow blanks, I never get one: an argument with no tokens is an error, and a tree with a blank is refused.
9. If taking a node apart fails, I get that failure or a true refusal, and never tokens. If it doesn't fail, I get the answer that a function that can't fail would get.
10. A formula that the demo has tidied reads there as the same tree as the original, and tidying it again changes nothing.

## Other rules
- A level may be empty, and may repeat a symbol, since neither is ambiguous.
- A loose postfix operator or call reaches as far to its left as it would anywhere else, even where a tighter operator follows it.
- A pair of parentheses that would do in two places goes around the whole operand.
- The reader accepts spare parentheses, and `build` isn't told of them. Empty ones are an error, unless they're a call's own.
- Of two non-associative operators that meet, the error points to the second. That goes for a separator too, where it's such an operator.
- Where an operand has to start, a separator is the prefix operator if there is one. Otherwise an operand is expected, unless it ends a blank.
- If a tree has both an unknown operator and a blank that's refused, the error may name either.
- The error for two levels of calls names the tighter one's separator.
- In the demo, `<=`, `>=` and `<>` have no space inside.
- The demo allows blanks, and spells a comma with a space after it, except directly before a closing parenthesis.
