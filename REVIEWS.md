# Reviews

## 2027-01-06, at 28f0686
**No bug found.**

### What was tried
- **An independent reader in Python,** against a program that imports the package. It ran 3,057 random tables, about half of them ambiguous, 1.8 million runs of tokens, and 150,000 trees whose answer was known. The tables had ties, empty levels, loose calls, blanks, and separators that were also operators. Trees, errors and refusals all agreed, and no printed pair could be removed.
- **Size.** Sixteen shapes of deep, wide and malformed input, at two sizes. The time grew about in step with the input, and 14 million tokens took about a second. A table of a million levels took 0.07 s.
- **Other types.** Optional symbols, atoms and nodes, a variant as the symbol, an atom that holds a NaN, `Frozen` trees a million deep, and a `build` that fails on top of one.
- **A user's project.** A release, the two laws for the third example's tree and for a search filter, and README.md's advice for `must not panic`. All passed.
- **The demo.** About 60 odd formulas, seven of about 120 KB, and 39,000 generated ones, which kept their words and didn't change when they were tidied again.

### For the owner to decide
None of these breaks the spec, but each could hurt a user.
1. **The demo's output can mean something else in a spreadsheet.** It tidies `-(A1^2)` to `-A1 ^ 2`, and `2^(3^2)` to `2 ^ 3 ^ 2`. Both are right by its own table. But Excel negates first and groups `^` from the left, so it would read `(-A1)^2` and 64, where the user wrote `-(A1^2)` and 512. (That's from Excel's known rules, and wasn't run here.) Likewise `not(A1)+1` becomes `not A1 + 1`, which negates the whole sum, while `NOT(A1)+1` stays a call. Should the demo follow a spreadsheet's rules, or say that it doesn't?
2. **A cycle takes all the memory, and quickly.** NOTES.md names this gap, and README.md now does too. With nodes in a list, as README.md suggests, `print` of a sum that is its own left operand took 2 GB in 0.6 s, and was then stopped by hand. A program that loads such a list from a file has to check it first. Should `print` take a limit?
3. **A `ReadError` from inside `build` points into other tokens.** README.md names this gap. Reading one atom, whose `build` read `1 + 2 +`, failed with "at token 4". A caller that indexes its own tokens with that, as the demo does, would panic.

### What's called proved
One sentence said more than its claim: that an `Ambiguous` names a symbol that clashes. The claim also lets it blame a separator for being infix, which is allowed. A copy was changed so that `[:left([',']), :calls(','), :calls(',')]` failed with `:infix` and `:call`, and it still passed `stet prove` and `stet test`. The committed code named a real clash for all 1,557 refused tables above. README.md now says which part is proved.

## 2027-01-06, at dc436fd
**No bug found.** This review looked where the one above didn't, and left README.md's proved rules to that one.

### What was tried
- **The package before blanks (4344e04) against today's,** with tables that don't allow them. 6,000 random tables, 694,000 runs of tokens and 347,000 trees got the same answers and the same error texts. Most were refusals: 16,343 runs were read, and 75,832 trees were printed.
- **Programs from before blanks.** README.md's two old examples and the old demo needed only a case for `:blank`. Then they ran, and passed their proofs and the demo's tests.
- **Other targets.** A caller that was built for JavaScript, Wasm and C gave the same answers on all three for 50,000 formulas, a fifth of them malformed. JavaScript and Wasm took eight deep or wide shapes, at a million repeats each, in time that grew about in step. Valgrind found no error or leak in C, on 5,000 of the formulas.
- **Other callers.** A `const` table, 64 tasks that share it, and a `build` that calls `print` and `read` itself. Nodes that are computed and never stored, and nodes that are names in a Map. `Box` and `unique` trees two million deep, and a million calls side by side.
- **The demo.** All 5.2 million texts of up to six pieces out of 13, such as `1e`, `not`, `,` and a space. Those that it accepted lost or gained only parentheses and spaces, and didn't change when they were tidied again. Also about 30 odd formulas, some with invalid UTF-8 or control characters.

### For the owner to decide
Neither breaks the spec. The three above are still open.
1. **Shared nodes can take all the memory too, with no cycle.** A node is printed again for each use. With 25 definitions in a Map, each but the first the sum of the one before with itself, `print` returned 50 million tokens, and took 3 GB and 2.9 s. Each further definition doubles that. The size is right for that tree, and printing has no limit by design. But README.md and NOTES.md only warn of a cycle, and a program that checks a loaded file for cycles would let this through. `take_apart` isn't allowed to fail, so it can't refuse partway either. Should it be allowed to, or should README.md say to count the nodes first?
2. **The demo can turn two ranges into a call.** It tidies `SUM(A1:C3 (B2:D4))` to `SUM(A1:C3(B2:D4))`, which calls `C3`. NOTES.md allows a space before a call's parenthesis, but in Excel that space is the intersection of two ranges. (That's from Excel's known rules, and wasn't run here.) `SUM(A1:C3 B2:D4)` is refused, with a caret. Should the demo refuse the first too?
