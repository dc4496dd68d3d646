# Notes

## Open questions about the spec
- **Does a token that "continues a line" come first on the new line, or last on the old one?** The spec doesn't say, so a token can do either.
- **What if a token introduces a block in the middle of a line?** The block starts at the next token, and has that token's column, as in Haskell. A language whose `:` only counts at the end of a line has to tell the two uses apart in its lexer.
- **Is a continuation line that falls between two levels a fault?** The spec makes no exception for it, so it's reported like any other, and stays in the deeper block. That hits an indented `.filter` after the block of a `.map do` above it. The alternative is to close the block and continue the outer line, with no fault.
- **Should a block be deeper than the continuation line that introduced it?** It only has to be deeper than the block around it, which a wrapped `if` condition needs. So if an indented `.each do` has no body, a `.size` level with it becomes its body, with no fault.
- **Can a token on its neighbor's line number start a new line?** No, even if its column is no further right. So a one-line file runs into the first line of a file that's joined to it, with no fault, unless the caller numbers them apart.

## Rules that must always hold
1. If I remove the inserted tokens, I have my own tokens back, in order.
2. Every open has its close, properly nested, however broken my input is.
3. A line level with its block gets a separator, a shallower one closes blocks, and a deeper one continues the line above unless a block was just introduced.
4. Nothing is inserted inside my brackets, whatever the columns there.
5. I'm told of unmatched brackets, of input that ends early and of lines between two levels, and of nothing when my input is sound. Faults come in the order that they were found, and none is taken back.
6. No input crashes the filter, or takes more than linear time.
7. Once I've finished a stream, nothing of it affects the next one through the same filter.
