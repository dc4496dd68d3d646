# Notes

## Open questions about the spec
None.

## Rules that must always hold
1. If I remove the inserted tokens, I have my own tokens back, in order.
2. Every open has its close, properly nested, however broken my input is.
3. Outside brackets, a line level with its block gets a separator, a shallower one closes blocks, and a deeper one continues the line above unless a block was just introduced. So it is within a bracket's blocks, until one of their four endings: a closer, a divider, a line left of the outermost, or the end of the input. The exception is a token that ends a block by its mark (rule 10).
4. Nothing is inserted inside my brackets, whatever the columns there, except the blocks that a token marked to work in brackets starts: their opens and closes, and the layout within them.
5. I'm told of unmatched brackets, of input that ends early and of lines between two levels, and of nothing when my input is sound. A token that ends a block by its mark is never between levels. Faults come in the order that they were found, and none is taken back.
6. No input crashes the filter, or takes more than linear time.
7. Once I've finished a stream, nothing of it affects the next one through the same filter.
8. Blocks and brackets never cross, however broken my input is. A block that opens inside a bracket closes before that bracket ends, and until then no block outside it is closed or separated.
9. If none of my tokens is marked to work in brackets or to end a block, I get exactly the items and faults that I got before there were marks, dividers or not.
10. A token that's marked to end a block closes the innermost one, and gets no separator. If it starts a line, it closes every block right of it instead, if there is one. A block that was just introduced counts as the innermost, and is always among those closed. Where there's no block that it can end, the mark does nothing.
11. If none of my tokens is marked to end a block, I get exactly the items and faults that I got before there was that mark.
12. In mid-line, that mark never closes more than one block.
13. In the compiler demo, each code point takes one column. So if I swap one sign that has no role for another of a different size in bytes, no inserted token and no fault moves. A long line still takes linear time.

## Other rules
The owner has settled these:
- A token can continue a line by coming first on the new line, or last on the old one.
- A block that's introduced in mid-line starts at the next token, and has that token's column, as in Haskell. A language whose `:` only counts at the end of a line has to tell the two uses apart in its lexer.
- A continuation line that falls between two levels is reported like any other, and stays in the deeper block. That includes an indented `.filter` after the block of a `.map do` above it.
- A block only has to be deeper than the block around it, and not than the continuation line that introduced it. So if an indented `.each do` has no body, a `.size` level with it becomes its body, with no fault.
- A token on its neighbor's line number never starts a line, even if its column is no further right. So a one-line file runs into the first line of a file that's joined to it, with no fault, unless the caller numbers them apart.
- Ending a stream is the caller's duty. Without `finish`, its last blocks stay open, with no fault.

The ticket for blocks in brackets left this to the builder:
- A divider acts before its own bracket does. So one that's also an opener ends the blocks of the bracket around it, and one that's also a closer ends only those of the brackets that it ends.

The ticket for words that end a block left this to the builder:
- The mark acts before the token's own bracket does. So a marked opener ends a block around it, and none inside it.
