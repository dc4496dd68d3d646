# Notes

## Open questions about the spec
None.

## Rules that must always hold
1. If I remove the inserted tokens, I have my own tokens back, in order.
2. Every open has its close, properly nested, however broken my input is.
3. A line level with its block gets a separator, a shallower one closes blocks, and a deeper one continues the line above unless a block was just introduced. That holds outside brackets, and within a bracket's blocks until a closer, a divider, a line left of the outermost or the end of the input ends them. Rule 5 is the exception.
4. Nothing is inserted inside my brackets, whatever the columns there, except the blocks that a token with `works_in_brackets` starts, and the layout within them. Blocks and brackets never cross, however broken my input is: such a block closes before its bracket ends, and until that bracket ends no block outside it is closed or separated.
5. A token with `ends_block` closes the innermost block, and gets no separator. In mid-line, it never closes more than that one. If it starts a line, it closes every block right of it instead, if there is one. A block that was just introduced counts as the innermost, and is always among those closed. Where there's no block that it can end, `ends_block` does nothing.
6. I'm told of unmatched brackets, of input that ends early and of lines between two levels, and of nothing when my input is sound. A token that closes a block by rule 5 is never between levels. Faults come in the order that they were found, and none is taken back.
7. No input crashes the filter, or takes more than linear time.
8. Once I've finished a stream, nothing of it affects the next one through the same filter.
9. In the compiler demo, each code point takes one column. So if I swap one sign that has no role for another of a different size in bytes, no inserted token and no fault moves. A long line still takes linear time.

## Other rules
- An introducer counts wherever it is on its line. A language whose `:` only counts at the end of a line has to tell the two uses apart in its lexer.
- Indenting a continuation line makes no new level. So an indented `.filter` after the block of a `.map do` above it is reported as between levels, and stays in that block. And if an indented `.each do` has no body, a `.size` level with it becomes its body, with no fault.
- `is_divider` and `ends_block` act before the token's own bracket does. So an opener with either ends blocks around it, and none inside it. A divider that's also a closer ends only the blocks of the brackets that it ends.
