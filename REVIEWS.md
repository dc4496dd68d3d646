# Reviews

## 2027-01-06, of e7c2f04: no bug found
All of this was tried from a separate program that adds the package, as a user would.
- **A second model,** written for this review, gave the same items and faults on 850,000 streams. They were every stream of up to four tokens, from nine roles in three places, and random ones with any mix of marks, tied and extreme columns, tokens that span lines, line numbers that go back and broken brackets. Each ran as a whole list, and through one reused filter whose output was emptied after every token.
- **Known answers.** The ticket's seven cases are right. 20,000 generated programs of `let`, `in`, `else` and callbacks gave back their structure with no fault, also with their columns scaled and shifted.
- **The build from before `ends_block`** gave the same output on 100,000 streams without that mark.
- **Time** stayed linear up to two million tokens that own their text, in five deeply nested shapes.
- **Other uses** worked: tokens that can't be copied, a filter copied in mid-stream, finishing twice, both demos, and a caller's own claims on order, nesting and panics.

### For the owner to decide
These follow the tickets, so they aren't bugs. But each gives a structure that the writer didn't mean, **with no fault**. The roles are the ticket's, and `<`, `>` and `;` are an open, a close and a separator.

1. **A marked word that belongs to no block still ends one, and the lines after it run together.** With `in` marked,
   ```text
   do
     for x in xs
     b
     c
   ```
   gives `do < for x > in xs b c`. A language with both `let … in` and `for … in` has to tell them apart in its lexer. README.md's limit only shows a block that ends too late.
2. **A marked word that's indented too little ends the block around it too.** Here `in` is one column short, and any other word there would be reported as between levels.
   ```text
   do
       let a = 1
      in a
       b
       c
   ```
   gives `do < let < a = 1 > > in a b c`.
3. **The mark ends the innermost block, whoever introduced it.** README.md gives this limit, but ordinary one-liners meet it as soon as `else` introduces a block:
   - `let a = if p then b else c in a` gives `let < a = if p then < b > else < c > in a >`, so `let` still swallows `in a`.
   - `if p then if q then a else b else c` gives `if p then < if q then < a > else < b > else < c > >`, with both `else`s in the outer `then`.
4. **In a callback, one comma or one short line runs all the later lines together.** README.md gives both limits.
   ```text
   f(do
     a
     b, c
     d
     e)
   ```
   gives `f ( do < a ; b > , c d e )`.
