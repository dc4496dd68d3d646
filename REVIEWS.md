# Reviews

## 2027-01-06, of e7c2f04: no bug found
All of this was tried from a separate program that adds the package, as a user would.
- **A second model,** written for this review, gave the same items and faults on 850,000 streams. They were every stream of up to four tokens, from nine roles in three places, and random ones with any mix of marks, tied and extreme columns, tokens that span lines, line numbers that go back and broken brackets. Each ran as a whole list, and through one reused filter whose output was emptied after every token.
- **Known answers.** The ticket's seven cases are right. 20,000 generated programs of `let`, `in`, `else` and callbacks gave back their structure with no fault, also with their columns scaled and shifted.
- **The build from before `ends_block`** gave the same output on 100,000 streams without that mark.
- **Time** stayed linear up to two million tokens that own their text, in five deeply nested shapes.
- **Other uses** worked: tokens that can't be copied, a filter copied in mid-stream, finishing twice, both demos, and a caller's own claims on order, nesting and panics.

### For the owner to decide
These follow the tickets, so they aren't bugs. But each gives a structure that the writer didn't mean, **with no fault**. The roles are the ticket's, and `<`, `>` and `;` are an open, a close and a separator.

1. **A marked word that belongs to no block still ends one, and the lines after it run together.** With `in` marked,
   ```text
   do
     for x in xs
     b
     c
   ```
   gives `do < for x > in xs b c`. A language with both `let … in` and `for … in` has to tell them apart in its lexer. README.md's limit only shows a block that ends too late.
2. **A marked word that's indented too little ends the block around it too.** Here `in` is one column short, and any other word there would be reported as between levels.
   ```text
   do
       let a = 1
      in a
       b
       c
   ```
   gives `do < let < a = 1 > > in a b c`.
3. **The mark ends the innermost block, whoever introduced it.** README.md gives this limit, but ordinary one-liners meet it as soon as `else` introduces a block:
   - `let a = if p then b else c in a` gives `let < a = if p then < b > else < c > in a >`, so `let` still swallows `in a`.
   - `if p then if q then a else b else c` gives `if p then < if q then < a > else < b > else < c > >`, with both `else`s in the outer `then`.
4. **In a callback, one comma or one short line runs all the later lines together.** README.md gives both limits.
   ```text
   f(do
     a
     b, c
     d
     e)
   ```
   gives `f ( do < a ; b > , c d e )`.

## 2027-01-06, of 36b9b78: no bug found
The last review used generated streams, so this one used real programs, and other ways of calling the package. All of it ran from separate programs that add the package.
- **Real programs.** All 1,781 files of Python 3.11's library that parse (4.3 million tokens) got the blocks and statements that Python's own tokenizer finds, with no fault. That held with `else`, `elif`, `except` and `finally` as `continues_line` and as `ends_block`, in a normal build and a `--dev` one.
- **Cut short.** 13,830 cuts of those files each gave the whole file's items up to the cut, and then just the closes and faults that were due.
- **One line misindented,** 11,414 times. With `continues_line`, every line that Python says matches no level, and every block that it says is missing, was reported. No edit that Python accepts got a fault. With `ends_block`, 257 of the 4,050 that match no level weren't reported, which is the last review's second limit.
- **One program inside another.** 168 of the files kept their structure when joined to themselves, and as two callbacks in one call, left of, level with and right of the block around it. Commas weren't dividers there.
- **Odd token types** came back intact and got the same layout: an empty record, optionals, a tree, 4 KB arrays, and the filter's own output. Two filters used in turn didn't disturb each other, nor did one inside another's `role_of`.
- **Long and many streams.** The peak memory was the same for a million tokens and for 100 million, with the output emptied as it went. Those took 4 seconds, and ten million streams of three tokens took 1.5.
- **The demos** handled empty input, CR LF and blank lines, and a program that adds the package passed `stet release`.

### For the owner to decide
These follow the tickets and NOTES.md, so they aren't bugs. The first two use the roles in "Let a word end a block".

1. **An ordinary `else if` chain is refused, if `else` introduces a block.** That block takes the column of `if`, so a body has to be further right than `if` is.
   ```text
   if p then
     a
   else if q then
     b
   else
     c
   ```
   gives `if p then < a > else < if q then < > ; b > else < c >`, with a missing block at 3:11 and a line between levels at 4:3. A lexer can avoid it by letting an `else` before `if` introduce nothing. README.md offers `else` as a word that ends one block and introduces another, and doesn't mention this.
2. **An optional block that isn't there uses up the mark, with no fault.** `let a = f with in a` gives `let < a = f with in a >`. So `let` swallows `in a`, though it's the only block in the output.
3. **Columns that count bytes can end a callback, with no fault.** demo/compiler.stet says that it counts them so, and a user may copy its lexer. There,
   ```text
   f("é", do a
             b)
   ```
   gives `f ( " é " , do { a } b )`, and with `e` for `é` it gives `do { a ; b }`. README.md leaves tabs to the lexer, but doesn't say that a block in mid-line needs columns that count characters.
