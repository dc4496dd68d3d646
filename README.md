# offside
A Stet package that sits between a lexer and a parser, and turns indentation into balanced open, close and separator tokens. It works on your own token type.

Add it to a program with `stet add PATH/TO/THIS/FOLDER local/offside`. Then give it your tokens, a function for a token's position, and one for its role:

```stet
import local/offside { Position, Role }

data Token { text: Str, line: Int, column: Int }

fn position_of(token: Token) -> Position { Position { line: token.line, column: token.column } }

fn role_of(token: Token) -> Role {
  match token.text {
    "do" => Role { introduces: :block }
    "(" => Role { bracket: :open('(') }
    ")" => Role { bracket: :close('(') }
    else => Role {}
  }
}

fn main() {
  tokens: List<Token> = [
    Token { text: "do", line: 1, column: 1 },
    Token { text: "wash", line: 2, column: 3 },
    Token { text: "dry", line: 3, column: 3 },
    Token { text: "rest", line: 4, column: 1 },
  ]

  output = offside.insert_blocks(tokens, position_of, role_of)
  for fault in output.faults { Log.line("{fault}") }

  words = output.items.map(item => match item {
    :token(token) => token.text
    :open => "begin"
    :close => "end"
    :separator => ";"
  })

  Console.print(words.join(" "))  // do begin wash ; dry end ; rest
}
```

There are two whole programs in demo/. compiler.stet lexes a small language with callbacks, and notes.stet imports nested meeting notes.

If the tokens aren't all at hand, start with `var filter = Filter.new(), output = Output<Token> {}`. Call `filter.push(token, position, role, edit output)` for each token, and `filter.finish(edit output)` at the end. No token is held back, and you may empty the output between calls. Only `finish` closes the last blocks and reports an early end, so call it even if your lexer stops early. After it, the filter is ready for another stream.

## The layout
The first token sets the column of the top level, which gets no open or close. After that, outside brackets:
- **A level line** gets a separator. Separators go between a block's lines, and not after its last.
- **A shallower line** closes the blocks that it has left, and then gets a separator.
- **A deeper line** continues the line above, unless a block was just introduced. Then it opens that block, and sets its column. So does a token on the same line as the one that introduced it.

A line is measured against its block, and not against a continuation line above it. A block that starts in mid-line, but left of the block around it, takes that block's column. That can come up after a token or a bracket that spans lines.

| A token's `Role` | What it does |
|-|-|
| `introduces: :block` | A block has to follow. |
| `introduces: :optional_block` | A block may follow. If none does, nothing is inserted for it. |
| `introduces: :continuation` | If the token ends a line, a level line after it gets no separator, as with a trailing `+`. |
| `continues_line: true` | If the token starts a line, that line gets no separator, as with `else`. Its column still counts, so it can close blocks, start one or fall between two levels. |
| `bracket: :open(kind)` or `:close(kind)` | A bracket suspends the layout. Until it has a block of its own, columns are ignored in it, and so is an `introduces` there or on its opener that isn't marked to work in brackets, with no fault. The kind is any byte that's the same for an opener and its closer. |
| `works_in_brackets: true` | Marks a token whose block, required or optional, starts even where the layout is suspended. It does nothing on any other token. |
| `is_divider: true` | Ends the blocks of the innermost open bracket, as the comma between arguments does. It does nothing outside brackets. |
| `ends_block: true` | Ends a block just before the token, as `in` does after `let`. See "Words that end a block". |

A role may set several fields. Leave comments and newlines out of the stream, since they'd be laid out like any token. If a token spans lines, give its Position a `last_line`. Neighbors with the same line number are on one line, so if you join files, keep their numbers apart.

A block that starts in mid-line needs columns that count characters, and not bytes. Otherwise an `é` before it shifts its column, and the line under it can leave the block with no fault. The lexer in demo/compiler.stet gives each Unicode code point one column. What a wide character, a combining mark or a tab is worth is up to your lexer.

### Blocks in brackets
To lay out a callback, give its `do` the role `Role { introduces: :block, works_in_brackets: true }`, and give the comma `Role { is_divider: true }`. With `<` for an open, `>` for a close and `;` for a separator,

```text
each(xs, do
  a
  b
, limit)
c
```

gives `each ( xs , do < a ; b > , limit ) ; c`. If you mark no token to work in brackets, nothing is ever inserted in one.

**Starting.** While the innermost bracket has no block open, only a marked introducer counts. Its block starts at the next token, on that line or a later one, and takes that token's column, even if that's left of the blocks outside the bracket. A token's bracket acts before its introduction, so a marked opener starts a block just inside itself.

**Inside.** All of the layout applies in that block, and any introducer counts, marked or not. Lines are only measured against that bracket's own blocks. A new bracket suspends the layout again. `filter.depth()` counts these blocks with the others.

**Ending.** All of a bracket's blocks close together, with no separator after them:
- before a closer that ends the bracket, even if it's mismatched or belongs to a bracket further out
- before a divider, if this is the innermost open bracket
- before a line that starts left of the bracket's outermost block, which is no fault
- when the input ends

Columns are then ignored again, and the bracket may go on to hold another block. Inside brackets, a closer or a divider never starts a block, has no separator before it and is never between levels, whatever its column. If an ending cuts off a required block, or a trailing continuation in one of these blocks, that's reported as missing, before any bracket fault from the same closer or end of input.

**Limits.**
- The filter can't tell a comma in a statement from one between arguments, so every divider ends its bracket's blocks. In `f(do return a, b)`, the block ends after `a`.
- Nor can it tell a badly indented line from the next argument, so any line left of the outermost block ends it, with no fault.

### Words that end a block
Give `let` the role `Role { introduces: :block }`, and `in` the role `Role { ends_block: true }`. Then

```text
x = let a = 1
        b = let c = 2 in c
    in a
y
```

gives `x = let < a = 1 ; b = let < c = 2 > in c > in a ; y`. For a token with this mark, these rules replace those for level, shallower and deeper lines:
- **In mid-line,** the innermost block closes just before it.
- **If it starts a line,** every block whose column is right of the token's closes instead. If there's no such block, the innermost one closes.
- It gets no separator, and is never between levels. Outside brackets, a line that it starts left of the top level is still reported, and moves the top level.
- **Right after an introducer,** that block counts as the innermost, and is among those closed whatever the columns. A required one is inserted empty and reported missing, and an optional one gets nothing.
- **Right after a trailing continuation,** that continuation is reported missing.

Where there's no block that it can end, the token is laid out as if it didn't have the mark. It may also introduce a block, as `else` does, which starts after it in the usual way (but see the limit on `else if` below).

**In brackets,** the mark only ends the innermost bracket's own blocks, so it works in a callback's body, and does nothing in `let a = (b in c)`. It adds nothing to a closer or a divider there. An `else` that ends a bracket's last block needs `works_in_brackets` to start its own.

**Limits.** Positions and roles can't settle what these inputs mean, and the filter doesn't guess. Here `let`, `do`, `then` and `else` introduce a block and `with` an optional one, all five work in brackets, and `in` and `else` have the mark. Where a remedy gives one word two roles, your lexer has to record which in the token.

- **An `else if` chain is refused,** since the block of `else` takes the column of `if`.
  ```text
  if p then
    a
  else if q then
    b
  else
    c
  ```
  gives `if p then < a > else < if q then < > ; b > else < c >`, with a missing block at line 3, column 11, and line 4 between levels. Have an `else` with `if` next on its line keep its mark and introduce nothing. That gives `if p then < a > else if q then < b > else < c >`.
- **A marked word that's one column short ends the block around it too.**
  ```text
  do
      let a = 1
     in a
      b
      c
  ```
  gives `do < let < a = 1 > > in a b c`, with no fault. Where the word starts a line, have your lexer give it `continues_line` instead of the mark. That gives `do < let < a = 1 > in a ; b ; c >`, and reports line 3 as between levels. The cost is that the word then has to be level with the block that it returns to. It can't stand under a mid-line `let`, where it's reported as between levels. Level with the block that it should end, or further right, it ends nothing, with no fault.
- **A marked word with another use ends a block that isn't its own.**
  ```text
  do
    for x in xs
    let a = x in a
    c
  ```
  gives `do < for x > in xs let < a = x > in a c`, with no fault. Have your lexer mark only the use that ends a block. That gives `do < for x in xs ; let < a = x > in a ; c >`.
- **An optional block that isn't there uses up the mark.** `let a = f with in a` gives `let < a = f with in a >`, with no fault. The writer has to put the inner part in brackets: `let a = (f with) in a` gives `let < a = ( f with ) > in a`.
- **The innermost block ends, whichever word introduced it.** `let a = do b in a` gives `let < a = do < b > in a >`, with no fault. Brackets help here too: `let a = (do b) in a` gives `let < a = ( do < b > ) > in a`.

## Faults
The filter never fails, and its output is balanced even if there are faults, so check `output.faults` before you trust the structure. Each has a `problem` and a `position`, and prints as a message. They're in the order that they were found, which isn't always that of their lines: an unclosed bracket is only found when a bracket around it closes or the input ends.

| Problem | What's wrong | How the filter carries on |
|-|-|-|
| `:between_levels` | A line falls between two enclosing levels. | It's read as if it were level with the deeper one. |
| `:left_of_top_level` | A line is shallower than the top level. | The top level moves out to its column. |
| `:missing_block` | Nothing deeper follows a token that needs a block, or its bracket's blocks end there, or the next token ends that block. | An empty block is inserted. |
| `:missing_continuation` | A block or the input ends where a line should go on. | The line ends. |
| `:unclosed_bracket` | An opener has no closer. | It lasts until a bracket around it closes, or the input ends. |
| `:unopened_bracket` | A closer is outside all brackets. | It's an ordinary token. |
| `:mismatched_bracket(opener)` | No opener of a closer's kind is open. | It closes the innermost one. |

## What's proved
These hold for any list of tokens, with any positions and roles:
- Removing the inserted items gives back your tokens, in order.
- Every open has its close, and no close comes before its open.
- `insert_blocks` returns without a panic, as long as your two functions do and memory doesn't run out. The package has no unproved guard.
- The items are exactly those that "The layout" describes, with the recovery in "Faults". That includes each block's column, which closer ends which bracket, where the blocks in a bracket start and end, and which blocks a word ends.
- The faults are exactly those in the table, each with its position, in the order that they were found. So every unmatched bracket and early end is reported, and input that has none of the table's problems gets no fault.

A line between two levels is reported too, unless it starts with a word that ends a block, or with a closer or a divider in brackets. Nor is a line reported for being left of a bracket's outermost block. So a badly indented line of those kinds can end blocks with no fault.

All but the third rule are also proved of `push` and `finish`, for a stream that you finish. They only ever add to the output, so a fault stays once it's there. However you mix the two, no close comes before its open, and nothing of a finished stream affects the next.

"Exactly" means by rules.stet, which writes "The layout" and "Faults" out as definitions, and shares no code with the filter. The two could still share a mistake, so proved.stet proves these as well:
- **Blocks and brackets never cross,** however broken the input. A block that opens inside a bracket closes before that bracket ends, and until then no block outside it is closed or separated. An unclosed bracket counts as ending just after its own blocks close.
- **In mid-line, `ends_block` never closes more than one block.** A closer or a divider in brackets may close more, but just those that it would without the mark.
- **A mark that you don't use changes nothing.** If no token has `ends_block`, the items and faults are those of the rules from before that mark (rules_v2.stet). If none has `works_in_brackets` either, they're those from before both marks, dividers or not (rules_v1.stet).
- **If there's no fault,** each kind of bracket balances, and the last token doesn't need a block or a continuation. If also no token has `works_in_brackets`, nothing is inserted inside brackets.
- **Aligned lines share a block.** If a block starts on a new line, a later line in the same column is in that block, unless:
  - a token between them is further left
  - the later line is inside a further bracket, or starts with a token that has `ends_block`
  - a token with `ends_block` has come while that block was the innermost
  - the block is in a bracket, and that bracket has ended or had a divider

**Where the proofs stop.**
- Nothing is proved of your lexer's positions and roles.
- That the output of `insert_blocks` is exact is only proved if your two functions have no effects.
- The second list isn't wholly independent of rules.stet. It takes from there which closer ends which bracket. The older rules also share some helpers with it, such as the order of inserted items, so a mistake in one of those would be in both.
- The proofs are checked for the tokens of the demos and the large test, and for a token that carries any position and role. To have the first three rules checked for your own token type, claim them on your function that calls the package, with `offside.original_tokens`, `offside.is_nested` and `never panics`. The definitions behind the other rules are private to the package.

## What's only tested
- **Linear time.** test/large.stet runs sixteen shapes through both interfaces, including those that would be quadratic for a filter that searched its stacks. It goes from two thousand tokens to two million, and fails if the processor time for a token grows more than tenfold. So it would miss a slow shape that isn't there, or a factor as small as a logarithm. Two million tokens take about a tenth of a second.
- **That rules.stet says what was meant.** The filter is compared with examples, with a slow model (the order of faults included), and with generated programs of known structure, which have to give that structure and no fault.
- **The faults' messages,** and that each of your functions is called once for each token, in order.
- **The remedies for the limits of words that end a block.** tests/endings.tests has each of those examples, with its remedy and without.
- **The compiler demo's columns.** Generated text has each token at its column, and generated programs keep their items and faults when a sign is swapped for one of another size. A line of a million signs has to be lexed within a test's time limit.
- **Adding the package.** test/user.sh adds it to a new program, fails if the user is warned of anything unproved, and runs the first example above.
