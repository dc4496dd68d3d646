# offside
This Stet package turns indentation into structure. It sits between a lexer and a parser, and inserts balanced open, close and separator tokens among tokens of your own type. Use it for a language or a file format whose blocks are indented.

## Getting started
In an empty folder, create a program and add the package:

```sh
stet new . tool empty
stet add PATH/TO/THIS/FOLDER local/offside
```

Put this in src/main.stet. It gives `insert_blocks` the tokens, a function for a token's position, and one for its role.

```stet
import local/offside { Position, Role }

data Token { text: Str, line: Int, column: Int }

fn position_of(token: Token) -> Position { Position { line: token.line, column: token.column } }

fn role_of(token: Token) -> Role {
  match token.text {
    "do" => Role { introduces: :block }
    "(" => Role { bracket: :open('(') }
    ")" => Role { bracket: :close('(') }
    else => Role {}
  }
}

fn main() {
  tokens: List<Token> = [
    Token { text: "do", line: 1, column: 1 },
    Token { text: "wash", line: 2, column: 3 },
    Token { text: "dry", line: 3, column: 3 },
    Token { text: "rest", line: 4, column: 1 },
  ]

  output = offside.insert_blocks(tokens, position_of, role_of)
  for fault in output.faults { Log.line("{fault}") }

  words = output.items.map(item => match item {
    :token(token) => token.text
    :open => "begin"
    :close => "end"
    :separator => ";"
  })

  Console.print(words.join(" "))
}
```

`stet run` then prints `do begin wash ; dry end ; rest`.

There are two whole programs to copy from, which you run in this package's folder. `stet run demo/compiler.stet` lexes and lays out a small language, and `stet run demo/notes.stet` numbers some nested meeting notes.

## The layout
The first token sets the column of the top level, which gets no open or close. After that, outside brackets, each line is measured against its block, and not against a continuation line above it:
- **A level line** gets a separator. Separators go between a block's lines, and not after its last.
- **A shallower line** closes the blocks that it has left, and then gets a separator.
- **A deeper line** continues the line above, unless a block was just introduced. Then it opens that block, and sets its column. So does a token on the same line as the one that introduced it.

After a token or a bracket that spans lines, a block can start in mid-line, left of the block around it. It then takes that block's column.

Most tokens have the role `Role {}`. The others set one or more of these fields:

| Field | What it does |
|-|-|
| `introduces: :block` | A block has to follow this token, which is its introducer. |
| `introduces: :optional_block` | A block may follow. If none does, nothing is inserted for it. |
| `introduces: :continuation` | If the token ends a line, a level line after it gets no separator, as with a trailing `+`. |
| `continues_line: true` | If the token starts a line, that line gets no separator, as with a leading `.`. Its column can still close blocks, start one or fall between two levels. |
| `bracket: :open(kind)` or `:close(kind)` | A bracket suspends the layout. Until it has a block of its own, columns are ignored in it. So is an `introduces` there or on its opener that lacks `works_in_brackets`, with no fault. The kind is any byte that an opener and its closer share. |
| `works_in_brackets: true` | The token's block, required or optional, starts even in a bracket. It does nothing on a token that introduces no block. See [Blocks in brackets](#blocks-in-brackets). |
| `is_divider: true` | The token ends the blocks of the innermost open bracket, as a comma does. It does nothing outside brackets. |
| `ends_block: true` | A block ends just before the token, as before the `in` of a `let`. See [Words that end a block](#words-that-end-a-block). |

## What your lexer has to do
- Leave out comments and newlines, which would be laid out like any token.
- If a token spans lines, give its `Position` a `last_line`.
- If you join files, keep their line numbers apart. Neighbors with the same number are on one line, whatever their columns, with no fault.
- Count columns in characters, as demo/compiler.stet does with code points. If you count bytes, an `é` shifts a block that starts in mid-line, and the next line can leave it with no fault. What a wide character, a combining mark or a tab is worth is up to you.

## Faults
The filter never fails, and its output is always balanced, so check `output.faults` before you trust the structure. Each fault has a `problem` and a `position`, and prints as a message. They come in the order that they were found, so an unclosed bracket can come after faults on later lines.

| Problem | What's wrong | How the filter carries on |
|-|-|-|
| `:between_levels` | A line falls between two enclosing levels. | It's read as if it were level with the deeper one. |
| `:left_of_top_level` | A line is shallower than the top level. | The top level moves out to its column. |
| `:missing_block` | Nothing deeper follows a token that needs a block, or its bracket's blocks end there, or the next token ends that block. | An empty block is inserted. |
| `:missing_continuation` | A block or the input ends where a line should go on. | The line ends. |
| `:unclosed_bracket` | An opener has no closer. | It lasts until a bracket around it closes, or the input ends, and is reported then. |
| `:unopened_bracket` | A closer is outside all brackets. | It's an ordinary token. |
| `:mismatched_bracket(opener)` | No opener of a closer's kind is open. | It closes the innermost one. |

Three kinds of badly indented line can end blocks with no fault: one that starts with a word that ends a block, one that starts with a closer or a divider in brackets, and one that's left of a bracket's outermost block.

## A token at a time
If the tokens aren't all at hand, start with `var filter = Filter.new(), output = Output<Token> {}`. Call `filter.push(token, position, role, edit output)` for each token, and `filter.finish(edit output)` at the end. No token is held back, and you may empty the output between calls. `filter.depth()` counts the open blocks, in brackets or not.

Call `finish` even if your lexer stops early. Without it, the last blocks stay open, with no fault. After it, the filter is ready for another stream.

## What's proved
These hold for any tokens, with any positions and roles. They hold of `insert_blocks`, and of a stream that you `push` and then `finish`.
- **Nothing is lost.** Removing the inserted items gives back your tokens, in order.
- **The output is balanced.** Every open has its close, and no close comes before its open.
- **The items and faults are exactly those that this page describes,** as rules.stet defines them. So every unmatched bracket and early end is reported, and sound input gets no fault.

`insert_blocks` also returns without a panic, as long as your two functions do and memory doesn't run out. The package has no unproved guard. However you mix `push` and `finish`, they only add to the output, no close comes before its open, and nothing of a finished stream affects the next.

rules.stet shares no code with the filter, but the two could share a mistake. So proved.stet has these cross-checks:
- **Blocks and brackets never cross.** A block that opens inside a bracket closes before that bracket ends, and until then no block outside it is closed or separated. An unclosed bracket counts as ending just after its own blocks close.
- **If there's no fault,** each kind of bracket balances, and the last token doesn't need a block or a continuation. If also no token has `works_in_brackets`, nothing is inserted inside brackets.
- **A line between two levels or left of the top level is reported,** unless it's one of the three kinds under [Faults](#faults).
- **A bracket's blocks end together,** with no separator, at a closer, a divider or a line left of them all.
- **A word with `ends_block` ends just the blocks that it should,** which in mid-line is one at most. A closer or a divider in brackets closes just those that it would anyway.
- **Aligned lines share a block.** If a block starts on a new line, a later line in the same column is in that block, unless:
  - a token between them is further left
  - the later line is inside a further bracket, or starts with a token that has `ends_block`
  - a token with `ends_block` has come while that block was the innermost
  - the block is in a bracket, and that bracket has ended or had a divider
- **A feature that you don't use changes nothing.** Each token that ends no block by `ends_block` follows rules_v2.stet, which lacks that field. A stream with neither `ends_block` nor `works_in_brackets` follows rules_v1.stet, which lacks both and ignores dividers.

### Where the proofs stop
- Nothing is proved of your lexer's positions and roles.
- That the output of `insert_blocks` is exact is only proved if your two functions have no effects.
- The cross-checks aren't wholly independent of rules.stet. They take from it which closer ends which bracket, and those about lines and words also take which blocks are open. rules_v1.stet and rules_v2.stet share some helpers with it, such as the order of inserted items.
- The proofs are checked for the tokens of the demos and the large test, and for a token that carries any position and role. For your own type, you can claim `offside.original_tokens`, `offside.is_nested` and `never panics` on your function that calls the package. The other definitions are private.

## What's only tested
- **Time is linear,** and two million tokens take about a tenth of a second. test/large.stet runs sixteen shapes through both interfaces, from two thousand tokens to two million, and fails if a token's processor time grows more than tenfold. It would miss another slow shape, or a factor as small as a logarithm.
- **rules.stet says what was meant.** The filter is compared with examples, with a slow model and with generated programs of known structure. The examples include each limit of words that end a block, with its remedy and without.
- **Each fault has the right message,** and each of your functions is called once for each token, in order.
- **The compiler demo counts columns in code points,** and lexes a line of a million signs within a test's time limit.
- **The package can be added to a new program** with no warning of anything unproved, and the example above runs there.

`stet prove` checks the proofs, and `stet test --scripts` runs the tests.

## Blocks in brackets
From here on, `<` is an open, `>` a close and `;` a separator.

To lay out a callback, give its `do` the role `Role { introduces: :block, works_in_brackets: true }`, and the comma `Role { is_divider: true }`. Then

```text
each(xs, do
  a
  b
, limit)
c
```

gives `each ( xs , do < a ; b > , limit ) ; c`.

While the innermost bracket has no block open, only an introducer with `works_in_brackets` counts, so without one nothing is ever inserted in a bracket. Its block starts at the next token and takes that token's column, even if that's left of the blocks outside. An opener that has the field starts a block just inside itself.

All of the layout applies in that block, and any introducer counts. Lines are only measured against that bracket's own blocks, and a new bracket suspends the layout again.

All of a bracket's blocks close together, with no separator after them:
- before a closer that ends the bracket, even if it's mismatched or belongs to a bracket further out
- before a divider, if this is the innermost open bracket
- before a line that starts left of the bracket's outermost block
- when the input ends

Columns are then ignored again, and the bracket may go on to hold another block. In brackets, a closer or a divider never starts a block, gets no separator and is never between levels. If an ending cuts off a required block, or a trailing continuation in one of these blocks, that's reported as missing, before any bracket fault from the same closer or end of input.

There are two limits, and neither gives a fault:
- **Every divider ends its bracket's blocks,** even a comma within a statement. In `f(do return a, b)`, the block ends after `a`.
- **Any line left of the outermost block ends it,** since a badly indented line looks like the next argument.

## Words that end a block
Give `let` the role `Role { introduces: :block }`, and `in` the role `Role { ends_block: true }`. Then

```text
x = let a = 1
        b = let c = 2 in c
    in a
y
```

gives `x = let < a = 1 ; b = let < c = 2 > in c > in a ; y`. For such a word, these rules replace those for level, shallower and deeper lines:
- **In mid-line,** the innermost block closes just before it.
- **If it starts a line,** every block whose column is right of the word's closes instead. If there's no such block, the innermost one closes.
- **It gets no separator, and is never between levels.** Outside brackets, a line that it starts left of the top level is still reported, and moves the top level.
- **Right after an introducer,** that block counts as the innermost, and is among those closed whatever the columns. A required one is inserted empty and reported missing, and an optional one gets nothing.
- **Right after a trailing continuation,** that continuation is reported missing.
- **In brackets,** it only ends the innermost bracket's own blocks, so it does nothing in `let a = (b in c)`. The field adds nothing to a closer or a divider there.

Where there's no block that it can end, the word is laid out as if it didn't have `ends_block`. It may also introduce a block, as `else` does. If it has ended a bracket's last block, it needs `works_in_brackets` to start its own.

### Limits and remedies
Positions and roles can't settle what these inputs mean. Here `let`, `do`, `then` and `else` introduce a block and `with` an optional one, all five work in brackets, and `in` and `else` have `ends_block`. Where a remedy gives one word two roles, your lexer has to record which in the token.

- **An `else if` chain is refused,** since the block of `else` takes the column of `if`.
  ```text
  if p then
    a
  else if q then
    b
  else
    c
  ```
  gives `if p then < a > else < if q then < > ; b > else < c >`, with a missing block at line 3, column 11, and line 4 between levels. Have an `else` with `if` next on its line keep `ends_block` and introduce nothing. That gives `if p then < a > else if q then < b > else < c >`.
- **A word that's one column short ends the block around it too.**
  ```text
  do
      let a = 1
     in a
      b
      c
  ```
  gives `do < let < a = 1 > > in a b c`, with no fault. Where the word starts a line, have your lexer give it `continues_line` instead of `ends_block`. That gives `do < let < a = 1 > in a ; b ; c >`, and reports line 3 as between levels. The cost is that the word then has to be level with the block that it returns to. It can't stand under a mid-line `let`, where it's reported as between levels. Level with the block that it should end, or further right, it ends nothing, with no fault.
- **A word with another use ends a block that isn't its own.**
  ```text
  do
    for x in xs
    let a = x in a
    c
  ```
  gives `do < for x > in xs let < a = x > in a c`, with no fault. Have your lexer give `ends_block` only to the use that ends a block. That gives `do < for x in xs ; let < a = x > in a ; c >`.
- **An optional block that isn't there uses up the word.** `let a = f with in a` gives `let < a = f with in a >`, with no fault. The writer has to put the inner part in brackets: `let a = (f with) in a` gives `let < a = ( f with ) > in a`.
- **The innermost block ends, whichever word introduced it.** `let a = do b in a` gives `let < a = do < b > in a >`, with no fault. Brackets help here too: `let a = (do b) in a` gives `let < a = ( do < b > ) > in a`.
