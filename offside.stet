// Turns indentation into explicit structure. It sits between a lexer and a parser, and inserts
// open, close and separator tokens into a stream of any token type.

pub module

import ./layout { Gap, Layout }
import ./rules { Context, Insertion, Token }

must only panic explicitly

// Where a token starts. Lines and columns are only compared, so they may count from 0 or from 1.
// A block that starts in mid-line needs columns that count characters, and not bytes.
pub data Position {
  line: Int,
  column: Int,
  // The line that the token ends on, if it spans several. Without this, whatever follows a long
  // string would seem to start a line.
  last_line: Int? = none,
}

// What a token means to the layout. Most tokens mean nothing, which is `Role {}`.
pub data Role {
  // A line that starts with this token gets no separator, as with `else` or a leading `.`. Its
  // column still counts, so it can close blocks, start one or fall between two levels.
  continues_line: Bool = false,
  introduces: Introduction = :nothing,
  // A bracket suspends the layout. While it has no block of its own open, columns and the two
  // fields above are ignored. It acts before the same token's introduction.
  bracket: Bracket? = none,
  // The block that this token introduces starts even where a bracket has suspended the layout, as
  // a callback's does. It does nothing on a token that introduces no block.
  works_in_brackets: Bool = false,
  // The blocks of the innermost open bracket end before this token, as before the comma between
  // arguments. It does nothing outside brackets.
  is_divider: Bool = false,
  // The innermost block ends before this token, as before the `in` of a `let`. If it starts a line
  // and there are blocks right of it, those end instead. It never ends one outside its bracket, and
  // does nothing where there's none to end.
  ends_block: Bool = false,
}

pub type Bracket = open(BracketKind) | close(BracketKind)

// Any byte that's the same for an opener and its closer, such as '(' for both ( and ).
pub type BracketKind = u8

// What a token says about the one after it.
pub type Introduction =
  | nothing
  // A block has to follow. If none does, an empty one is inserted and a fault is reported.
  | block
  // A block may follow, as the details of a note do. If none does, nothing is inserted for it.
  | optional_block
  // The line goes on, as after a trailing `+`, so a level line that follows gets no separator.
  | continuation

// One of the caller's tokens, or an inserted one.
pub type Item<T> = token(T) | open | close | separator

pub data Output<T> { items: List<Item<T>> = [], faults: List<Fault> = [] }

// Something that's wrong with the input, and the position of the token that's to blame.
pub data Fault { problem: Problem, position: Position }

pub type Problem =
  // The line is deeper than one enclosing block, and shallower than the next. It's read as if it
  // were level with the deeper of the two.
  | between_levels
  // The line is shallower than the top level, which moves out to meet it.
  | left_of_top_level
  // The token introduces a block, but nothing deeper follows it.
  | missing_block
  // The token introduces a continuation, but its block or the input ends there.
  | missing_continuation
  // The opener is still open when the input ends, or when a bracket around it closes.
  | unclosed_bracket
  // The closer is outside all brackets. It's read as an ordinary token.
  | unopened_bracket
  // No opener of the closer's kind is open. It closes the innermost one, which is at this position.
  | mismatched_bracket(Position)

Fault is Shown {
  fn text(self) -> Text {
    what = match @problem {
      :between_levels => "this line falls between two levels of indentation"
      :left_of_top_level => "this line starts to the left of the top level"
      :missing_block => "expected an indented block after this"
      :missing_continuation => "expected the line to go on after this"
      :unclosed_bracket => "this bracket is never closed"
      :unopened_bracket => "this bracket was never opened"
      :mismatched_bracket(opener) => "this bracket doesn't match the one at {place(opener)}"
    }

    "{place(@position)}: {what}"
  }
}

fn place(position: Position) -> Text { "line {position.line}, column {position.column}" }

// Returns the tokens with opens, closes and separators among them. The items are balanced even if
// there are faults. Each function is called once for each token, in order.
pub fn insert_blocks<T>(
  take tokens: List<T>,
  position_of: fn(T) -> Position,
  role_of: fn(T) -> Role,
) -> Output<T> {
  claim identical(original_tokens(result.items), old tokens)
  claim is_nested(result.items, 0, 0)

  // The output is just what the rules give for these tokens.
  spec described =
    (old tokens).map(token => Token { position: position_of(token), role: role_of(token) })

  claim identical(result.items, rules.items(old tokens, described))
  claim result.faults == rules.faults(described)

  var filter = Filter.new(), output = Output<T> {}
  for at, token in take tokens {
    // The output so far is right, apart from the blocks that are still open.
    invariant identical(original_tokens(output.items), (old tokens)[..at])
    invariant is_nested(output.items, 0, filter.depth())
    invariant filter.context() == rules.context(described[..at])
    invariant identical(output.items, rules.items_so_far((old tokens)[..at], described[..at]))
    invariant output.faults == rules.faults_so_far(described[..at])

    position = position_of(token)
    role = role_of(token)
    filter.push(token, position, role, edit output)
  }

  filter.finish(edit output)
  output
}

// Does the same a token at a time, for a stream that isn't all at hand. It holds no token back, and
// never reads the output, so the caller may empty that between calls.
pub type Filter { layout: Layout }

pub fn Filter.new() -> Filter {
  claim result.depth() == 0 and result.context() == Context {}

  Filter { layout: Layout.new() }
}

// What the tokens so far mean for the next one.
spec fn Filter.context(self) -> Context { @layout.context() }

// How many blocks are open.
pub fn Filter.depth(self) -> Size { @layout.depth() }

// Adds whatever goes before this token to the output, and then the token. It's inline, since a
// call for each token can add a tenth to the time.
pub inline fn Filter.push<T>(
  edit self,
  take token: T,
  position: Position,
  role: Role,
  edit output: Output<T>,
) {
  claim identical(original_tokens(output.items), original_tokens(old output.items) + [old token])
  claim every start: Int {
    if is_nested(old output.items, start, (old self).depth()) {
      is_nested(output.items, start, @depth())
    }
  }

  // It follows the rules, and only ever adds to the output.
  spec before = (old self).context()
  spec inserted = before.insertion(Token { position, role }).items<T>()

  claim @context() == before.after(Token { position, role })
  claim identical(output.items, old output.items + inserted + [Item.token(old token)])
  claim output.faults == old output.faults + before.faults(Token { position, role })

  gap = @layout.advance(position, role, edit output.faults)
  fill(gap, edit output.items)
  output.items.push(:token(token))
}

// Ends the stream. It closes the open blocks, and reports whatever was left unfinished. The filter
// is then as good as new, so a token that's pushed next starts another stream.
pub fn Filter.finish<T>(edit self, edit output: Output<T>) {
  claim @depth() == 0 and @context() == Context {}
  claim identical(original_tokens(output.items), original_tokens(old output.items))
  claim every start: Int {
    if is_nested(old output.items, start, (old self).depth()) { is_nested(output.items, start, 0) }
  }

  claim identical(output.items, old output.items + (old self).context().closing(0).items<T>())
  claim output.faults == old output.faults + (old self).context().final_faults()

  gap = @layout.finish(edit output.faults)
  fill(gap, edit output.items)
  @layout = Layout.new()
}

fn fill<T>(gap: Gap, edit items: List<Item<T>>) {
  claim identical(original_tokens(items), original_tokens(old items))
  claim net_opens(items) == net_opens(old items) + gap.net_opens()
  claim lowest_depth(items) == min(lowest_depth(old items), net_opens(items))
  claim items.size == old items.size + Int(gap.opens) + gap.closes + Int(gap.separates)
  claim identical(items, old items + gap.insertion().items<T>())

  if gap.opens { items.push(:open) }
  for closed in 0..gap.closes {
    invariant net_opens(items) == net_opens(old items) + Int(gap.opens) - closed
    invariant identical(
      items,
      old items + Insertion { opens: gap.opens, closes: closed }.items<T>(),
    )

    items.push(:close)
  }

  if gap.separates { items.push(:separator) }
}

// The claims above are written in terms of these definitions, which are never compiled.

// What's left when the inserted items are removed.
pub spec fn original_tokens<T>(items: [Item<T>]) -> [T] {
  last = items.last() else return []
  before = original_tokens(items[..items.size - 1])
  if last is :token(token) { before + [token] } else { before }
}

// Whether the items lead from `start` open blocks to `end`, and never close one that isn't open.
pub spec fn is_nested<T>(items: [Item<T>], start: Int, end: Int) -> Bool {
  start + net_opens(items) == end and start + lowest_depth(items) >= 0
}

spec fn net_opens<T>(items: [Item<T>]) -> Int {
  items.count(item => item is :open) - items.count(item => item is :close)
}

// The least that net_opens is for any prefix of the items.
spec fn lowest_depth<T>(items: [Item<T>]) -> Int {
  claim result <= net_opens(items)

  if items.is_empty() { 0 } else { min(lowest_depth(items[..items.size - 1]), net_opens(items)) }
}
