// What the filter has to do, in terms of the caller's tokens. The claims in the other modules say
// that the code does just this. It's never compiled, and calls none of the code that it judges.

import ./offside { BracketKind, Fault, Introduction, Item, Position, Role }

// All that the filter is told about one of the caller's tokens.
pub data Token { position: Position, role: Role }

// The whole output's items. `described` has the position and role of each of the tokens.
pub spec fn items<T>(tokens: [T], described: [Token]) -> [Item<T>] {
  require tokens.size == described.size

  items_so_far(tokens, described) + context(described).closing(0).items<T>()
}

// The whole output's faults, in the order that they come to light.
pub spec fn faults(tokens: [Token]) -> [Fault] {
  faults_so_far(tokens) + context(tokens).final_faults()
}

pub spec fn items_so_far<T>(tokens: [T], described: [Token]) -> [Item<T>] {
  require tokens.size == described.size

  if tokens.is_empty() { return [] }
  last = tokens.size - 1
  inserted = context(described[..last]).insertion(described[last]).items<T>()
  items_so_far(tokens[..last], described[..last]) + inserted + [Item.token(tokens[last])]
}

pub spec fn faults_so_far(tokens: [Token]) -> [Fault] {
  last = tokens.last() else return []
  before = tokens[..tokens.size - 1]
  faults_so_far(before) + context(before).faults(last)
}

pub spec fn context(tokens: [Token]) -> Context {
  last = tokens.last() else return Context {}
  context(tokens[..tokens.size - 1]).after(last)
}

// What the tokens so far mean for the next one.
pub spec data Context {
  previous: Position? = none,
  introduced: Introduction = :nothing,  // What the previous token introduced, if that counts.
  levels: List<OpenLevel> = [],         // The top level, and then each open block.
  brackets: List<OpenBracket> = [],
}

// The column of the top level or of a block, and how many brackets it's inside.
pub spec data OpenLevel { column: Int, nesting: Int }

// What's inserted between two tokens, in this order.
pub spec data Insertion { opens: Bool = false, closes: Int = 0, separates: Bool = false }

pub spec fn Insertion.items<T>(self) -> [Item<T>] {
  repeated<T>(:open, Int(@opens))
    + repeated<T>(:close, @closes)
    + repeated<T>(:separator, Int(@separates))
}

pub spec fn repeated<T>(item: Item<T>, count: Int) -> [Item<T>] {
  claim every each in result { identical(each, item) }

  if count <= 0 { [] } else { repeated(item, count - 1) + [item] }
}

// How a token stands to those before it.
pub spec type Placement =
  | first
  // It's in mid-line, on a deeper line or in a bracket that has no block open. It either starts a
  // block that was just introduced, or carries on the line.
  | starts_block
  | carries_on
  // It starts a line of the block at this depth, where 0 is the top level.
  | starts_line(Int)
  // It ends the blocks that are inside more than this many brackets.
  | ends_bracket_blocks(Int)
  // It has `ends_block`, and ends any block that was just introduced, and the open ones that are
  // deeper than this.
  | ends_by_word(Int)

pub spec fn Context.placement(self, token: Token) -> Placement {
  if @previous is none { return :first }
  nesting = @brackets.size
  if nesting > 0 {
    if token.role.bracket is some(:close(kind)) {
      return :ends_bracket_blocks(left_open(@brackets, kind).size)
    }

    if token.role.is_divider { return :ends_bracket_blocks(nesting - 1) }
  }

  if token.role.ends_block and @has_block_to_end() {
    return :ends_by_word(@left_open_by_word(token.position))
  }

  // A line belongs to the outermost of its own bracket's levels that it isn't deeper than, unless
  // it's left of them all.
  column = token.position.column
  found = @levels.find_where(level => level.nesting == nesting and column <= level.column)
  if @is_new_line(token.position) and found is some(depth) {
    is_left_of_all = @levels.all(level => level.nesting != nesting or column < level.column)
    return if nesting > 0 and is_left_of_all {
      :ends_bracket_blocks(nesting - 1)
    } else {
      :starts_line(depth)
    }
  }

  if @introduced is :block | :optional_block { :starts_block } else { :carries_on }
}

pub spec fn Context.is_new_line(self, position: Position) -> Bool {
  @previous is some(previous) and position.line != (previous.last_line else previous.line)
}

// A word, which here is a token with `ends_block`, can end a block that's open or was just
// introduced, unless a bracket is open inside it.
pub spec fn Context.has_block_to_end(self) -> Bool {
  @introduced is :block | :optional_block
    or (@depth() > 0 and not is_suspended(@levels, @brackets.size))
}

// How many blocks such a word leaves open. If it starts a line, it ends those in its bracket that
// are right of it. Failing that, it ends the innermost, which may be one just introduced.
pub spec fn Context.left_open_by_word(self, position: Position) -> Int {
  column = position.column
  found = @levels.find_where(level => level.nesting == @brackets.size and column < level.column)
  if @is_new_line(position) and found is some(depth) { return max(depth - 1, 0) }
  if @introduced is :block | :optional_block { @depth() } else { @depth() - 1 }
}

pub spec fn Context.is_left_of_top_level(self, position: Position) -> Bool {
  @is_new_line(position)
    and @brackets.is_empty()
    and @levels.first() is some(top)
    and position.column < top.column
}

pub spec fn Context.insertion(self, token: Token) -> Insertion {
  match @placement(token) {
    :first | :carries_on => Insertion {}
    :starts_block => Insertion { opens: true }
    :ends_bracket_blocks(nesting) => @closing(within(@levels, nesting).size - 1)
    :ends_by_word(depth) => @closing(depth)
    :starts_line(depth) => {
      is_carried_over = @introduced is :continuation and depth == @depth()
      Insertion {
        ..@closing(depth),
        separates: not token.role.continues_line and not is_carried_over,
      }
    }
  }
}

// Closes the blocks that are deeper than this, after an empty one if a block is missing.
pub spec fn Context.closing(self, depth: Int) -> Insertion {
  is_missing = @introduced is :block
  Insertion { opens: is_missing, closes: Int(is_missing) + @depth() - depth }
}

// How many blocks are open.
pub spec fn Context.depth(self) -> Int { max(@levels.size - 1, 0) }

// The levels that come before the first that's inside more than this many brackets.
pub spec fn within(levels: [OpenLevel], nesting: Int) -> [OpenLevel] {
  levels[..levels.find_where(level => level.nesting > nesting) else levels.size]
}

// Whether the innermost of this many brackets has no block open.
pub spec fn is_suspended(levels: [OpenLevel], nesting: Int) -> Bool {
  levels.last() is some(level) and level.nesting < nesting
}

pub spec fn Context.after(self, token: Token) -> Context {
  levels = @levels_after(token)
  brackets = brackets_after(@brackets, token)
  role = token.role
  counts = not is_suspended(levels, brackets.size)
    or (role.works_in_brackets and role.introduces is :block | :optional_block)

  Context {
    previous: token.position,
    introduced: if counts { role.introduces } else { :nothing },
    levels,
    brackets,
  }
}

pub spec fn Context.levels_after(self, token: Token) -> [OpenLevel] {
  own = OpenLevel { column: token.position.column, nesting: @brackets.size }
  match @placement(token) {
    // A line to the left of the top level moves it.
    :first | :starts_line(0) => [own]
    :ends_by_word(_) if @is_left_of_top_level(token.position) => [own]
    :starts_line(depth) | :ends_by_word(depth) => @levels.first_items(depth + 1)
    :ends_bracket_blocks(nesting) => within(@levels, nesting)
    // A block has its first token's column, but is never shallower than the block around it, unless
    // a bracket comes between them.
    :starts_block => {
      around = @levels.last() else own
      @levels
        + [if around.nesting == own.nesting and around.column > own.column { around } else { own }]
    }
    :carries_on => @levels
  }
}

// The faults that come to light at this token: those of the line that it ends, of its own column,
// and then of its bracket.
pub spec fn Context.faults(self, token: Token) -> [Fault] {
  @line_faults(token) + bracket_faults(@brackets, token)
}

pub spec fn Context.line_faults(self, token: Token) -> [Fault] {
  if @placement(token) is :ends_bracket_blocks(_) { return @cut_off() }
  position = token.position
  if @placement(token) is :ends_by_word(_) {
    if not @is_left_of_top_level(position) { return @cut_off() }
    return @cut_off() + [Fault { problem: :left_of_top_level, position }]
  }

  :starts_line(depth) = @placement(token) else return []
  ended = if depth < @depth() { @cut_off() } else { @missing_block() }
  if position.column == @levels[depth].column { return ended }
  ended
    + [Fault { problem: if depth == 0 { :left_of_top_level } else { :between_levels }, position }]
}

// The faults that come to light when the input ends.
pub spec fn Context.final_faults(self) -> [Fault] { @cut_off() + unclosed(@brackets) }

// What the previous token is left waiting for, when the next one is a line of the same block.
pub spec fn Context.missing_block(self) -> [Fault] {
  position = @previous else return []
  if @introduced is :block { [Fault { problem: :missing_block, position }] } else { [] }
}

// What it's left waiting for when a block or the input ends after it.
pub spec fn Context.cut_off(self) -> [Fault] {
  position = @previous else return []
  if @introduced is not :continuation { return @missing_block() }
  [Fault { problem: :missing_continuation, position }]
}

pub spec fn bracket_faults(brackets: [OpenBracket], token: Token) -> [Fault] {
  some(:close(kind)) = token.role.bracket else return []
  closer_faults(brackets, kind, token.position)
}

pub spec fn brackets_after(brackets: [OpenBracket], token: Token) -> [OpenBracket] {
  match token.role.bracket {
    some(:open(kind)) => brackets + [OpenBracket { kind, position: token.position }]
    some(:close(kind)) => left_open(brackets, kind)
    none => brackets
  }
}

// An opener that hasn't been closed yet. A list of them has the outermost first.
pub data OpenBracket { kind: BracketKind, position: Position }

// A closer closes the nearest opener of its kind and any inside that, or else the innermost one.
pub spec fn left_open(brackets: [OpenBracket], closer: BracketKind) -> [OpenBracket] {
  brackets[..partner(brackets, closer) else max(brackets.size - 1, 0)]
}

// A closer is sound only if the innermost opener is of its kind.
pub spec fn closer_faults(
  brackets: [OpenBracket],
  closer: BracketKind,
  position: Position,
) -> [Fault] {
  innermost = brackets.last() else return [Fault { problem: :unopened_bracket, position }]
  match partner(brackets, closer) {
    some(at) => unclosed(brackets[at + 1..])
    none => [Fault { problem: :mismatched_bracket(innermost.position), position }]
  }
}

// A fault for each of these brackets, innermost first.
pub spec fn unclosed(brackets: [OpenBracket]) -> [Fault] {
  claim result.size == brackets.size

  first = brackets.first() else return []
  unclosed(brackets[1..]) + [Fault { problem: :unclosed_bracket, position: first.position }]
}

pub spec fn partner(brackets: [OpenBracket], closer: BracketKind) -> Int? {
  brackets.find_last_where(bracket => bracket.kind == closer)
}
