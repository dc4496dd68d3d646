// The layout rule. It sees only positions and roles, and decides what goes between two tokens.

import ./brackets { Brackets }
import ./offside { Fault, Introduction, Position, Role }
import ./rules { Context, Insertion, OpenLevel, Token }

// What's inserted between two tokens, in this order. An empty block is an open and a close.
pub data Gap { opens: Bool = false, closes: Int = 0, separates: Bool = false } where closes >= 0

pub spec fn Gap.net_opens(self) -> Int { Int(@opens) - @closes }

pub spec fn Gap.insertion(self) -> Insertion {
  Insertion { opens: @opens, closes: @closes, separates: @separates }
}

// The column of a block or of the top level, and how many brackets it's inside.
type Level { column: Int, nesting: Size }

pub type Layout {
  // The innermost open block, or else the top level, whose column the first token sets.
  innermost: Level = Level { column: 0, nesting: 0 },
  outer: List<Level> = [],  // The levels around that one, starting with the top level.
  brackets: Brackets = Brackets.new(),
  previous: Position? = none,
  introduced: Introduction = :nothing,  // What the previous token introduced, if that counts.
}
  claim if @previous is none {
    @outer.is_empty() and @brackets.depth() == 0 and @introduced is :nothing
  }
  // The top level is outside all brackets, and no block outlasts its bracket.
  claim (@outer.first() else @innermost).nesting == 0 and @innermost.nesting <= @brackets.depth()
  // No block is shallower than one that it's in, unless a bracket comes between them.
  claim every inner, level in @outer {
    encloses(level, @innermost) and every around in 0..inner { encloses(@outer[around], level) }
  }

spec fn encloses(outer: Level, inner: Level) -> Bool {
  outer.nesting < inner.nesting or (outer.nesting == inner.nesting and outer.column <= inner.column)
}

// This state, as the rules see it.
pub spec fn Layout.context(self) -> Context {
  Context {
    previous: @previous,
    introduced: @introduced,
    levels: if @previous is none { [] } else { @levels() },
    brackets: @brackets.listed(),
  }
}

spec fn Layout.levels(self) -> [OpenLevel] {
  (@outer + [@innermost]).map(level => OpenLevel { column: level.column, nesting: level.nesting })
}

// Whether the open blocks are those that the rules give a line that starts here.
spec fn Layout.follows_line(self, before: Context, position: Position) -> Bool {
  match before.placement(Token { position, role: Role {} }) {
    :starts_line(depth) => not @is_suspended() and @depth() == depth
    :ends_bracket_blocks(nesting) =>
      @is_suspended() and @levels() == rules.within(before.levels, nesting)
    else => false
  }
}

pub fn Layout.new() -> Layout { Layout {} }

pub fn Layout.depth(self) -> Size { @outer.size }

// Moves past one token, and returns what goes before it.
pub fn Layout.advance(edit self, position: Position, role: Role, edit faults: List<Fault>) -> Gap {
  claim @depth() == (old self).depth() + result.net_opens()
  claim result.insertion() == (old self).context().insertion(Token { position, role })
  claim @context() == (old self).context().after(Token { position, role })
  claim faults == old faults + (old self).context().faults(Token { position, role })

  gap = if @previous is some(previous) {
    @gap_between(previous, position, role, edit faults)
  } else {
    @innermost.column = position.column
    Gap {}
  }

  match role.bracket {
    some(:open(kind)) => @brackets.open(kind, position)
    some(:close(kind)) => @brackets.close(kind, position, edit faults)
    none => {}
  }

  @previous = position
  counts = (role.works_in_brackets and is_block(role.introduces)) or not @is_suspended()
  @introduced = if counts { role.introduces } else { :nothing }
  gap
}

// Returns what goes after the last token.
pub fn Layout.finish(self, edit faults: List<Fault>) -> Gap {
  claim @depth() + result.net_opens() == 0
  claim result.insertion() == @context().closing(0)
  claim faults == old faults + @context().final_faults()

  previous = @previous else return Gap {}
  gap = end_line(previous, @introduced, @depth(), edit faults)
  @brackets.finish(edit faults)
  gap
}

// Decides what goes between the previous token and this one.
fn Layout.gap_between(
  edit self,
  previous: Position,
  position: Position,
  role: Role,
  edit faults: List<Fault>,
) -> Gap {
  require @previous == previous

  if @is_in_brackets() and role.bracket is some(:close(kind)) {
    @end_bracket_blocks(@brackets.depth_after(kind), previous, edit faults)
  } else if @is_in_brackets() and role.is_divider {
    @end_bracket_blocks(@brackets.depth() - 1, previous, edit faults)
  } else if role.ends_block and @has_block_to_end() {
    @end_by_word(previous, position, edit faults)
  } else {
    @gap_by_column(previous, position, role.continues_line, edit faults)
  }
}

// The plain rule: a token starts a line of some block, opens a block or carries on its line.
fn Layout.gap_by_column(
  edit self,
  previous: Position,
  position: Position,
  continues_line: Bool,
  edit faults: List<Fault>,
) -> Gap {
  require @previous == previous

  if @is_suspended() { return @open_if_introduced(position.column) }

  level = @innermost.column
  if starts_line(previous, position) and position.column <= level {
    return @start_line(previous, position, continues_line, edit faults)
  }

  // What follows a token or a bracket that spans lines can be in any column, but a block may not be
  // shallower than the one that it's in.
  @open_if_introduced(max(position.column, level))
}

// Ends the blocks that are inside more than this many brackets.
fn Layout.end_bracket_blocks(
  edit self,
  nesting: Size,
  previous: Position,
  edit faults: List<Fault>,
) -> Gap {
  claim @levels() == rules.within((old self).levels(), nesting)

  depth = @depth_without((block, _) => block.nesting > nesting)
  @close_to(depth, previous, edit faults)
}

// Ends the innermost block. A word that starts a line also ends any others that are right of it.
fn Layout.end_by_word(
  edit self,
  previous: Position,
  position: Position,
  edit faults: List<Fault>,
) -> Gap {
  require @has_block_to_end(), @previous == previous

  claim @depth() == (old self).context().left_open_by_word(position)

  // A block that was just introduced is the innermost, but isn't among the open ones yet.
  depth = if is_block(@introduced) { @depth() } else { @depth() - 1 }
  if not starts_line(previous, position) { return @close_to(depth, previous, edit faults) }

  by_column = @depth_without((block, _) => @is_right_of(block, position.column))
  gap = @close_to(min(depth, by_column), previous, edit faults)

  // No block is right of the line now, but the top level may be.
  if @depth() == 0 and not @is_in_brackets() and position.column < @innermost.column {
    @move_top_level(position, edit faults)
  }

  gap
}

// Closes the blocks that a line has left, and separates it from the line before.
fn Layout.start_line(
  edit self,
  previous: Position,
  position: Position,
  continues_line: Bool,
  edit faults: List<Fault>,
) -> Gap {
  require @previous == previous, starts_line(previous, position)
  require not @is_suspended() and position.column <= @innermost.column

  claim @follows_line((old self).context(), position)

  depth = @depth_of_line(position.column)
  is_carried_over = @introduced is :continuation and depth == @depth()
  gap = if is_carried_over { Gap {} } else { @close_to(depth, previous, edit faults) }

  // The line has left all of its bracket's blocks, so it isn't a line of any.
  if @is_suspended() { return gap }

  if position.column < @innermost.column {
    if @depth() == 0 {
      @move_top_level(position, edit faults)
    } else {
      // The block keeps its column, so that one slip doesn't change how the next lines are read.
      faults.push(Fault { problem: :between_levels, position })
    }
  }

  Gap { ..gap, separates: not is_carried_over and not continues_line }
}

fn Layout.open_if_introduced(edit self, column: Int) -> Gap {
  require @is_suspended() or column >= @innermost.column

  if not is_block(@introduced) { return Gap {} }
  @outer.push(@innermost)
  @innermost = Level { column, nesting: @brackets.depth() }
  Gap { opens: true }
}

// Reports a line that's left of the top level, and moves that out to meet it.
fn Layout.move_top_level(edit self, position: Position, edit faults: List<Fault>) {
  require @depth() == 0

  faults.push(Fault { problem: :left_of_top_level, position })
  @innermost.column = position.column
}

// How many blocks stay open for a line in this column.
fn Layout.depth_of_line(self, column: Int) -> Size {
  require not @is_suspended() and column <= @innermost.column

  spec nesting = @brackets.depth()
  spec is_left_of_bracket =
    nesting > 0 and @levels().all(level => level.nesting != nesting or column < level.column)

  claim (@level(result).nesting < nesting) == is_left_of_bracket
  claim @levels().find_where(level => level.nesting == nesting and column <= level.column)
    == result + Int(is_left_of_bracket)

  @depth_without((block, around) => @has_left(block, around, column))
}

// Walks outward past the blocks that end, and returns how many are left. `ends` is given each block
// and the level around it. The caller closes every block that's passed, which is what keeps the
// whole filter linear.
fn Layout.depth_without(self, ends: fn(Level, Level) -> Bool) -> Size {
  claim result <= @depth()

  var depth = @depth(), block = @innermost
  while depth > 0 and ends(block, @outer[depth - 1]) {
    invariant depth <= @depth() and block == @level(depth)

    depth -= 1
    block = @outer[depth]
  }

  depth
}

// Ends the previous token's line, and closes the blocks that are deeper than this.
fn Layout.close_to(edit self, depth: Size, previous: Position, edit faults: List<Fault>) -> Gap {
  require depth <= @depth()

  claim @levels() == (old self).levels()[..depth + 1]

  closed = @depth() - depth
  @innermost = @level(depth)
  @outer.truncate(depth)
  end_line(previous, @introduced, closed, edit faults)
}

// The open block at this depth, where 0 is the top level.
fn Layout.level(self, depth: Size) -> Level {
  require depth <= @depth()

  if depth < @outer.size { @outer[depth] } else { @innermost }
}

fn Layout.is_in_brackets(self) -> Bool { @brackets.depth() > 0 }

// Whether the innermost bracket has no block open, so that columns are ignored.
fn Layout.is_suspended(self) -> Bool { @innermost.nesting < @brackets.depth() }

// Whether a block is open or was just introduced, with no bracket open inside it.
fn Layout.has_block_to_end(self) -> Bool {
  claim result == @context().has_block_to_end()

  is_block(@introduced) or (@depth() > 0 and not @is_suspended())
}

// Whether the block is right of the column, with no bracket open inside it.
fn Layout.is_right_of(self, block: Level, column: Int) -> Bool {
  block.nesting == @brackets.depth() and block.column > column
}

// A line stays in a block as long as it's deeper than the block around that one. It leaves a
// bracket's outermost block by starting left of it, and never leaves one outside its bracket.
fn Layout.has_left(self, block: Level, around: Level, column: Int) -> Bool {
  if block.nesting < @brackets.depth() { return false }
  if around.nesting < block.nesting { column < block.column } else { column <= around.column }
}

fn is_block(introduction: Introduction) -> Bool { introduction is :block | :optional_block }

fn starts_line(previous: Position, position: Position) -> Bool {
  position.line != (previous.last_line else previous.line)
}

// Ends a line that nothing deeper follows, along with `closed` blocks around it.
fn end_line(
  last: Position,
  introduced: Introduction,
  closed: Size,
  edit faults: List<Fault>,
) -> Gap {
  match introduced {
    :nothing | :optional_block => Gap { closes: closed }
    :continuation => {
      faults.push(Fault { problem: :missing_continuation, position: last })
      Gap { closes: closed }
    }
    :block => {
      faults.push(Fault { problem: :missing_block, position: last })
      Gap { opens: true, closes: closed + 1 }
    }
  }
}
