// The layout rule. It sees only positions and roles, and decides what goes between two tokens.

import ./brackets { Brackets }
import ./offside { Fault, Introduction, Position, Role }
import ./rules { Context, Insertion, OpenLevel, Token }

// What's inserted between two tokens, in this order. An empty block is an open and a close.
pub data Gap { opens: Bool = false, closes: Int = 0, separates: Bool = false } where closes >= 0

pub spec fn Gap.net_opens(self) -> Int { Int(@opens) - @closes }

pub spec fn Gap.insertion(self) -> Insertion {
  Insertion { opens: @opens, closes: @closes, separates: @separates }
}

// The column of a block or of the top level, and how many brackets it's inside.
type Level { column: Int, nesting: Size }

pub type Layout {
  top_level: Int = 0,        // The first token sets this column.
  blocks: List<Level> = [],  // Those that are open, outermost first.
  brackets: Brackets = Brackets.new(),
  previous: Position? = none,
  introduced: Introduction = :nothing,  // What the previous token introduced, if that counts.
}
  claim if @previous is none {
    @blocks.is_empty() and @brackets.depth() == 0 and @introduced is :nothing
  }
  // No block outlasts its bracket.
  claim every block in @blocks { block.nesting <= @brackets.depth() }
  // No block is shallower than one that it's in, unless a bracket comes between them.
  claim every inner, block in @blocks {
    encloses(Level { column: @top_level, nesting: 0 }, block)
      and every outer in 0..inner { encloses(@blocks[outer], block) }
  }

spec fn encloses(outer: Level, inner: Level) -> Bool {
  outer.nesting < inner.nesting or (outer.nesting == inner.nesting and outer.column <= inner.column)
}

// This state, as the rules see it.
pub spec fn Layout.context(self) -> Context {
  Context {
    previous: @previous,
    introduced: @introduced,
    levels: if @previous is none { [] } else { @levels() },
    brackets: @brackets.listed(),
  }
}

spec fn Layout.levels(self) -> [OpenLevel] {
  [OpenLevel { column: @top_level, nesting: 0 }]
    + @blocks.map(block => OpenLevel { column: block.column, nesting: block.nesting })
}

pub fn Layout.new() -> Layout { Layout {} }

pub fn Layout.depth(self) -> Size { @blocks.size }

// Moves past one token, and returns what goes before it.
pub fn Layout.advance(edit self, position: Position, role: Role, edit faults: List<Fault>) -> Gap {
  claim @depth() == (old self).depth() + result.net_opens()
  claim result.insertion() == (old self).context().insertion(Token { position, role })
  claim @context() == (old self).context().after(Token { position, role })
  claim faults == old faults + (old self).context().faults(Token { position, role })

  gap = if @is_in_brackets() and role.bracket is some(:close(kind)) {
    @end_blocks(@brackets.depth_after(kind), edit faults)
  } else if @is_in_brackets() and role.is_divider {
    @end_blocks(@brackets.depth() - 1, edit faults)
  } else if role.ends_block and @has_block_to_end() {
    @end_by_word(position, edit faults)
  } else {
    @gap_before(position, role.continues_line, edit faults)
  }

  match role.bracket {
    some(:open(kind)) => @brackets.open(kind, position)
    some(:close(kind)) => @brackets.close(kind, position, edit faults)
    none => {}
  }

  @previous = position
  is_for_brackets = role.works_in_brackets and role.introduces is :block | :optional_block
  @introduced = if is_for_brackets or not @is_suspended() { role.introduces } else { :nothing }

  gap
}

// Returns what goes after the last token.
pub fn Layout.finish(self, edit faults: List<Fault>) -> Gap {
  claim @depth() + result.net_opens() == 0
  claim result.insertion() == @context().closing(0)
  claim faults == old faults + @context().final_faults()

  previous = @previous else return Gap {}
  gap = end_line(previous, @introduced, @blocks.size, edit faults)
  @brackets.finish(edit faults)
  gap
}

fn Layout.is_in_brackets(self) -> Bool { @brackets.depth() > 0 }

// Whether the innermost bracket has no block open, so that columns are ignored.
fn Layout.is_suspended(self) -> Bool { @level(@blocks.size).nesting < @brackets.depth() }

// Ends the blocks that are inside more than this many brackets.
fn Layout.end_blocks(edit self, nesting: Size, edit faults: List<Fault>) -> Gap {
  previous = @previous else return Gap {}
  var depth = @blocks.size
  while depth > 0 and @level(depth).nesting > nesting { depth -= 1 }

  closed = @blocks.size - depth
  @blocks.truncate(depth)
  end_line(previous, @introduced, closed, edit faults)
}

// Whether a block is open or was just introduced, with no bracket open inside it.
fn Layout.has_block_to_end(self) -> Bool {
  claim result == @context().has_block_to_end()

  @introduced is :block | :optional_block or not (@blocks.is_empty() or @is_suspended())
}

// Ends the innermost block. A token that starts a line also ends any others that are right of it.
fn Layout.end_by_word(edit self, position: Position, edit faults: List<Fault>) -> Gap {
  require @has_block_to_end()

  claim @depth() == (old self).context().left_open_by_word(position)

  previous = @previous else return Gap {}
  is_new_line = starts_line(previous, position)

  // A block that was just introduced is the innermost, but isn't among the open ones yet.
  var depth = if @introduced is :block | :optional_block { @blocks.size } else { @blocks.size - 1 }
  while is_new_line and depth > 0 and @is_right_of(depth, position.column) { depth -= 1 }

  gap = end_line(previous, @introduced, @blocks.size - depth, edit faults)
  @blocks.truncate(depth)

  // No block is right of the line now, but the top level may be.
  if is_new_line and not @is_in_brackets() { @check_level(position, edit faults) }
  gap
}

// Whether the block at this depth is right of the column, with no bracket open inside it.
fn Layout.is_right_of(self, depth: Size, column: Int) -> Bool {
  require 0 < depth <= @blocks.size

  block = @level(depth)
  block.nesting == @brackets.depth() and block.column > column
}

fn Layout.gap_before(
  edit self,
  position: Position,
  continues_line: Bool,
  edit faults: List<Fault>,
) -> Gap {
  previous = @previous else {
    @top_level = position.column
    return Gap {}
  }

  level = @level(@blocks.size).column
  if @is_suspended() or not starts_line(previous, position) or position.column > level {
    if @introduced is :nothing | :continuation { return Gap {} }

    // What follows a token or a bracket that spans lines can be in any column, but no block may be
    // shallower than the one that it's in, unless it's the outermost in its bracket.
    column = if @is_suspended() { position.column } else { max(position.column, level) }
    @blocks.push(Level { column, nesting: @brackets.depth() })
    return Gap { opens: true }
  }

  closed = @close_blocks(position.column)

  // The line has left all of its bracket's blocks, so it isn't a line of any.
  if @is_suspended() { return end_line(previous, @introduced, closed, edit faults) }

  is_carried_over = @introduced is :continuation and closed == 0
  gap = if is_carried_over { Gap {} } else { end_line(previous, @introduced, closed, edit faults) }
  @check_level(position, edit faults)
  Gap { ..gap, separates: not is_carried_over and not continues_line }
}

// The open block at this depth, where 0 is the top level.
fn Layout.level(self, depth: Size) -> Level {
  require depth <= @blocks.size

  if depth == 0 { Level { column: @top_level, nesting: 0 } } else { @blocks[depth - 1] }
}

// Closes the blocks that a line in this column has left, and returns how many there were. Each pass
// of the loop closes a block, as in end_blocks, which is what keeps the whole filter linear.
fn Layout.close_blocks(edit self, column: Int) -> Size {
  var depth = @blocks.size
  while depth > 0 and @has_left(depth, column) { depth -= 1 }

  closed = @blocks.size - depth
  @blocks.truncate(depth)
  closed
}

// A line stays in a block as long as it's deeper than the block around that one. It leaves a
// bracket's outermost block by starting left of it, and never leaves one outside its bracket.
fn Layout.has_left(self, depth: Size, column: Int) -> Bool {
  require 0 < depth <= @blocks.size

  block = @level(depth)
  around = @level(depth - 1)
  if block.nesting < @brackets.depth() { return false }
  if around.nesting < block.nesting { column < block.column } else { column <= around.column }
}

// Reports a line that's shallower than the block that it has ended up in.
fn Layout.check_level(edit self, position: Position, edit faults: List<Fault>) {
  if position.column >= @level(@blocks.size).column { return }

  if @blocks.is_empty() {
    faults.push(Fault { problem: :left_of_top_level, position })
    @top_level = position.column
  } else {
    // The block keeps its column, so that one slip doesn't change how the next lines are read.
    faults.push(Fault { problem: :between_levels, position })
  }
}

fn starts_line(previous: Position, position: Position) -> Bool {
  position.line != (previous.last_line else previous.line)
}

// Ends a line that nothing deeper follows, along with `closed` blocks around it.
fn end_line(
  last: Position,
  introduced: Introduction,
  closed: Size,
  edit faults: List<Fault>,
) -> Gap {
  match introduced {
    :nothing | :optional_block => Gap { closes: closed }
    :continuation => {
      faults.push(Fault { problem: :missing_continuation, position: last })
      Gap { closes: closed }
    }
    :block => {
      faults.push(Fault { problem: :missing_block, position: last })
      Gap { opens: true, closes: closed + 1 }
    }
  }
}
