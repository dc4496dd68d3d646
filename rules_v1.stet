// The first version of the rules, from before `works_in_brackets`, `is_divider` and `ends_block`.
// proved.stet shows that it still gives the output when no token has `works_in_brackets` or
// `ends_block`. Only the matching of brackets and the spelling of an insertion are shared with
// rules.stet.

import ./offside { Fault, Introduction, Item, Position }
import ./rules { Insertion, OpenBracket, Token }

// The whole output's items. `described` has the position and role of each of the tokens.
pub spec fn items<T>(tokens: [T], described: [Token]) -> [Item<T>] {
  require tokens.size == described.size

  items_so_far(tokens, described) + context(described).closing(0).items<T>()
}

// The whole output's faults, in the order that they come to light.
pub spec fn faults(tokens: [Token]) -> [Fault] {
  faults_so_far(tokens) + context(tokens).final_faults()
}

pub spec fn items_so_far<T>(tokens: [T], described: [Token]) -> [Item<T>] {
  require tokens.size == described.size

  if tokens.is_empty() { return [] }
  last = tokens.size - 1
  inserted = context(described[..last]).insertion(described[last]).items<T>()
  items_so_far(tokens[..last], described[..last]) + inserted + [Item.token(tokens[last])]
}

pub spec fn faults_so_far(tokens: [Token]) -> [Fault] {
  last = tokens.last() else return []
  before = tokens[..tokens.size - 1]
  faults_so_far(before) + context(before).faults(last)
}

pub spec fn context(tokens: [Token]) -> Context {
  last = tokens.last() else return Context {}
  context(tokens[..tokens.size - 1]).after(last)
}

// What the tokens so far mean for the next one.
pub spec data Context {
  previous: Position? = none,
  introduced: Introduction = :nothing,  // What the previous token introduced, outside brackets.
  levels: List<Int> = [],               // The column of the top level, and then of each open block.
  brackets: List<OpenBracket> = [],
}

// How a token stands to those before it.
pub spec type Placement =
  | first
  | in_brackets
  // It's in mid-line or on a deeper line, and either starts a block that was just introduced, or
  // carries on the line.
  | starts_block
  | carries_on
  // It starts a line of the block at this depth, where 0 is the top level.
  | starts_line(Int)

pub spec fn Context.placement(self, position: Position) -> Placement {
  previous = @previous else return :first
  if not @brackets.is_empty() { return :in_brackets }

  // A line belongs to the outermost level that it isn't deeper than.
  is_new_line = position.line != (previous.last_line else previous.line)
  if is_new_line and @levels.find_where(level => position.column <= level) is some(depth) {
    return :starts_line(depth)
  }

  if @introduced is :block | :optional_block { :starts_block } else { :carries_on }
}

pub spec fn Context.insertion(self, token: Token) -> Insertion {
  match @placement(token.position) {
    :first | :in_brackets | :carries_on => Insertion {}
    :starts_block => Insertion { opens: true }
    :starts_line(depth) => {
      is_carried_over = @introduced is :continuation and depth == @depth()
      Insertion {
        ..@closing(depth),
        separates: not token.role.continues_line and not is_carried_over,
      }
    }
  }
}

// Closes the blocks that are deeper than this, after an empty one if a block is missing.
pub spec fn Context.closing(self, depth: Int) -> Insertion {
  is_missing = @introduced is :block
  Insertion { opens: is_missing, closes: Int(is_missing) + @depth() - depth }
}

// How many blocks are open.
pub spec fn Context.depth(self) -> Int { max(@levels.size - 1, 0) }

pub spec fn Context.after(self, token: Token) -> Context {
  brackets = rules.brackets_after(@brackets, token)
  Context {
    previous: token.position,
    introduced: if brackets.is_empty() { token.role.introduces } else { :nothing },
    levels: @levels_after(token.position),
    brackets,
  }
}

pub spec fn Context.levels_after(self, position: Position) -> [Int] {
  column = position.column
  match @placement(position) {
    // A line to the left of the top level moves it.
    :first | :starts_line(0) => [column]
    :starts_line(depth) => @levels[..depth + 1]
    // A block has its first token's column, but is never shallower than the block around it.
    :starts_block => @levels + [max(column, @levels.last() else column)]
    :in_brackets | :carries_on => @levels
  }
}

// The faults that come to light at this token: those of the line that it ends, of its own column,
// and then of its bracket.
pub spec fn Context.faults(self, token: Token) -> [Fault] {
  @line_faults(token.position) + rules.bracket_faults(@brackets, token)
}

pub spec fn Context.line_faults(self, position: Position) -> [Fault] {
  :starts_line(depth) = @placement(position) else return []
  ended = if depth < @depth() { @cut_off() } else { @missing_block() }
  if position.column == @levels[depth] { return ended }
  ended
    + [Fault { problem: if depth == 0 { :left_of_top_level } else { :between_levels }, position }]
}

// The faults that come to light when the input ends.
pub spec fn Context.final_faults(self) -> [Fault] { rules.unclosed(@brackets) + @cut_off() }

// What the previous token is left waiting for, when the next one is a line of the same block.
pub spec fn Context.missing_block(self) -> [Fault] {
  position = @previous else return []
  if @introduced is :block { [Fault { problem: :missing_block, position }] } else { [] }
}

// What it's left waiting for when a block or the input ends after it.
pub spec fn Context.cut_off(self) -> [Fault] {
  position = @previous else return []
  if @introduced is not :continuation { return @missing_block() }
  [Fault { problem: :missing_continuation, position }]
}
