// The second version of the rules, with blocks in brackets but from before `ends_block`.
// proved.stet shows that it still gives the output when no token has `ends_block`. What's shared
// with rules.stet never reads that field.

import ./offside { Fault, Item }
import ./rules { Context, Insertion, OpenLevel, Token }

// The whole output's items. `described` has the position and role of each of the tokens.
pub spec fn items<T>(tokens: [T], described: [Token]) -> [Item<T>] {
  require tokens.size == described.size

  items_so_far(tokens, described) + context(described).closing(0).items<T>()
}

// The whole output's faults, in the order that they come to light.
pub spec fn faults(tokens: [Token]) -> [Fault] {
  faults_so_far(tokens) + context(tokens).final_faults()
}

pub spec fn items_so_far<T>(tokens: [T], described: [Token]) -> [Item<T>] {
  require tokens.size == described.size

  if tokens.is_empty() { return [] }
  last = tokens.size - 1
  inserted = insertion(context(described[..last]), described[last]).items<T>()
  items_so_far(tokens[..last], described[..last]) + inserted + [Item.token(tokens[last])]
}

pub spec fn faults_so_far(tokens: [Token]) -> [Fault] {
  last = tokens.last() else return []
  before = tokens[..tokens.size - 1]
  faults_so_far(before)
    + line_faults(context(before), last)
    + rules.bracket_faults(context(before).brackets, last)
}

pub spec fn context(tokens: [Token]) -> Context {
  last = tokens.last() else return Context {}
  after(context(tokens[..tokens.size - 1]), last)
}

// These mean what they do in rules.stet.
pub spec type Placement =
  | first
  | starts_block
  | carries_on
  | starts_line(Int)
  | ends_bracket_blocks(Int)

pub spec fn placement(before: Context, token: Token) -> Placement {
  previous = before.previous else return :first
  nesting = before.brackets.size
  if nesting > 0 {
    if token.role.bracket is some(:close(kind)) {
      return :ends_bracket_blocks(rules.left_open(before.brackets, kind).size)
    }

    if token.role.is_divider { return :ends_bracket_blocks(nesting - 1) }
  }

  // A line belongs to the outermost of its own bracket's levels that it isn't deeper than, unless
  // it's left of them all.
  column = token.position.column
  is_new_line = token.position.line != (previous.last_line else previous.line)
  found = before.levels.find_where(level => level.nesting == nesting and column <= level.column)
  if is_new_line and found is some(depth) {
    is_left_of_all = before.levels.all(level => level.nesting != nesting or column < level.column)
    return if nesting > 0 and is_left_of_all {
      :ends_bracket_blocks(nesting - 1)
    } else {
      :starts_line(depth)
    }
  }

  if before.introduced is :block | :optional_block { :starts_block } else { :carries_on }
}

pub spec fn insertion(before: Context, token: Token) -> Insertion {
  match placement(before, token) {
    :first | :carries_on => Insertion {}
    :starts_block => Insertion { opens: true }
    :ends_bracket_blocks(nesting) => before.closing(rules.within(before.levels, nesting).size - 1)
    :starts_line(depth) => {
      is_carried_over = before.introduced is :continuation and depth == before.depth()
      Insertion {
        ..before.closing(depth),
        separates: not token.role.continues_line and not is_carried_over,
      }
    }
  }
}

pub spec fn after(before: Context, token: Token) -> Context {
  levels = levels_after(before, token)
  brackets = rules.brackets_after(before.brackets, token)
  role = token.role
  counts = not rules.is_suspended(levels, brackets.size)
    or (role.works_in_brackets and role.introduces is :block | :optional_block)

  Context {
    previous: token.position,
    introduced: if counts { role.introduces } else { :nothing },
    levels,
    brackets,
  }
}

pub spec fn levels_after(before: Context, token: Token) -> [OpenLevel] {
  own = OpenLevel { column: token.position.column, nesting: before.brackets.size }
  match placement(before, token) {
    // A line to the left of the top level moves it.
    :first | :starts_line(0) => [own]
    :starts_line(depth) => before.levels[..depth + 1]
    :ends_bracket_blocks(nesting) => rules.within(before.levels, nesting)
    // A block has its first token's column, but is never shallower than the block around it, unless
    // a bracket comes between them.
    :starts_block => {
      around = before.levels.last() else own
      before.levels
        + [if around.nesting == own.nesting and around.column > own.column { around } else { own }]
    }
    :carries_on => before.levels
  }
}

pub spec fn line_faults(before: Context, token: Token) -> [Fault] {
  if placement(before, token) is :ends_bracket_blocks(_) { return before.cut_off() }
  :starts_line(depth) = placement(before, token) else return []
  position = token.position
  ended = if depth < before.depth() { before.cut_off() } else { before.missing_block() }
  if position.column == before.levels[depth].column { return ended }
  ended
    + [Fault { problem: if depth == 0 { :left_of_top_level } else { :between_levels }, position }]
}
