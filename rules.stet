// What the filter has to do, in terms of the caller's tokens. The claims in the other modules say
// that the code does just this. It's never compiled, and calls none of the code that it judges.

import ./offside { BracketKind, Fault, Introduction, Item, Position, Role }

// All that the filter is told about one of the caller's tokens.
pub data Token { position: Position, role: Role }

// The whole output's items. `described` has the position and role of each of the tokens.
pub spec fn items<T>(tokens: [T], described: [Token]) -> [Item<T>] {
  require tokens.size == described.size

  items_so_far(tokens, described) + context(described).closing(0).items<T>()
}

// The whole output's faults, in the order that they come to light.
pub spec fn faults(tokens: [Token]) -> [Fault] {
  faults_so_far(tokens) + context(tokens).final_faults()
}

pub spec fn items_so_far<T>(tokens: [T], described: [Token]) -> [Item<T>] {
  require tokens.size == described.size

  if tokens.is_empty() { return [] }
  last = tokens.size - 1
  inserted = context(described[..last]).insertion(described[last]).items<T>()
  items_so_far(tokens[..last], described[..last]) + inserted + [Item.token(tokens[last])]
}

pub spec fn faults_so_far(tokens: [Token]) -> [Fault] {
  last = tokens.last() else return []
  before = tokens[..tokens.size - 1]
  faults_so_far(before) + context(before).faults(last)
}

pub spec fn context(tokens: [Token]) -> Context {
  last = tokens.last() else return Context {}
  context(tokens[..tokens.size - 1]).after(last)
}

// What the tokens so far mean for the next one.
pub spec data Context {
  previous: Position? = none,
  introduced: Introduction = :nothing,  // What the previous token introduced, outside brackets.
  levels: List<Int> = [],               // The column of the top level, and then of each open block.
  brackets: List<OpenBracket> = [],
}

// What's inserted between two tokens, in this order.
pub spec data Insertion { opens: Bool = false, closes: Int = 0, separates: Bool = false }

pub spec fn Insertion.items<T>(self) -> [Item<T>] {
  repeated<T>(:open, Int(@opens))
    + repeated<T>(:close, @closes)
    + repeated<T>(:separator, Int(@separates))
}

pub spec fn repeated<T>(item: Item<T>, count: Int) -> [Item<T>] {
  claim every each in result { identical(each, item) }

  if count <= 0 { [] } else { repeated(item, count - 1) + [item] }
}

// How a token stands to those before it.
pub spec type Placement =
  | first
  | in_brackets
  // It's in mid-line or on a deeper line, and either starts a block that was just introduced, or
  // carries on the line.
  | starts_block
  | carries_on
  // It starts a line of the block at this depth, where 0 is the top level.
  | starts_line(Int)

pub spec fn Context.placement(self, position: Position) -> Placement {
  previous = @previous else return :first
  if not @brackets.is_empty() { return :in_brackets }

  // A line belongs to the outermost level that it isn't deeper than.
  is_new_line = position.line != (previous.last_line else previous.line)
  if is_new_line and @levels.find_where(level => position.column <= level) is some(depth) {
    return :starts_line(depth)
  }

  if @introduced is :block | :optional_block { :starts_block } else { :carries_on }
}

pub spec fn Context.insertion(self, token: Token) -> Insertion {
  match @placement(token.position) {
    :first | :in_brackets | :carries_on => Insertion {}
    :starts_block => Insertion { opens: true }
    :starts_line(depth) => {
      is_carried_over = @introduced is :continuation and depth == @depth()
      Insertion {
        ..@closing(depth),
        separates: not token.role.continues_line and not is_carried_over,
      }
    }
  }
}

// Closes the blocks that are deeper than this, after an empty one if a block is missing.
pub spec fn Context.closing(self, depth: Int) -> Insertion {
  is_missing = @introduced is :block
  Insertion { opens: is_missing, closes: Int(is_missing) + @depth() - depth }
}

// How many blocks are open.
pub spec fn Context.depth(self) -> Int { max(@levels.size - 1, 0) }

pub spec fn Context.after(self, token: Token) -> Context {
  brackets = brackets_after(@brackets, token)
  Context {
    previous: token.position,
    introduced: if brackets.is_empty() { token.role.introduces } else { :nothing },
    levels: @levels_after(token.position),
    brackets,
  }
}

pub spec fn Context.levels_after(self, position: Position) -> [Int] {
  column = position.column
  match @placement(position) {
    // A line to the left of the top level moves it.
    :first | :starts_line(0) => [column]
    :starts_line(depth) => @levels[..depth + 1]
    // A block has its first token's column, but is never shallower than the block around it.
    :starts_block => @levels + [max(column, @levels.last() else column)]
    :in_brackets | :carries_on => @levels
  }
}

// The faults that come to light at this token: those of the line that it ends, of its own column,
// and then of its bracket.
pub spec fn Context.faults(self, token: Token) -> [Fault] {
  @line_faults(token.position) + bracket_faults(@brackets, token)
}

pub spec fn Context.line_faults(self, position: Position) -> [Fault] {
  :starts_line(depth) = @placement(position) else return []
  ended = @unfinished(depth < @depth())
  if position.column == @levels[depth] { return ended }
  ended
    + [Fault { problem: if depth == 0 { :left_of_top_level } else { :between_levels }, position }]
}

// The faults that come to light when the input ends.
pub spec fn Context.final_faults(self) -> [Fault] { unclosed(@brackets) + @unfinished(true) }

// What the previous token is left waiting for, when nothing deeper follows it.
pub spec fn Context.unfinished(self, ends_block: Bool) -> [Fault] {
  position = @previous else return []
  match @introduced {
    :block => [Fault { problem: :missing_block, position }]
    :continuation if ends_block => [Fault { problem: :missing_continuation, position }]
    else => []
  }
}

pub spec fn bracket_faults(brackets: [OpenBracket], token: Token) -> [Fault] {
  some(:close(kind)) = token.role.bracket else return []
  closer_faults(brackets, kind, token.position)
}

pub spec fn brackets_after(brackets: [OpenBracket], token: Token) -> [OpenBracket] {
  match token.role.bracket {
    some(:open(kind)) => brackets + [OpenBracket { kind, position: token.position }]
    some(:close(kind)) => left_open(brackets, kind)
    none => brackets
  }
}

// An opener that hasn't been closed yet. A list of them has the outermost first.
pub data OpenBracket { kind: BracketKind, position: Position }

// A closer closes the nearest opener of its kind and any inside that, or else the innermost one.
pub spec fn left_open(brackets: [OpenBracket], closer: BracketKind) -> [OpenBracket] {
  brackets[..partner(brackets, closer) else max(brackets.size - 1, 0)]
}

// A closer is sound only if the innermost opener is of its kind.
pub spec fn closer_faults(
  brackets: [OpenBracket],
  closer: BracketKind,
  position: Position,
) -> [Fault] {
  innermost = brackets.last() else return [Fault { problem: :unopened_bracket, position }]
  match partner(brackets, closer) {
    some(at) => unclosed(brackets[at + 1..])
    none => [Fault { problem: :mismatched_bracket(innermost.position), position }]
  }
}

// A fault for each of these brackets, innermost first.
pub spec fn unclosed(brackets: [OpenBracket]) -> [Fault] {
  claim result.size == brackets.size

  first = brackets.first() else return []
  unclosed(brackets[1..]) + [Fault { problem: :unclosed_bracket, position: first.position }]
}

pub spec fn partner(brackets: [OpenBracket], closer: BracketKind) -> Int? {
  brackets.find_last_where(bracket => bracket.kind == closer)
}
