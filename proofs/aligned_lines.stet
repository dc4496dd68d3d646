// Why aligned lines share a block: its level stays on the stack, right of those around it, until
// one of the exceptions comes.
part of proved

proof fn block_stays_open(tokens: [Token], first: Int, last: Int) {
  require 0 < first <= last < tokens.size
  require starts_line(tokens, first) and depth_after(tokens, first) > depth_after(tokens, first - 1)
  require every at in first..=last { tokens[at].position.column >= tokens[first].position.column }
  require every at in first..=last {
    not ends_or_divides(tokens, at, nesting_before(tokens, first))
  }

  require every at in first + 1..=last {
    not word_ends_block(tokens, at, depth_after(tokens, first))
  }

  spec levels = rules.context(tokens[..last + 1]).levels
  spec depth = depth_after(tokens, first)
  spec own = OpenLevel {
    column: tokens[first].position.column,
    nesting: nesting_before(tokens, first),
  }

  claim holds_level(levels, depth, own)

  context_is_orderly(tokens[..last])
  if first < last { block_stays_open(tokens, first, last - 1) }
}

// Whether this level is at this depth, and is deeper than all those around it in its bracket.
spec fn holds_level(levels: [OpenLevel], depth: Int, own: OpenLevel) -> Bool {
  0 < depth < levels.size and levels[depth] == own and every outer in 0..depth {
    levels[outer].nesting < own.nesting
      or (levels[outer].nesting == own.nesting and levels[outer].column < own.column)
  }
}
