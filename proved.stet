// What the package promises. The promises come first, and then the definitions that they use. Why
// they hold is in proofs/. This file is only here to be proved, and users can't import it.

part proofs/aligned_lines, proofs/balanced_brackets, proofs/contexts, proofs/crossing
part proofs/same_as_v1, proofs/same_as_v2

import ./offside { Bracket, BracketKind, Filter, Item, Output, Position, Role }
import ./rules { Context, Insertion, OpenBracket, OpenLevel, Token }
import ./rules_v1
import ./rules_v2

pub data AnyToken { id: Int, position: Position, role: Role }

// A generic function's claims are proved for the closures that it's given. Each of these tokens
// carries its own answers, so they cover whatever a caller's functions could say.
pub fn insert_any_blocks(take tokens: List<AnyToken>) -> Output<AnyToken> {
  claim identical(offside.original_tokens(result.items), old tokens)
  claim offside.is_nested(result.items, 0, 0)
  claim identical(result.items, rules.items(old tokens, described(old tokens)))
  claim result.faults == rules.faults(described(old tokens))
  claim never panics
  claim terminates

  offside.insert_blocks(tokens, token => token.position, token => token.role)
}

// The promises below are about the harm that a caller could come to, or compare the output with the
// older rules. So they'd catch a mistake that rules.stet and the code share.

pub type Call = push(AnyToken) | finish

// However a caller mixes its calls on one filter, no close comes before its open, `depth` counts
// the blocks that the output has open, and none is open after a finish.
pub fn make_calls(calls: [Call]) -> (Filter, Output<AnyToken>) {
  claim offside.is_nested(result.1.items, 0, result.0.depth())
  claim if calls.last() is some(:finish) { result.0.depth() == 0 }

  var filter = Filter.new(), output = Output<AnyToken> {}
  for at, call in calls {
    invariant if calls[..at].last() is some(:finish) { filter.depth() == 0 }

    match call {
      :push(token) => filter.push(token, token.position, token.role, edit output)
      :finish => filter.finish(edit output)
    }
  }

  (filter, output)
}

// Blocks and brackets never cross, however broken the input is.
pub fn insert_uncrossed_blocks(take tokens: List<AnyToken>) -> Output<AnyToken> {
  claim identical(offside.original_tokens(result.items), old tokens)
  claim never_crosses(result.items, 0) by { whole_output_never_crosses(old tokens) }

  insert_any_blocks(tokens)
}

// A caller who uses neither `works_in_brackets` nor `ends_block` gets the output of the first
// version's rules, whichever tokens are dividers.
pub fn insert_blocks_as_v1(take tokens: List<AnyToken>) -> Output<AnyToken> {
  claim if not any_works_in_brackets(described(old tokens))
      and not any_ends_block(described(old tokens)) {
    identical(result.items, rules_v1.items(old tokens, described(old tokens)))
      and result.faults == rules_v1.faults(described(old tokens))
  } by {
    whole_output_is_as_v1(old tokens, described(old tokens))
  }

  insert_any_blocks(tokens)
}

// A caller who doesn't use `ends_block` gets the output of the second version's rules.
pub fn insert_blocks_as_v2(take tokens: List<AnyToken>) -> Output<AnyToken> {
  claim if not any_ends_block(described(old tokens)) {
    identical(result.items, rules_v2.items(old tokens, described(old tokens)))
      and result.faults == rules_v2.faults(described(old tokens))
  } by {
    output_so_far_is_as_v2(old tokens, described(old tokens))
  }

  insert_any_blocks(tokens)
}

// Even among words that end a block, each token that ends none is laid out by those rules too.
pub proof fn other_tokens_are_as_v2(tokens: [Token], at: Int) {
  require 0 <= at < tokens.size, not is_ending_word(tokens, at)

  spec before = rules.context(tokens[..at])

  claim before.insertion(tokens[at]) == rules_v2.insertion(before, tokens[at])
  claim before.line_faults(tokens[at]) == rules_v2.line_faults(before, tokens[at])
  claim before.after(tokens[at]) == rules_v2.after(before, tokens[at])

  context_is_orderly(tokens[..at])
}

// A caller who's told of no fault can trust the output.
pub fn insert_trusted_blocks(take tokens: List<AnyToken>) -> Output<AnyToken> {
  spec allows_blocks = any_works_in_brackets(described(old tokens))

  // Each kind of bracket balances. Unless a token has `works_in_brackets`, nothing is inserted
  // between an opener and its closer.
  claim if result.faults.is_empty() {
    every kind: BracketKind {
      keeps_brackets(result.items, kind, allows_blocks) and surplus(result.items, kind) == 0
    }
  } by {
    every_kind_is_kept(old tokens)
  }

  // The input didn't stop where more had to follow.
  claim if result.faults.is_empty() and (old tokens).last() is some(last) {
    last.role.introduces is :nothing | :optional_block
  }

  insert_any_blocks(tokens)
}

// A line whose place had to be guessed never goes unreported.
pub proof fn misplaced_line_is_reported(tokens: [Token], at: Int) {
  require 0 < at < tokens.size, starts_line(tokens, at)
  require not is_inner_closer_or_divider(tokens, at), not is_ending_word(tokens, at)
  require not is_left_of_bracket(tokens, at)

  spec before = rules.context(tokens[..at])
  spec position = tokens[at].position
  spec own = OpenLevel { column: position.column, nesting: nesting_before(tokens, at) }

  require before.levels.any(level => level.nesting == own.nesting and level.column > own.column)
  require not before.levels.has(own)

  claim any fault in before.faults(tokens[at]) {
    fault.position == position and fault.problem is :between_levels | :left_of_top_level
  }
}

// In brackets, a closer, a divider or a line left of the bracket's blocks gets no separator, and
// leaves none of those blocks open.
pub proof fn bracket_blocks_end_together(tokens: [Token], at: Int) {
  require 0 < at < tokens.size
  require is_inner_closer_or_divider(tokens, at) or is_left_of_bracket(tokens, at)

  spec before = rules.context(tokens[..at])

  claim not before.insertion(tokens[at]).separates
  claim every level in before.after(tokens[at]).levels {
    level.nesting < nesting_before(tokens, at)
  }

  context_is_orderly(tokens[..at])
}

// A word that has a block to end gets no separator. It ends the innermost block, and otherwise just
// those in its bracket that are right of a line that it starts.
pub proof fn word_ends_just_its_blocks(tokens: [Token], at: Int) {
  require 0 < at < tokens.size, is_ending_word(tokens, at)

  spec before = rules.context(tokens[..at])

  claim not before.insertion(tokens[at]).separates
  claim every depth in 1..before.levels.size {
    block = before.levels[depth]
    is_innermost = depth == before.depth() and before.introduced is :nothing | :continuation
    is_right_of_line = starts_line(tokens, at)
      and block.nesting == nesting_before(tokens, at)
      and block.column > tokens[at].position.column

    (depth > depth_after(tokens, at)) == (is_innermost or is_right_of_line)
  }

  context_is_orderly(tokens[..at])
  columns_never_fall(tokens[..at])
}

// In mid-line, `ends_block` never closes more than one block, and one that was just introduced is
// that one. A closer or a divider in brackets may close more, but just those that it would anyway.
pub proof fn word_closes_one_block_at_most(tokens: [Token], at: Int) {
  require 0 < at < tokens.size, not starts_line(tokens, at)

  spec before = rules.context(tokens[..at])
  spec token = tokens[at]
  spec without_ends_block = Token { ..token, role: Role { ..token.role, ends_block: false } }
  spec inserted = before.insertion(token)
  spec ends_all = is_inner_closer_or_divider(tokens, at)

  claim if ends_all {
    inserted == before.insertion(without_ends_block)
  } else {
    inserted.closes <= 1
  }

  claim if not ends_all and before.introduced is :block | :optional_block {
    inserted.closes == Int(inserted.opens and token.role.ends_block)
  }
}

// A line that's aligned with a block's first line is in that block, whatever is nested between
// them, unless a word ends the block.
pub proof fn aligned_lines_share_a_block(tokens: [Token], first: Int, later: Int) {
  require 0 < first < later < tokens.size
  require starts_line(tokens, first) and depth_after(tokens, first) > depth_after(tokens, first - 1)
  require starts_line(tokens, later)
    and nesting_before(tokens, later) == nesting_before(tokens, first)
  require tokens[later].position.column == tokens[first].position.column
  require every at in first..later { tokens[at].position.column >= tokens[first].position.column }
  require every at in first..=later {
    not ends_or_divides(tokens, at, nesting_before(tokens, first))
  }

  require every at in first + 1..later {
    not word_ends_block(tokens, at, depth_after(tokens, first))
  }

  require not tokens[later].role.ends_block

  claim depth_after(tokens, later) == depth_after(tokens, first)
  claim every at in first..later { depth_after(tokens, at) >= depth_after(tokens, first) } by {
    block_stays_open(tokens, first, at)
  }

  block_stays_open(tokens, first, later - 1)
}

// The rest are the definitions that the promises use.

spec fn described(tokens: [AnyToken]) -> [Token] {
  tokens.map(token => Token { position: token.position, role: token.role })
}

// Whether each block is closed before a bracket around it ends, and is neither closed nor separated
// while a bracket inside it lasts. An unclosed bracket has no token to end it, so it ends among the
// closes before an outer closer or the end of the input. `lasting` is how many brackets last as far
// as the token after these items, which is 0 if there's none.
spec fn never_crosses(items: [Item<AnyToken>], lasting: Int) -> Bool {
  last = items.last() else return true
  before = items[..items.size - 1]
  innermost = open_blocks(before).last() else 0
  match last {
    :open => never_crosses(before, lasting)
    :close => innermost >= lasting and never_crosses(before, lasting)
    :separator => innermost == open_brackets(before).size and never_crosses(before, lasting)
    :token(_) => {
      still_open = open_brackets(items).size
      open_blocks(before).all(nesting => nesting <= still_open)
        and never_crosses(before, min(open_brackets(before).size, still_open + 1))
    }
  }
}

// For each block that these items leave open, how many brackets were open when it opened.
spec fn open_blocks(items: [Item<AnyToken>]) -> [Int] {
  last = items.last() else return []
  before = items[..items.size - 1]
  blocks = open_blocks(before)
  match last {
    :open => blocks + [open_brackets(before).size]
    :close => blocks[..max(blocks.size - 1, 0)]
    :separator | :token(_) => blocks
  }
}

spec fn open_brackets(items: [Item<AnyToken>]) -> [OpenBracket] {
  last = items.last() else return []
  brackets = open_brackets(items[..items.size - 1])
  :token(token) = last else return brackets
  rules.brackets_after(brackets, Token { position: token.position, role: token.role })
}

spec fn any_works_in_brackets(tokens: [Token]) -> Bool {
  tokens.any(token => token.role.works_in_brackets)
}

spec fn any_ends_block(tokens: [Token]) -> Bool { tokens.any(token => token.role.ends_block) }

// How many more openers than closers of this kind there are.
spec fn surplus(items: [Item<AnyToken>], kind: BracketKind) -> Int {
  items.count(item => item is :token(token) and token.role.bracket == Bracket.open(kind))
    - items.count(item => item is :token(token) and token.role.bracket == Bracket.close(kind))
}

// Whether closers never outnumber openers, and an item is only inserted where they're even, unless
// it allows blocks in brackets.
spec fn keeps_brackets(items: [Item<AnyToken>], kind: BracketKind, allows_blocks: Bool) -> Bool {
  last = items.last() else return true
  keeps_brackets(items[..items.size - 1], kind, allows_blocks)
    and if allows_blocks or last is :token(_) {
      surplus(items, kind) >= 0
    } else {
      surplus(items, kind) == 0
    }
}

spec fn nesting_before(tokens: [Token], at: Int) -> Int {
  require 0 <= at <= tokens.size

  rules.context(tokens[..at]).brackets.size
}

// Whether this token is a closer or a divider, with a bracket open.
spec fn is_inner_closer_or_divider(tokens: [Token], at: Int) -> Bool {
  require 0 <= at < tokens.size

  role = tokens[at].role
  nesting_before(tokens, at) > 0 and (role.is_divider or role.bracket is some(:close(_)))
}

// Whether this token's bracket has blocks open, and it starts a line that's left of them all.
spec fn is_left_of_bracket(tokens: [Token], at: Int) -> Bool {
  require 0 < at < tokens.size

  nesting = nesting_before(tokens, at)
  levels = rules.context(tokens[..at]).levels
  nesting > 0
    and starts_line(tokens, at)
    and levels.any(level => level.nesting == nesting)
    and levels.all(level => level.nesting != nesting or tokens[at].position.column < level.column)
}

// Whether this token has `ends_block`, and a block to end: one that was just introduced, or one
// that's open in its own bracket.
spec fn is_ending_word(tokens: [Token], at: Int) -> Bool {
  require 0 <= at < tokens.size

  before = rules.context(tokens[..at])
  has_open_block = any depth in 1..before.levels.size {
    before.levels[depth].nesting == nesting_before(tokens, at)
  }

  tokens[at].role.ends_block
    and not is_inner_closer_or_divider(tokens, at)
    and (has_open_block or before.introduced is :block | :optional_block)
}

// Whether this token ends the bracket that's nested this deep, or is one of its dividers. At 0,
// which is outside brackets, none does.
spec fn ends_or_divides(tokens: [Token], at: Int, nesting: Int) -> Bool {
  require 0 <= at < tokens.size

  nesting_before(tokens, at + 1) < nesting
    or (tokens[at].role.is_divider and nesting_before(tokens, at) == nesting > 0)
}

// Whether this token has `ends_block`, and comes while the innermost is at this depth.
spec fn word_ends_block(tokens: [Token], at: Int, depth: Int) -> Bool {
  require 0 <= at < tokens.size

  before = rules.context(tokens[..at])
  tokens[at].role.ends_block
    and before.depth() == depth
    and before.introduced is :nothing | :continuation
    and not rules.is_suspended(before.levels, before.brackets.size)
}

spec fn starts_line(tokens: [Token], at: Int) -> Bool {
  require 0 < at < tokens.size

  previous = tokens[at - 1].position
  tokens[at].position.line != (previous.last_line else previous.line)
}

spec fn depth_after(tokens: [Token], at: Int) -> Int {
  require 0 <= at < tokens.size

  rules.context(tokens[..at + 1]).depth()
}
