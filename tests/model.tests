// Compares the package with a slow model on any stream at all. The model shares no code with it,
// and works in two passes: first the brackets, and then the columns, with a separate list of levels
// for the top level and for each open bracket.
import offside { Bracket, Fault, Filter, Introduction, Item, Output, Position, Role }

data Token { position: Position, role: Role }

// What the first pass finds at a token, or at the end of the input.
data Bracketing {
  still_open: Size,  // How many brackets are open just after it.
  faults: List<Fault>,
}

fn bracketed(tokens: [Token]) -> List<Bracketing> {
  var found = List<Bracketing>(), openers = List<Token>()
  for token in tokens {
    faults = match_bracket(token, edit openers)
    found.push(Bracketing { still_open: openers.size, faults })
  }

  found + [Bracketing { still_open: 0, faults: unclosed(openers) }]
}

fn match_bracket(token: Token, edit openers: List<Token>) -> List<Fault> {
  if token.role.bracket is some(:open(_)) { openers.push(token) }
  some(:close(kind)) = token.role.bracket else return []
  if openers.find_last_where(opener => opener.role.bracket == Bracket.open(kind)) is some(at) {
    faults = unclosed(openers[at + 1..])
    openers.truncate(at)
    faults
  } else if openers.pop() is some(opener) {
    [Fault { problem: :mismatched_bracket(opener.position), position: token.position }]
  } else {
    [Fault { problem: :unopened_bracket, position: token.position }]
  }
}

fn unclosed(openers: [Token]) -> List<Fault> {
  openers.reversed().map(opener => Fault { problem: :unclosed_bracket, position: opener.position })
}

// Nothing deeper follows this token.
fn leave(last: Token, is_leaving_block: Bool, edit output: Output<Token>) {
  if last.role.introduces is :block {
    output.items.append([:open, :close])
    output.faults.push(Fault { problem: :missing_block, position: last.position })
  }

  if last.role.introduces is :continuation and is_leaving_block {
    output.faults.push(Fault { problem: :missing_continuation, position: last.position })
  }
}

fn model(tokens: [Token]) -> Output<Token> {
  var output = Output<Token> {}
  first = tokens.first() else return output
  brackets = bracketed(tokens)
  var scopes: List<List<Int>> = [[first.position.column]]
  var last = first
  for at, token in tokens {
    if scopes.size > 1 and token.role.bracket is some(:close(_)) {
      ended = scopes.split_off(brackets[at].still_open + 1)
      end_blocks(last, ended.sum(levels => levels.size), edit output)
    } else if scopes.size > 1 and token.role.is_divider {
      end_blocks(last, scopes[scopes.size - 1].size, edit output)
      scopes[scopes.size - 1].clear()
    } else if at > 0 and token.role.ends_block and has_block(last, scopes) {
      end_by_word(last, token, scopes.size == 1, edit scopes[scopes.size - 1], edit output)
    } else if scopes.size > 1 {
      in_bracket(last, token, edit scopes[scopes.size - 1], edit output)
    } else if at > 0 {
      between(last, token, edit scopes[0], edit output)
    }

    output.items.push(:token(token))
    output.faults.extend(brackets[at].faults)
    if token.role.bracket is some(:open(_)) { scopes.push([]) }
    last = if scopes[scopes.size - 1].is_empty() { where_suspended(token) } else { token }
  }

  end_blocks(last, scopes.sum(levels => levels.size) - 1, edit output)
  output.faults.extend(brackets[tokens.size].faults)
  output
}

// What a token amounts to in a bracket that has no block open.
fn where_suspended(token: Token) -> Token {
  counts = token.role.works_in_brackets and token.role.introduces is not :continuation
  if counts { token } else { Token { ..token, role: Role {} } }
}

fn end_blocks(last: Token, count: Int, edit output: Output<Token>) {
  leave(last, true, edit output)
  for _ in 0..count { output.items.push(:close) }
}

fn is_on_one_line(last: Token, next: Token) -> Bool {
  next.position.line == (last.position.last_line else last.position.line)
}

// The first scope's first level is the top level, which isn't a block.
fn has_block(last: Token, scopes: [List<Int>]) -> Bool {
  last.role.introduces is :block | :optional_block
    or scopes[scopes.size - 1].size > Int(scopes.size == 1)
}

fn end_by_word(
  last: Token,
  word: Token,
  has_top_level: Bool,
  edit levels: List<Int>,
  edit output: Output<Token>,
) {
  column = word.position.column
  starts_line = not is_on_one_line(last, word)
  blocks = levels[Int(has_top_level)..]
  var ended = if starts_line { blocks.count(level => level > column) } else { 0 }
  if ended == 0 and last.role.introduces is :nothing | :continuation { ended = 1 }
  end_blocks(last, ended, edit output)
  levels.truncate(levels.size - ended)
  if starts_line and has_top_level and column < levels[0] {
    output.faults.push(Fault { problem: :left_of_top_level, position: word.position })
    levels[0] = column
  }
}

fn in_bracket(last: Token, next: Token, edit levels: List<Int>, edit output: Output<Token>) {
  if levels.is_empty() {
    if last.role.introduces is :block | :optional_block {
      output.items.push(:open)
      levels.push(next.position.column)
    }
  } else if not is_on_one_line(last, next) and next.position.column < levels[0] {
    end_blocks(last, levels.size, edit output)
    levels.clear()
  } else {
    between(last, next, edit levels, edit output)
  }
}

fn between(last: Token, next: Token, edit levels: List<Int>, edit output: Output<Token>) {
  column = next.position.column
  if is_on_one_line(last, next) or levels.all(level => level < column) {
    if last.role.introduces is :block | :optional_block {
      output.items.push(:open)
      levels.push((levels + [column]).max() else panic("it isn't empty"))
    }

    return
  }

  // The line belongs to the outermost level that it isn't deeper than.
  kept = levels.count(level => level < column) + 1
  is_leaving_block = kept < levels.size
  leave(last, is_leaving_block, edit output)
  for _ in kept..levels.size { output.items.push(:close) }
  if column < levels[0] {
    output.faults.push(Fault { problem: :left_of_top_level, position: next.position })
    levels[0] = column
  } else if not levels.has(column) {
    output.faults.push(Fault { problem: :between_levels, position: next.position })
  }

  levels.truncate(kept)
  is_carried_over = last.role.introduces is :continuation and not is_leaving_block
  if not next.role.continues_line and not is_carried_over { output.items.push(:separator) }
}

fn expect_agreement(tokens: [Token]) {
  actual = offside.insert_blocks(copy tokens, token => token.position, token => token.role)
  expected = model(tokens)
  expect actual.items == expected.items
  expect actual.faults == expected.faults
}

test "it agrees with the model on arbitrary tokens" (tokens: List<Token>) {
  expect_agreement(tokens)
}

// Few lines, columns and kinds, so that they often coincide. Brackets are rarer than other tokens,
// since an unclosed one hides all that follows.
type Few = Int where 0 <= it < 3
type Column = Int where 0 <= it < 6

type Step =
  | word(Place, Bool, Introduction)
  | block(Column)
  | line(Column)
  | bracket(Place, Bool, Few, Introduction)
  | any_role(Place, Flags, Bool, Introduction, Side?)
  | callback(Place, Few)
  | ending(Place, Introduction)

data Flags { works_in_brackets: Bool = false, is_divider: Bool = false, ends_block: Bool = false }
data Side { opens: Bool, kind: Few }

fn Side.bracket(self) -> Bracket {
  if @opens { :open(u8(@kind)) } else { :close(u8(@kind)) }
}

data Place { lines_down: Few, column: Column, spans_lines: Bool }

fn crowded(steps: [Step]) -> List<Token> {
  var tokens = List<Token>(), line = 0
  for step in steps {
    (place, role) = match step {
      :word(at, continues_line, introduces) => (at, Role { continues_line, introduces })
      :block(column) =>
        (Place { lines_down: 1, column, spans_lines: false }, Role { introduces: :block })
      :line(column) => (Place { lines_down: 1, column, spans_lines: false }, Role {})
      :bracket(at, opens, kind, introduces) =>
        (at, Role { bracket: Side { opens, kind }.bracket(), introduces })
      :any_role(at, flags, continues_line, introduces, side) => (
        at,
        Role {
          continues_line,
          introduces,
          bracket: side.map(each => each.bracket()),
          works_in_brackets: flags.works_in_brackets,
          is_divider: flags.is_divider,
          ends_block: flags.ends_block,
        },
      )
      :callback(at, kind) =>
        (at, Role { bracket: :open(u8(kind)), introduces: :block, works_in_brackets: true })
      :ending(at, introduces) => (at, Role { introduces, ends_block: true })
    }

    line += place.lines_down
    last_line: Int? = if place.spans_lines { line + 1 } else { none }
    tokens.push(Token { position: Position { line, column: place.column, last_line }, role })
    line = last_line else line
  }

  tokens
}

test "it agrees with the model on crowded tokens" (steps: List<Step>) {
  expect_agreement(crowded(steps))
}

test "each stream through one filter agrees with the model" (streams: List<List<Step>>) {
  var filter = Filter.new()
  for steps in streams {
    tokens = crowded(steps)
    var output = Output<Token> {}
    for token in tokens { filter.push(token, token.position, token.role, edit output) }
    filter.finish(edit output)
    expect output == model(tokens)
  }
}

// Calls visit with every list of this length that can be made from the choices.
fn each_stream(choices: [Step], length: Size, visit: fn([Step])) {
  for number in 0..choices.size.pow(length) {
    visit(List.filled_by(length, at => choices[number / choices.size.pow(at) % choices.size]))
  }
}

test "it agrees with the model on every five lines in four columns" {
  var choices = List<Step>()
  for column in 0..4 { choices.append([:block(column), :line(column)]) }
  each_stream(choices, 5, steps => expect_agreement(crowded(steps)))
}

test "it agrees with the model on every five brackets of three kinds" {
  place = Place { lines_down: 1, column: 0, spans_lines: false }
  var choices = List<Step>()
  for kind in 0..3 {
    for opens in [true, false] { choices.push(:bracket(place, opens, kind, :nothing)) }
  }

  each_stream(choices, 5, steps => expect_agreement(crowded(steps)))
}

test "it agrees with the model on every four tokens in a bracket's block" {
  place = Place { lines_down: 1, column: 1, spans_lines: false }
  var choices: List<Step> = [
    :callback(place, 1),
    :bracket(place, true, 1, :nothing),
    :bracket(place, false, 0, :nothing),
    :bracket(place, false, 1, :block),
    :word(place, false, :continuation),
    :any_role(place, Flags { works_in_brackets: true }, false, :optional_block, none),
    :any_role(place, Flags { is_divider: true }, false, :nothing, none),
  ]

  for column in 0..4 { choices.append([:block(column), :line(column)]) }
  start: List<Step> = [:callback(place, 0), :block(1)]
  each_stream(choices, 4, steps => expect_agreement(crowded(start + steps)))
}

test "it agrees with the model on every four tokens among words that end a block" {
  mid_line = Place { lines_down: 0, column: 0, spans_lines: false }
  var choices: List<Step> = [
    :word(mid_line, false, :optional_block),
    :word(mid_line, false, :continuation),
    :bracket(mid_line, true, 0, :nothing),
    :ending(mid_line, :nothing),
    :ending(mid_line, :block),
  ]

  for column in 0..4 {
    place = Place { lines_down: 1, column, spans_lines: false }
    choices.append([:block(column), :ending(place, :nothing)])
  }

  var start: List<Step> = [:block(1), :block(2)]
  if each(false, true) { start.push(:callback(mid_line, 0)) }
  each_stream(choices, 4, steps => expect_agreement(crowded(start + steps)))
}
