// Runs millions of tokens through a build, in the shapes that would overflow a recursive filter's
// stack, or keep a quadratic one busy for hours. It fails if a token costs more in a longer stream.
import offside { Bracket, Filter, Output, Position, Role }
import unix { Process }

// Each is ten times the one before, so a quadratic filter is stopped long before the last.
const sizes = [2_000, 20_000, 200_000, 2_000_000]

// How many times as much a token may cost as it does in the shortest stream. Caches and fresh
// memory make that up to 2 for a linear filter. Quadratic time would make it 1,000 by the end.
const max_slowdown = 10

// The fastest run counts, since a busy machine only ever adds time.
const runs = 3

type Shape =
  | flat
  | staircase
  | stray_lines_at_the_foot_of_a_staircase
  | short_blocks_at_the_foot_of_a_staircase
  | closers_of_the_wrong_kind
  | pairs_in_a_deep_nest
  | one_closer_for_a_deep_nest
  | unclosed_brackets
  | nested_callbacks
  | dividers_in_a_deep_nest_of_callbacks
  | shallow_lines_in_a_deep_nest_of_callbacks
  | one_closer_for_a_deep_nest_of_callbacks
  | one_divider_for_a_staircase
  | an_ending_for_each_step_of_a_staircase
  | one_ending_for_a_staircase
  | endings_in_a_deep_nest_of_callbacks

// Each token is a number, and has a line to itself.
fn Shape.position(self, line: Int, size: Int) -> Position {
  half = size / 2
  column = match self {
    :staircase | :one_divider_for_a_staircase | :an_ending_for_each_step_of_a_staircase => line
    :one_ending_for_a_staircase => if line < size - 1 { line } else { 0 }
    :endings_in_a_deep_nest_of_callbacks => if line < half { 1 } else { 0 }
    :shallow_lines_in_a_deep_nest_of_callbacks => if line < half { 0 } else { -line }
    :stray_lines_at_the_foot_of_a_staircase => if line < half { 2 * line } else { 2 * half - 3 }
    :short_blocks_at_the_foot_of_a_staircase => if line < half { line } else { half + line % 2 }
    else => 0
  }

  Position { line, column }
}

fn Shape.role(self, line: Int, size: Int) -> Role {
  opener = Role { bracket: :open('(') }
  marked = Role { introduces: :optional_block, works_in_brackets: true }
  callback = Role { ..marked, bracket: :open('(') }
  divider = Role { ..marked, is_divider: true }
  ending = Role { ends_block: true }
  is_first_half = line < size / 2
  match self {
    :flat => Role {}
    :staircase | :stray_lines_at_the_foot_of_a_staircase => Role { introduces: :optional_block }
    :short_blocks_at_the_foot_of_a_staircase => Role { introduces: :optional_block }
    :closers_of_the_wrong_kind => if is_first_half { opener } else { Role { bracket: :close('[') } }
    :pairs_in_a_deep_nest => if is_first_half { opener } else { square(line % 2 == 0) }
    :one_closer_for_a_deep_nest => if 0 < line < size - 1 { opener } else { square(line == 0) }
    :unclosed_brackets => opener
    :nested_callbacks => if is_first_half { callback } else { Role { bracket: :close('(') } }
    :dividers_in_a_deep_nest_of_callbacks => if is_first_half {
      callback
    } else if line % 2 == 0 {
      marked
    } else {
      divider
    }
    :shallow_lines_in_a_deep_nest_of_callbacks => if is_first_half { callback } else { marked }
    :one_closer_for_a_deep_nest_of_callbacks => if 0 < line < size - 1 {
      callback
    } else {
      square(line == 0)
    }
    :one_divider_for_a_staircase => if line == 0 {
      opener
    } else if line < size - 1 {
      marked
    } else {
      divider
    }
    :an_ending_for_each_step_of_a_staircase => if is_first_half { marked } else { ending }
    :one_ending_for_a_staircase => if line < size - 1 { marked } else { ending }
    :endings_in_a_deep_nest_of_callbacks => if is_first_half {
      callback
    } else {
      Role { ..marked, ends_block: true }
    }
  }
}

fn square(opens: Bool) -> Role {
  Role { bracket: if opens { Bracket.open('[') } else { Bracket.close('[') } }
}

data Counts { opens: Int = 0, closes: Int = 0, separators: Int = 0, faults: Int = 0 }

fn Shape.expected(self, size: Int) -> Counts {
  half = size / 2
  match self {
    :flat => Counts { separators: size - 1 }
    :staircase => Counts { opens: size - 1, closes: size - 1 }
    :stray_lines_at_the_foot_of_a_staircase => Counts {
      opens: half - 1,
      closes: half - 1,
      separators: half,
      faults: half,
    }
    :short_blocks_at_the_foot_of_a_staircase => Counts {
      opens: half + half / 2,
      closes: half + half / 2,
      separators: half / 2 - 1,
    }
    :closers_of_the_wrong_kind | :pairs_in_a_deep_nest => Counts { faults: half }
    :one_closer_for_a_deep_nest => Counts { faults: size - 2 }
    :unclosed_brackets => Counts { faults: size }
    :nested_callbacks => Counts { opens: half - 1, closes: half - 1 }
    :dividers_in_a_deep_nest_of_callbacks | :shallow_lines_in_a_deep_nest_of_callbacks => Counts {
      opens: half - 1 + half / 2,
      closes: half - 1 + half / 2,
      faults: half,
    }
    :one_closer_for_a_deep_nest_of_callbacks => Counts {
      opens: size - 3,
      closes: size - 3,
      faults: size - 2,
    }
    :one_divider_for_a_staircase => Counts { opens: size - 3, closes: size - 3, faults: 1 }
    :an_ending_for_each_step_of_a_staircase => Counts { opens: half - 1, closes: half - 1 }
    :one_ending_for_a_staircase => Counts { opens: size - 2, closes: size - 2 }
    :endings_in_a_deep_nest_of_callbacks => Counts {
      opens: half - 1,
      closes: half - 1,
      faults: half,
    }
  }
}

type Interface = whole_list | token_at_a_time

fn Interface.run(self, shape: Shape, take tokens: List<Int>) -> Output<Int> {
  size = tokens.size
  match self {
    :whole_list => offside.insert_blocks(
      tokens,
      line => shape.position(line, size),
      line => shape.role(line, size),
    )
    :token_at_a_time => {
      var filter = Filter.new(), output = Output<Int> {}
      for line in tokens {
        filter.push(line, shape.position(line, size), shape.role(line, size), edit output)
      }

      filter.finish(edit output)
      output
    }
  }
}

// Checks the output of one run, and returns its nanoseconds for each token. That's the processor's
// time and not the clock's, so waiting for other programs doesn't count.
fn cost_per_token(interface: Interface, shape: Shape, size: Size) -> F64 {
  tokens = List.filled_by(size, line => line)
  start = Process.read_clock(:thread)
  output = interface.run(shape, tokens)
  spent = Process.read_clock(:thread) - start

  counts = Counts {
    opens: output.items.count(item => item is :open),
    closes: output.items.count(item => item is :close),
    separators: output.items.count(item => item is :separator),
    faults: output.faults.size,
  }

  expected = shape.expected(size)
  if counts != expected { panic("{shape}: expected {expected}, but got {counts}") }
  F64(spent) / F64(size)
}

fn expect_linear(interface: Interface, shape: Shape) {
  var costs = List<F64>()
  for size in sizes {
    var cost = F64.infinity()
    for _ in 0..runs { cost = min(cost, cost_per_token(interface, shape, size)) }
    costs.push(cost)
    if cost > costs[0] * F64(max_slowdown) {
      panic("{interface}, {shape}: not linear, with {describe(costs)}")
    }
  }

  Console.print("{interface}, {shape}: {describe(costs)}")
}

fn describe(costs: [F64]) -> Text {
  "{costs.map(cost => cost.to_fixed(0)).join(", ")} ns a token"
}

fn main() {
  for interface in Interface.all {
    for shape in Shape.all { expect_linear(interface, shape) }
  }
}
