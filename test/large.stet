// Runs millions of tokens through a build, in the shapes that would overflow a recursive filter's
// stack, or keep a quadratic one busy for hours. It fails if a token costs more in a longer stream.
//
// Each shape is one call of expect_linear. It gives the shape's name, the token on each line of a
// stream of some size, and what the output has to hold.
import offside { Filter, Output, Position, Role }
import unix { Process }

// Each is ten times the one before, so a quadratic filter is stopped long before the last.
const sizes = [2_000, 20_000, 200_000, 2_000_000]

// How many times as much a token may cost as it does in the shortest stream. Caches and fresh
// memory make that up to 2 for a linear filter. Quadratic time would make it 1,000 by the end.
const max_slowdown = 10

// The fastest run counts, since a busy machine only ever adds time.
const runs = 3

// Each token has a line to itself.
data Token { role: Role = Role {}, column: Int = 0 }

data Counts { blocks: Int = 0, separators: Int = 0, faults: Int = 0 }

const introducer = Role { introduces: :optional_block }
const opener = Role { bracket: :open('(') }
const closer = Role { bracket: :close('(') }
const square_opener = Role { bracket: :open('[') }
const square_closer = Role { bracket: :close('[') }
const lambda = Role { ..introducer, works_in_brackets: true }
const callback = Role { ..lambda, bracket: :open('(') }
const divider = Role { ..lambda, is_divider: true }
const ending = Role { ends_block: true }

fn main() {
  check_blocks()
  check_brackets()
  check_callbacks()
  check_endings()
}

fn check_blocks() {
  // Catches a filter that copies or rereads its output for each token.
  expect_linear("flat", (_, _) => Token {}, size => Counts { separators: size - 1 })

  // Catches a filter that copies or walks its stack to open a block, or recurses into each.
  expect_linear(
    "a staircase",
    (line, _) => Token { role: introducer, column: line },
    size => Counts { blocks: size - 1 },
  )

  // Catches a filter that searches all of its blocks to find that a line is level with none.
  expect_linear(
    "stray lines at the foot of a staircase",
    (line, size) => Token {
      role: introducer,
      column: if line < size / 2 { 2 * line } else { size - 3 },
    },
    size => Counts { blocks: size / 2 - 1, separators: size / 2, faults: size / 2 },
  )

  // Catches a filter that looks for a line's block from the outermost.
  expect_linear(
    "short blocks at the foot of a staircase",
    (line, size) => Token {
      role: introducer,
      column: if line < size / 2 { line } else { size / 2 + line % 2 },
    },
    size => Counts { blocks: size / 2 + size / 4, separators: size / 4 - 1 },
  )
}

fn check_brackets() {
  // Catches a filter that searches all of its openers to find that none is of a closer's kind.
  expect_linear(
    "closers of the wrong kind",
    (line, size) => Token { role: if line < size / 2 { opener } else { square_closer } },
    size => Counts { faults: size / 2 },
  )

  // Catches a filter that looks for a closer's opener from the outermost.
  expect_linear(
    "pairs in a deep nest",
    (line, size) => Token {
      role: if line < size / 2 {
        opener
      } else if line % 2 == 0 {
        square_opener
      } else {
        square_closer
      },
    },
    size => Counts { faults: size / 2 },
  )

  // Catches a filter that searches again for a closer's opener after each bracket on the way.
  expect_linear(
    "one closer for a deep nest",
    (line, size) => Token {
      role: if line == 0 {
        square_opener
      } else if line < size - 1 {
        opener
      } else {
        square_closer
      },
    },
    size => Counts { faults: size - 2 },
  )

  // Catches a filter that puts each bracket's fault at the front of a list, or recurses into each.
  expect_linear(
    "unclosed brackets",
    (_, _) => Token { role: opener },
    size => Counts { faults: size },
  )
}

fn check_callbacks() {
  // Catches a filter that looks through all of its blocks for those that a closer ends.
  expect_linear(
    "nested callbacks",
    (line, size) => Token { role: if line < size / 2 { callback } else { closer } },
    size => Counts { blocks: size / 2 - 1 },
  )

  // Catches a filter that looks through all of its blocks for those that a divider ends.
  expect_linear(
    "dividers in a deep nest of callbacks",
    (line, size) => Token {
      role: if line < size / 2 { callback } else if line % 2 == 0 { lambda } else { divider },
    },
    size => Counts { blocks: size / 2 - 1 + size / 4, faults: size / 2 },
  )

  // Catches a filter that measures a line against the blocks outside its bracket too.
  expect_linear(
    "shallow lines in a deep nest of callbacks",
    (line, size) => if line < size / 2 {
      Token { role: callback }
    } else {
      Token { role: lambda, column: -line }
    },
    size => Counts { blocks: size / 2 - 1 + size / 4, faults: size / 2 },
  )

  // Catches a filter that searches its blocks again for each bracket that a closer ends.
  expect_linear(
    "one closer for a deep nest of callbacks",
    (line, size) => Token {
      role: if line == 0 {
        square_opener
      } else if line < size - 1 {
        callback
      } else {
        square_closer
      },
    },
    size => Counts { blocks: size - 3, faults: size - 2 },
  )

  // Catches a filter that walks down to its bracket's outermost block at each line.
  expect_linear(
    "one divider for a staircase",
    (line, size) => Token {
      role: if line == 0 { opener } else if line < size - 1 { lambda } else { divider },
      column: line,
    },
    size => Counts { blocks: size - 3, faults: 1 },
  )
}

fn check_endings() {
  // Catches a filter that searches all of its blocks to find that none is right of the word.
  expect_linear(
    "an ending for each step of a staircase",
    (line, size) => Token { role: if line < size / 2 { lambda } else { ending }, column: line },
    size => Counts { blocks: size / 2 - 1 },
  )

  // Catches a filter that searches again after each block that the word ends.
  expect_linear(
    "one ending for a staircase",
    (line, size) => if line < size - 1 {
      Token { role: lambda, column: line }
    } else {
      Token { role: ending }
    },
    size => Counts { blocks: size - 2 },
  )

  // Catches a filter that measures the word against the blocks outside its bracket too.
  expect_linear(
    "endings in a deep nest of callbacks",
    (line, size) => if line < size / 2 {
      Token { role: callback, column: 1 }
    } else {
      Token { role: Role { ..lambda, ends_block: true } }
    },
    size => Counts { blocks: size / 2 - 1, faults: size / 2 },
  )
}

fn expect_linear(name: Str, token_at: pure fn(Int, Int) -> Token, expected: fn(Int) -> Counts) {
  for interface in Interface.all {
    title = "{interface}, {name}"
    var costs = List<F64>()
    for size in sizes {
      var cost = F64.infinity()
      for _ in 0..runs {
        (output, spent) = timed(interface, size, line => token_at(line, size))
        expect_counts(title, output, expected(size))
        cost = min(cost, F64(spent) / F64(size))
      }

      costs.push(cost)
      if cost > costs[0] * F64(max_slowdown) {
        panic("{title}: not linear, with {describe(costs)}")
      }
    }

    Console.print("{title}: {describe(costs)}")
  }
}

fn expect_counts(title: Str, output: Output<Int>, expected: Counts) {
  counts = Counts {
    blocks: output.items.count(item => item is :open),
    separators: output.items.count(item => item is :separator),
    faults: output.faults.size,
  }

  if counts != expected { panic("{title}: expected {expected}, but got {counts}") }
  closes = output.items.count(item => item is :close)
  if closes != expected.blocks {
    panic("{title}: {closes} closes for {expected.blocks} blocks")
  }
}

fn describe(costs: [F64]) -> Text {
  "{costs.map(cost => cost.to_fixed(0)).join(", ")} ns a token"
}

// Returns the output of one run, and its nanoseconds. That's the processor's time and not the
// clock's, so waiting for other programs doesn't count.
fn timed(interface: Interface, size: Size, token_at: pure fn(Int) -> Token) -> (Output<Int>, Int) {
  lines = List.filled_by(size, line => line)
  start = Process.read_clock(:thread)
  output = interface.run(
    lines,
    line => Position { line, column: token_at(line).column },
    line => token_at(line).role,
  )

  (output, Process.read_clock(:thread) - start)
}

type Interface = whole_list | token_at_a_time

fn Interface.run(
  self,
  take lines: List<Int>,
  position_of: pure fn(Int) -> Position,
  role_of: pure fn(Int) -> Role,
) -> Output<Int> {
  match self {
    :whole_list => offside.insert_blocks(lines, position_of, role_of)
    :token_at_a_time => {
      var filter = Filter.new(), output = Output<Int> {}
      for line in lines {
        filter.push(line, position_of(line), role_of(line), edit output)
      }

      filter.finish(edit output)
      output
    }
  }
}
