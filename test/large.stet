// Runs millions of tokens through a build, in the shapes that would overflow a recursive filter's
// stack, or keep a quadratic one busy for hours.
import offside { Bracket, Position, Role }

const size = 2_000_000

data Counts { opens: Int = 0, closes: Int = 0, separators: Int = 0, faults: Int = 0 }

// Each token is a number, and has a line to itself.
fn run(name: Str, column_of: fn(Int) -> Int, role_of: fn(Int) -> Role, expected: Counts) {
  tokens = List.filled_by(size, line => line)
  start = Clock.monotonic()
  output =
    offside.insert_blocks(tokens, line => Position { line, column: column_of(line) }, role_of)
  Console.print("{name}: {size} tokens in {Clock.monotonic() - start}")

  counts = Counts {
    opens: output.items.count(item => item is :open),
    closes: output.items.count(item => item is :close),
    separators: output.items.count(item => item is :separator),
    faults: output.faults.size,
  }

  if counts != expected { panic("{name}: expected {expected}, but got {counts}") }
}

fn main() {
  half = size / 2
  note = Role { introduces: :optional_block }
  run("flat", _ => 0, _ => Role {}, Counts { separators: size - 1 })
  run("staircase", line => line, _ => note, Counts { opens: size - 1, closes: size - 1 })
  run(
    "stray lines at the foot of a staircase",
    line => if line < half { 2 * line } else { 2 * half - 3 },
    _ => note,
    Counts { opens: half - 1, closes: half - 1, separators: half, faults: half },
  )

  run(
    "closers of the wrong kind",
    _ => 0,
    line => Role { bracket: if line < half { Bracket.open('(') } else { Bracket.close('[') } },
    Counts { faults: half },
  )

  run("unclosed brackets", _ => 0, _ => Role { bracket: :open('(') }, Counts { faults: size })
}
