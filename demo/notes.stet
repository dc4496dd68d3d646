// Imports nested meeting notes. Each line is one token, and any line may have details below it.
import offside { Position, Role }

data Line { number: Int, indent: Int, text: Str }

const meeting = """
  Budget
    Travel is over
      Ask Ann for the receipts
    Hardware is fine
  Hiring
      Two offers are out
    One interview is left
  """

// It expects spaces and not tabs, and would count a tab as one space.
fn lines_of(notes: Str) -> List<Line> {
  var lines = List<Line>()
  for index, line in notes.lines() {
    if line.is_blank() { continue }
    text = line.trim_start()
    lines.push(Line { number: index + 1, indent: line.size - text.size, text })
  }

  lines
}

// Numbers the notes as 1, 1.1, 1.2 and so on, and then lists any faults.
fn numbered(notes: Str) -> List<Text> {
  output = offside.insert_blocks(
    lines_of(notes),
    line => Position { line: line.number, column: line.indent + 1 },
    _ => Role { introduces: :optional_block },
  )

  // The items are always balanced, so this never runs out of numbers to pop.
  var numbers: List<Int> = [1], report = List<Text>()
  for item in output.items {
    match item {
      :token(line) => report.push("{numbers.map(number => "{number}").join(".")} {line.text}")
      :open => numbers.push(1)
      :close => _ = numbers.pop()
      :separator => numbers[numbers.size - 1] += 1
    }
  }

  report + output.faults.map(fault => "warning: {fault}")
}

fn main() {
  for line in numbered(meeting) { Console.print(line) }
}
