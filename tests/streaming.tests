import offside { Filter, Output, Position, Role }
import ./language { Word, describe, lex, role_of }

test "each token comes out at once, and the output can be emptied between calls" {
  var filter = Filter.new(), output = Output<Word> {}
  var batches = List<Text>(), depths = List<Int>()
  for word in lex(":\n  a\n )\nb :") {
    filter.push(word, word.position, role_of(word.text), edit output)
    batches.push(describe(replace(edit output, Output {})))
    depths.push(filter.depth())
  }

  filter.finish(edit output)
  expect batches == [":", "< a", "; ) ! between_levels 3:2 ! unopened_bracket 3:2", "> ; b", ":"]
  expect depths == [0, 1, 1, 0, 0]
  expect describe(output) == "< > ! missing_block 4:3"
}

fn stream(source: Str, edit filter: Filter) -> Text {
  var output = Output<Word> {}
  for word in lex(source) {
    filter.push(word, word.position, role_of(word.text), edit output)
  }

  filter.finish(edit output)
  describe(output)
}

test "a stream leaves nothing behind for the next one through the same filter" {
  var filter = Filter.new()
  expect stream(":\n  a", edit filter) == ": < a >"
  expect stream(":\n  b", edit filter) == ": < b >"
  expect stream("  c (", edit filter) == "c ( ! unclosed_bracket 1:5"
  expect stream("d\ne :", edit filter) == "d ; e : < > ! missing_block 2:3"
  expect stream("  f\n  g", edit filter) == "f ; g"
}

test "a second finish adds nothing" {
  var filter = Filter.new()
  expect stream(":\n  a (", edit filter) == ": < a ( > ! unclosed_bracket 2:5"
  expect stream("", edit filter) == ""
  expect filter.depth() == 0
}

unique type Ticket { line: Int }

test "tokens are moved and not copied, and each is asked about once, in order" {
  var asked = List<Int>()
  tickets: List<Ticket> = [Ticket { line: 1 }, Ticket { line: 2 }]
  output = offside.insert_blocks(
    tickets,
    ticket => Position { line: ticket.line, column: 0 },
    ticket => {
      asked.push(ticket.line)
      Role {}
    },
  )

  expect output.items.size == 3 and asked == [1, 2]
}

test "a token may borrow its text from the source" {
  source = "a\nb".repeat(1)
  lines = source.lines()
  output = offside.insert_blocks(lines, line => Position { line: line[0], column: 0 }, _ => Role {})
  expect output.items == [:token("a"), :separator, :token("b")]
}
