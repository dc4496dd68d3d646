import offside { Filter, Output, Position, Role }
import ./sample { Word, describe, role_of, words }

test "each token comes out at once, and the output can be emptied between calls" {
  var filter = Filter.new(), output = Output<Word> {}
  var batches = List<Text>(), depths = List<Int>()
  for word in words("do\n  a\n )\nb do") {
    filter.push(word, word.position, role_of(word), edit output)
    batches.push(describe(replace(edit output, Output {})))
    depths.push(filter.depth())
  }

  filter.finish(edit output)
  expect batches == ["do", "< a", "; ) ! between_levels 2:1 ! unopened_bracket 2:1", "> ; b", "do"]
  expect depths == [0, 1, 1, 0, 0]
  expect describe(output) == "< > ! missing_block 3:2"
}

fn stream(source: Str, edit filter: Filter) -> Text {
  var output = Output<Word> {}
  for word in words(source) { filter.push(word, word.position, role_of(word), edit output) }
  filter.finish(edit output)
  describe(output)
}

test "a stream leaves nothing behind for the next one through the same filter" {
  var filter = Filter.new()
  expect stream("do\n  a", edit filter) == "do < a >"
  expect stream("do\n  b", edit filter) == "do < b >"
  expect stream("  c (", edit filter) == "c ( ! unclosed_bracket 0:4"
  expect stream("d\ne do", edit filter) == "d ; e do < > ! missing_block 1:2"
  expect stream("  f\n  g", edit filter) == "f ; g"
}

test "a second finish adds nothing" {
  var filter = Filter.new()
  expect stream("do\n  a (", edit filter) == "do < a ( > ! unclosed_bracket 1:4"
  expect stream("", edit filter) == ""
  expect filter.depth() == 0
}

unique type Ticket { line: Int }

test "tokens are moved and not copied, and each is asked about once, in order" {
  var asked = List<Int>()
  tickets: List<Ticket> = [Ticket { line: 1 }, Ticket { line: 2 }]
  output = offside.insert_blocks(
    tickets,
    ticket => Position { line: ticket.line, column: 0 },
    ticket => {
      asked.push(ticket.line)
      Role {}
    },
  )

  expect output.items.size == 3 and asked == [1, 2]
}

test "a token may borrow its text from the source" {
  source = "a\nb".repeat(1)
  lines = source.lines()
  output = offside.insert_blocks(lines, line => Position { line: line[0], column: 0 }, _ => Role {})
  expect output.items == [:token("a"), :separator, :token("b")]
}
