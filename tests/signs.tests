// A lexer for tests in ASCII. Its tokens are words or single signs, and its positions count from 1.
import offside { Filter, Output, Position, Role }
import ./sample { Word, describe }

const letters = ascii_set_where(byte => byte.is_letter())

pub fn lex(source: Str) -> List<Word> {
  var found = List<Word>()
  for index, line in source.lines() {
    var start = line.skip(0, " ")
    while start < line.size {
      end = max(line.skip(start, letters), start + 1)
      position = Position { line: index + 1, column: start + 1 }
      found.push(Word { text: line[start..end], position })
      start = line.skip(end, " ")
    }
  }

  found
}

// Lays the source out as a whole list, and expects the same a token at a time.
pub fn layout_by(source: Str, role: fn(Word) -> Role) -> Text {
  whole = offside.insert_blocks(lex(source), word => word.position, role)
  var filter = Filter.new(), output = Output<Word> {}
  for word in lex(source) {
    filter.push(word, word.position, role(word), edit output)
    expect output.items.last() == offside.Item.token(word)
  }

  filter.finish(edit output)
  expect output == whole
  describe(whole)
}
