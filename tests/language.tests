// The one language that the examples are written in, and the notation for their answers.
//
// A token is a run of letters, or any other single ASCII sign. Lines and columns count from 1. In
// an answer, < is an open, > a close and ; a separator. Then each fault follows a !, with its
// position as line:column.
import offside { Filter, Item, Output, Position, Role }

pub data Word { text: Text, position: Position }

// A test that needs another role says so, by calling layout_where or layout_by.
pub fn role_of(text: Str) -> Role {
  match text {
    "do" | "let" | "then" => Role { introduces: :block, works_in_brackets: true }
    "with" => Role { introduces: :optional_block, works_in_brackets: true }
    ":" => Role { introduces: :block }
    "in" => Role { ends_block: true }
    "else" => Role { ends_block: true, introduces: :block, works_in_brackets: true }
    "+" => Role { introduces: :continuation }
    "." => Role { continues_line: true }
    "catch" => Role { continues_line: true, introduces: :block }
    "," => Role { is_divider: true }
    "(" => Role { bracket: :open('(') }
    ")" => Role { bracket: :close('(') }
    "[" => Role { bracket: :open('[') }
    "]" => Role { bracket: :close('[') }
    `{` => Role { bracket: :open('{'), introduces: :optional_block, works_in_brackets: true }
    `}` => Role { bracket: :close('{') }
    else => Role {}
  }
}

pub fn layout(source: Str) -> Text { describe(filtered(lex(source))) }

// Lays the source out with another role for one word.
pub fn layout_where(text: Str, role: Role, source: Str) -> Text {
  layout_by(source, word => if word.text == text { role } else { role_of(word.text) })
}

// Lays the source out with whatever roles the test chooses.
pub fn layout_by(source: Str, role: fn(Word) -> Role) -> Text {
  describe(filtered_by(lex(source), role))
}

// For a token in a place that no source could give it.
pub fn word_at(text: Str, line: Int, column: Int, last_line: Int? = none) -> Word {
  Word { text, position: Position { line, column, last_line } }
}

const letters = ascii_set_where(byte => byte.is_letter())

pub fn lex(source: Str) -> List<Word> {
  var words = List<Word>()
  for index, line in source.lines() {
    var start = line.skip(0, " ")
    while start < line.size {
      end = max(line.skip(start, letters), start + 1)
      words.push(word_at(line[start..end], index + 1, start + 1))
      start = line.skip(end, " ")
    }
  }

  words
}

// An example with no bracket has to give the same without `works_in_brackets`, so one that's
// written with `do` or `with` covers the plain introducers too.
pub fn filtered(words: [Word]) -> Output<Word> {
  output = filtered_by(words, word => role_of(word.text))
  if not words.any(word => role_of(word.text).bracket is some(:open(_))) {
    expect output
      == filtered_by(words, word => Role { ..role_of(word.text), works_in_brackets: false })
  }

  output
}

// Filters the words as a whole list, and expects the same a token at a time.
fn filtered_by(words: [Word], role: fn(Word) -> Role) -> Output<Word> {
  var filter = Filter.new(), output = Output<Word> {}
  for word in words {
    filter.push(word, word.position, role(word), edit output)
    expect output.items.last() == Item.token(word)
  }

  filter.finish(edit output)
  expect output == offside.insert_blocks(copy words, word => word.position, role)
  output
}

pub fn describe(output: Output<Word>) -> Text {
  var text = output.items.map(spelling).join(" ")
  for fault in output.faults {
    text.add(match fault.problem {
      :mismatched_bracket(opener) => " ! {place(opener)} closed by {place(fault.position)}"
      else => " ! {fault.problem} {place(fault.position)}"
    })
  }

  text
}

fn place(position: Position) -> Text { "{position.line}:{position.column}" }

fn spelling(item: Item<Word>) -> Text {
  match item {
    :token(word) => word.text
    :open => "<"
    :close => ">"
    :separator => ";"
  }
}
