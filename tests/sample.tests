// A tiny language for the tests, whose tokens are words between spaces.
import offside { Item, Output, Position, Role }

pub data Word { text: Text, position: Position }

pub fn words(source: Str) -> List<Word> {
  var found = List<Word>()
  for line, text in source.lines() {
    var column = 0
    for part in text.split(' ') {
      if not part.is_empty() {
        found.push(Word { text: part, position: Position { line, column } })
      }

      column += part.char_count() + 1
    }
  }

  found
}

pub fn role_of(word: Word) -> Role {
  match word.text {
    "do" => Role { introduces: :block }
    "note" => Role { introduces: :optional_block }
    "fn" => Role { introduces: :block, works_in_brackets: true }
    "in" => Role { ends_block: true }
    "," => Role { is_divider: true }
    "+" => Role { introduces: :continuation }
    "." => Role { continues_line: true }
    "else" => Role { continues_line: true, introduces: :block }
    "(" => Role { bracket: :open('(') }
    ")" => Role { bracket: :close('(') }
    "[" => Role { bracket: :open('[') }
    "]" => Role { bracket: :close('[') }
    "):" => Role { bracket: :close('('), introduces: :block }
    else => Role {}
  }
}

pub fn filtered(take tokens: List<Word>) -> Output<Word> {
  offside.insert_blocks(tokens, word => word.position, role_of)
}

// Writes an open as <, a close as > and a separator as ;. Then it lists any faults.
pub fn describe(output: Output<Word>) -> Text {
  var text = output.items.map(spelling).join(" ")
  for fault in output.faults {
    text.add(match fault.problem {
      :mismatched_bracket(opener) => " ! {place(opener)} closed by {place(fault.position)}"
      else => " ! {fault.problem} {place(fault.position)}"
    })
  }

  text
}

pub fn layout(source: Str) -> Text { describe(filtered(words(source))) }

fn place(position: Position) -> Text { "{position.line}:{position.column}" }

fn spelling(item: Item<Word>) -> Text {
  match item {
    :token(word) => word.text
    :open => "<"
    :close => ">"
    :separator => ";"
  }
}
