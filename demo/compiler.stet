// The front of a compiler: a small lexer, and then the filter. It prints what a parser would get.
import offside { Position, Role }

data Token { text: Str, line: Int, column: Int }

const program = """
  for order in orders:
    total = price(order) +
    tax(order, [
  state, city])
    if total > limit:
      hold(order)
    else:
      ship(order)
  report(orders)
  """

const callback = """
  each(orders, do
    check(order)
    if late:
      remind(order)
  , limit)
  report(orders)
  """

const word_bytes = ascii_set_where(byte => byte.is_letter() or byte.is_digit())

// A token is a word, or any other single character. Each code point takes one column, whatever its
// size in bytes, so that a line can be level with a block that starts in mid-line. It expects
// spaces and not tabs, and would take a tab for a token.
fn lex(source: Str) -> List<Token> {
  var tokens = List<Token>()
  for index, line in source.lines() {
    var start = line.skip(0, " ")
    var column = start + 1
    while line.decode_char(start) is some((_, char_size)) {
      end = max(line.skip(start, word_bytes), start + char_size)
      tokens.push(Token { text: line[start..end], line: index + 1, column })

      // Counting from the start of the line for each token would take quadratic time.
      next = line.skip(end, " ")
      column += line[start..next].char_count()
      start = next
    }
  }

  tokens
}

fn position_of(token: Token) -> Position { Position { line: token.line, column: token.column } }

fn role_of(token: Token) -> Role {
  match token.text {
    ":" => Role { introduces: :block }
    "do" => Role { introduces: :block, works_in_brackets: true }
    "," => Role { is_divider: true }
    "+" => Role { introduces: :continuation }
    "else" => Role { continues_line: true }
    "(" => Role { bracket: :open('(') }
    ")" => Role { bracket: :close('(') }
    "[" => Role { bracket: :open('[') }
    "]" => Role { bracket: :close('[') }
    else => Role {}
  }
}

// Writes the source on one line, with braces and semicolons, and then a line for each fault.
fn with_braces(source: Str) -> Text {
  output = offside.insert_blocks(lex(source), position_of, role_of)
  var report = output.items
    .map(item => match item {
      :token(token) => token.text
      :open => "\{"
      :close => "}"
      :separator => ";"
    })
    .join(" ")

  for fault in output.faults { report.add("\nerror: {fault}") }
  report
}

fn main() {
  Console.print(with_braces(program))
  Console.print(with_braces(callback))
  Console.print(with_braces("if ready:\n  send(a, b"))
}
