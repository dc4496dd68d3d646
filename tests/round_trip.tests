// Writes out a program whose structure is known, with uneven indentation, and expects the filter to
// find that structure and no fault. Unlike the model, this doesn't restate the layout rule.
import ./language { layout }

type Shift = Int where 1 <= it <= 4
type Column = Int where 0 <= it <= 12

type Statement =
  | simple
  | wrapped(Shift)
  | chained
  | carried
  | call(List<Shift>)
  | callbacks(List<Callback>, Body, Column)
  | block(Shift, Body)
  | inline_block(Body)
  | branches(Shift, Body, Shift, Body)
  | ended_block(Column, Shift, Body)
  | ended_in_mid_line(Body)

data Body { first: Statement, rest: List<Statement> }

// An argument whose body is in any column. A divider follows it, or else a line further left.
data Callback { column: Column, body: Body, divider: Column? }

// The text of a program, which starts in mid-line, and the items that it should give.
data Written { source: Text, items: Text }

fn new_line(column: Int) -> Text { "\n" + " ".repeat(column) }

fn write_body(body: Body, column: Int) -> Written {
  var written = write(body.first, column)
  for statement in body.rest {
    next = write(statement, column)
    written.source.add(new_line(column) + next.source)
    written.items.add(" ; {next.items}")
  }

  written
}

fn write_block(word: Str, body: Body, column: Int) -> Written {
  inner = write_body(body, column)
  Written { source: "{word}{new_line(column)}{inner.source}", items: "{word} < {inner.items} >" }
}

// The last argument's body starts in mid-line, and the closer ends it.
fn write_call(callbacks: [Callback], last: Body, closer: Column) -> Written {
  var written = Written { source: "a (", items: "a (" }
  for callback in callbacks {
    argument = write_block("do", callback.body, callback.column + 1)
    (column, next) = if callback.divider is some(at) { (at, ",") } else { (callback.column, "b") }
    written.source.add(" {argument.source}{new_line(column)}{next}")
    written.items.add(" {argument.items} {next}")
  }

  inner = write_body(last, 3)
  Written {
    source: "{written.source}\ndo {inner.source}{new_line(closer)})",
    items: "{written.items} do < {inner.items} > )",
  }
}

fn write(statement: Statement, column: Int) -> Written {
  match statement {
    :simple => Written { source: "a b", items: "a b" }
    :wrapped(shift) => Written { source: "a{new_line(column + shift)}b", items: "a b" }
    :chained => Written { source: "a{new_line(column)}. b", items: "a . b" }
    :carried => Written { source: "a +{new_line(column)}b", items: "a + b" }
    :call(columns) => Written {
      source: "a ({columns.map(at => new_line(at) + "[ : ]").join("")}\n) b",
      items: "a ({" [ : ]".repeat(columns.size)} ) b",
    }
    :callbacks(callbacks, last, closer) => write_call(callbacks, last, closer)
    :block(shift, body) => write_block(":", body, column + shift)
    :inline_block(body) => {
      inner = write_body(body, column + 2)
      Written { source: ": {inner.source}", items: ": < {inner.items} >" }
    }
    :branches(yes_shift, yes_body, no_shift, no_body) => {
      yes = write_block(":", yes_body, column + yes_shift)
      no = write_block("catch", no_body, column + no_shift)
      Written { source: yes.source + new_line(column) + no.source, items: "{yes.items} {no.items}" }
    }
    :ended_block(indent, shift, body) => {
      block = write_block(":", body, column + indent + shift)
      Written {
        source: "{block.source}{new_line(column + indent)}in a",
        items: "{block.items} in a",
      }
    }
    :ended_in_mid_line(body) => {
      rest = write_body(body, column + 2)
      Written {
        source: ": : a in b{new_line(column + 2)}{rest.source}",
        items: ": < : < a > in b ; {rest.items} >",
      }
    }
  }
}

test "a sound program gives its own structure, and no faults" (program: Body, margin: Shift) {
  written = write_body(program, margin)
  expect layout(new_line(margin) + written.source) == written.items
}
