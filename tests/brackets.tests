// Brackets that hold no block. The introducer here is `:`, which doesn't work in brackets.
import offside { BracketKind, Role }
import ./language { filtered, layout, layout_by, layout_where, lex, role_of }

test "columns are ignored inside brackets" {
  expect layout(":\n  a (\nb\n  [ c\n ]\n) d\n  e") == ": < a ( b [ c ] ) d ; e >"
}

test "nothing is introduced inside brackets" {
  expect layout("( :\n  a : )\n  b") == "( : a : ) b"
  expect layout("( a + )\nb") == "( a + ) ; b"
}

test "an opener that starts a line is laid out like any token" {
  expect layout(":\n  ( a )\n  ( b )\n( c )") == ": < ( a ) ; ( b ) > ; ( c )"
}

test "the outermost closer may introduce a block" {
  introducing = Role { ..role_of(")"), introduces: :block }
  expect layout_where(")", introducing, "a (\n  b\n)\n  c\nd") == "a ( b ) < c > ; d"
}

test "input that ends inside brackets still closes its blocks" {
  expect layout(":\n  ( [ a\nb") == ": < ( [ a b > ! unclosed_bracket 2:5 ! unclosed_bracket 2:3"
}

test "a closer with no opener is an ordinary token" {
  expect layout(":\n  a )\n)") == ": < a ) > ; ) ! unopened_bracket 2:5 ! unopened_bracket 3:1"
}

test "a closer of the wrong kind closes the innermost bracket" {
  expect layout("( a ]\nb") == "( a ] ; b ! 1:1 closed by 1:5"
  expect layout("( ( ]\n)\nb") == "( ( ] ) ; b ! 1:3 closed by 1:5"
  expect layout("[ ] ( ]\nb") == "[ ] ( ] ; b ! 1:5 closed by 1:7"
}

fn layout_with_kinds(opener: BracketKind, closer: BracketKind) -> Text {
  layout_by("(a)", word => match word.text {
    "(" => Role { bracket: :open(opener) }
    ")" => Role { bracket: :close(closer) }
    else => Role {}
  })
}

test "any byte is a kind of bracket" {
  expect layout_with_kinds(255, 255) == "( a )"
  expect layout_with_kinds(0, 255) == "( a ) ! 1:1 closed by 1:3"
}

test "a closer for an outer bracket closes those inside it" {
  expect layout("( [ [ )\nb") == "( [ [ ) ; b ! unclosed_bracket 1:5 ! unclosed_bracket 1:3"
  expect layout("( ( [ )\n)\nb") == "( ( [ ) ) ; b ! unclosed_bracket 1:5"
}

test "each kind of fault has its own message" {
  output = filtered(lex(" :\n   a +\n )\n :\n   ( ]\n  b\n["))
  expect output.faults.map(fault => "{fault}") == [
    "line 2, column 6: expected the line to go on after this",
    "line 3, column 2: this bracket was never opened",
    "line 5, column 6: this bracket doesn't match the one at line 5, column 4",
    "line 6, column 3: this line falls between two levels of indentation",
    "line 7, column 1: this line starts to the left of the top level",
    "line 7, column 1: this bracket is never closed",
  ]
}

test "faults come in the order that they were found, and not in the order of their lines" {
  expect layout("(\n[\n( ) )\n)\n(\n[")
    == "( [ ( ) ) ; ) ; ( [ ! unclosed_bracket 2:1 ! unopened_bracket 4:1"
      + " ! unclosed_bracket 6:1 ! unclosed_bracket 5:1"
}
