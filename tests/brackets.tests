import ./sample { filtered, layout, words }

test "columns are ignored inside brackets" {
  expect layout("do\n  a (\nb\n  [ c\n ]\n) d\n  e") == "do < a ( b [ c ] ) d ; e >"
}

test "nothing is introduced inside brackets" {
  expect layout("( do\n  a do )\n  b") == "( do a do ) b"
  expect layout("( a + )\nb") == "( a + ) ; b"
}

test "an opener that starts a line is laid out like any token" {
  expect layout("do\n  ( a )\n  ( b )\n( c )") == "do < ( a ) ; ( b ) > ; ( c )"
}

test "the outermost closer may introduce a block" {
  expect layout("a (\n  b\n):\n  c\nd") == "a ( b ): < c > ; d"
}

test "input that ends inside brackets still closes its blocks" {
  expect layout("do\n  ( [ a\nb") == "do < ( [ a b > ! unclosed_bracket 1:4 ! unclosed_bracket 1:2"
}

test "a closer with no opener is an ordinary token" {
  expect layout("do\n  a )\n)") == "do < a ) > ; ) ! unopened_bracket 1:4 ! unopened_bracket 2:0"
}

test "a closer of the wrong kind closes the innermost bracket" {
  expect layout("( a ]\nb") == "( a ] ; b ! 0:0 closed by 0:4"
  expect layout("( ( ]\n)\nb") == "( ( ] ) ; b ! 0:2 closed by 0:4"
  expect layout("[ ] ( ]\nb") == "[ ] ( ] ; b ! 0:4 closed by 0:6"
}

test "a closer for an outer bracket closes those inside it" {
  expect layout("( [ [ )\nb") == "( [ [ ) ; b ! unclosed_bracket 0:4 ! unclosed_bracket 0:2"
  expect layout("( ( [ )\n)\nb") == "( ( [ ) ) ; b ! unclosed_bracket 0:4"
}

test "each kind of fault has its own message" {
  output = filtered(words(" do\n   a +\n )\n do\n   ( ]\n  b\n["))
  expect output.faults.map(fault => "{fault}") == [
    "line 1, column 5: expected the line to go on after this",
    "line 2, column 1: this bracket was never opened",
    "line 4, column 5: this bracket doesn't match the one at line 4, column 3",
    "line 5, column 2: this line falls between two levels of indentation",
    "line 6, column 0: this line starts to the left of the top level",
    "line 6, column 0: this bracket is never closed",
  ]
}

test "faults come in the order that they were found, and not in the order of their lines" {
  expect layout("(\n[\n( ) )\n)\n(\n[")
    == "( [ ( ) ) ; ) ; ( [ ! unclosed_bracket 1:0 ! unopened_bracket 3:0"
      + " ! unclosed_bracket 5:0 ! unclosed_bracket 4:0"
}
