import ./language { Word, describe, filtered, layout, word_at }

test "no tokens give no items" { expect layout("") == "" }

test "a level line gets a separator" {
  expect layout("a b\nc\n\n\nd") == "a b ; c ; d"
  expect layout("   a\n   b") == "a ; b"
}

test "a deeper line continues the one above" {
  expect layout("a\n    b\n  c\nd") == "a b c ; d"
  expect layout("a do\n  b\n    c\n  d") == "a do < b c ; d >"
}

test "a deeper line opens a block that was just introduced" {
  expect layout("a do\n  b\n  c\nd") == "a do < b ; c > ; d"
}

test "a block only has to be deeper than the block around it" {
  expect layout("a\n    b do\n  c\n  d") == "a b do < c ; d >"
}

test "a shallower line closes blocks" {
  expect layout("do\n  do\n    do\n      a\n  b\nc") == "do < do < do < a > > ; b > ; c"
}

test "the end of the input closes every block" {
  expect layout("do\n  do\n    a") == "do < do < a > >"
}

test "a block may start on the line that introduces it" {
  expect layout("do a\n   b\nc") == "do < a ; b > ; c"
  expect layout("do do a\n   b") == "do < do < a > ; b >"
}

test "a missing block is reported, and an empty one stands in for it" {
  expect layout("a do\nb") == "a do < > ; b ! missing_block 1:3"
  expect layout("do\n  do\na") == "do < do < > > ; a ! missing_block 2:3"
  expect layout("do\n  do") == "do < do < > > ! missing_block 2:3"
}

test "an optional block leaves no trace if it's absent" {
  expect layout("with\n  with\n  with\nwith") == "with < with ; with > ; with"
}

test "a line between two levels is reported, and joins the deeper one" {
  expect layout("do\n    a\n   b\n    c\nd") == "do < a ; b ; c > ; d ! between_levels 3:4"
  expect layout("do\n    do\n        a\n  b\n  c")
    == "do < do < a > ; b ; c > ! between_levels 4:3 ! between_levels 5:3"
}

test "what's under a line between two levels, in its column, is its sibling" {
  expect layout("with\n    with\n  with\n    a\nb")
    == "with < with ; with ; a > ; b ! between_levels 3:3"
}

test "a line to the left of the top level is reported, and moves it" {
  expect layout("  a\nb do\n  c\nd") == "a ; b do < c > ; d ! left_of_top_level 2:1"
  expect layout("  do\n    a\nb") == "do < a > ; b ! left_of_top_level 3:1"
}

test "what follows a token that spans lines doesn't start a line" {
  tokens = [word_at("text", 1, 4, last_line: 3), word_at("a", 3, 2), word_at("b", 4, 4)].list()
  expect describe(filtered(tokens)) == "text a ; b"
}

test "a block that starts mid-line, left of the block around it, ends at the next level line" {
  tokens: List<Word> = [
    word_at("text", 1, 8, last_line: 2),
    word_at("do", 2, 1),
    word_at("do", 2, 4),
    word_at("a", 2, 7),
    word_at("b", 3, 8),
  ]

  expect describe(filtered(tokens)) == "text do < do < a > > ; b"
}

test "after a bracket that spans lines, a block left of the one around it takes that column" {
  expect layout("do\n      f(a\n) do b\n      c") == "do < f ( a ) do < b > ; c >"
}

test "a token on its neighbor's line never starts a line, even if it's further left" {
  tokens = [word_at("do", 1, 1), word_at("a", 1, 4), word_at("b", 1, 1), word_at("c", 2, 1)]
  expect describe(filtered(tokens)) == "do < a b > ; c"
}

test "lines may go backward, as after an included file, and columns may be any Int" {
  low = Int.min_value()
  high = Int.max_value()
  tokens = [word_at("do", high, low), word_at("a", 1, high), word_at("b", low, low)].list()
  expect describe(filtered(tokens)) == "do < a > ; b"
}

test "a fault says where and what it is" {
  expect filtered([word_at("do", 3, 7)]).faults.map(fault => "{fault}")
    == ["line 3, column 7: expected an indented block after this"]
}
