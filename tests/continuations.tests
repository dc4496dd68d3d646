import ./language { layout }

test "a leading token continues the line above" {
  expect layout("a\n. b\n. c\nd") == "a . b . c ; d"
  expect layout(". a\nb . c\nd") == ". a ; b . c ; d"
}

test "a leading token still closes blocks, and may introduce one" {
  expect layout("do\n  a\ncatch\n  b\nc") == "do < a > catch < b > ; c"
}

test "a leading token can be the first in a block" {
  expect layout("do\n  . a\n  . b") == "do < . a . b >"
}

test "a line that's level with the continuation line above can be the body of its block" {
  expect layout("xs\n  . each do\n  . size\nb") == "xs . each do < . size > ; b"
}

test "a leading token doesn't make up for a missing block" {
  expect layout("do\ncatch\n  a") == "do < > catch < a > ! missing_block 1:1"
}

test "a trailing token carries its line over to the next" {
  expect layout("a +\nb +\n  c\nd") == "a + b + c ; d"
  expect layout("a + b\nc") == "a + b ; c"
}

test "a line can't be carried out of its block, or past the end" {
  expect layout("do\n  a +\nb") == "do < a + > ; b ! missing_continuation 2:5"
  expect layout("do\n  a +") == "do < a + > ! missing_continuation 2:5"
}

test "a continuation between two levels is reported, and stays in its block" {
  expect layout("do\n    a +\n  b\n  . c")
    == "do < a + b . c > ! between_levels 3:3 ! between_levels 4:3"
}
