// Blocks inside brackets. `do` and `with` work there, and `:` doesn't.
import offside { Filter, Output, Role }
import ./language { Word, layout, layout_by, layout_where, lex, role_of }

const callback = "each(xs, do\n  a\n  if b:\n    c\n  .or:\n    d\n  )\ne"

test "a callback's body is laid out" {
  expect layout(callback) == "each ( xs , do < a ; if b : < c > . or : < d > > ) ; e"
}

test "the README's callback, and its limit on dividers" {
  expect layout("each(xs, do\n  a\n  b\n, limit)\nc") == "each ( xs , do < a ; b > , limit ) ; c"
  expect layout("f(do return a, b)") == "f ( do < return a > , b )"
}

test "without works_in_brackets, a callback's lines run together" {
  expect layout_where("do", Role { introduces: :block }, callback)
    == "each ( xs , do a if b : c . or : d ) ; e"
}

test "works_in_brackets does nothing on a token that introduces no block" {
  source = "f(a +)\n(b +\nc)"
  expect layout_by(source, word => Role { ..role_of(word.text), works_in_brackets: true })
    == "f ( a + ) ; ( b + c )"
}

test "a block may be left of the one around its bracket, and a shallower line ends it" {
  expect layout("if p:\n    f(do\n  a\n  b\nc\nd)\n    e")
    == "if p : < f ( do < a ; b > c d ) ; e >"
}

test "once a line has ended a bracket's blocks, another needs works_in_brackets to start" {
  expect layout("f(do a: b\n c: d\n do\ne\ng)") == "f ( do < a : < b > > c : d do < e ; g > )"
}

test "a line can fall between two of a bracket's levels, and a closer can't" {
  expect layout("f(do\n  a:\n      b\n    c\n   )")
    == "f ( do < a : < b ; c > > ) ! between_levels 4:5"
}

test "both continuations work in a callback, and a line left of its block ends it anyway" {
  expect layout("f(do\n  a +\n  b\n  . c\n  d\n. e)") == "f ( do < a + b . c ; d > . e )"
}

test "a bracket in a block suspends the layout until it closes or has a block of its own" {
  expect layout("f(do\n  g(a:\nb) c\n  h(do\nd\ne)\n  i)")
    == "f ( do < g ( a : b ) c ; h ( do < d ; e > ) ; i > )"
}

test "an opener with works_in_brackets starts a block just inside itself" {
  expect layout("x \{\n  a\n  b\n} \{}\ndo c, d") == `x { < a ; b > } { } ; do < c , d >`
}

test "a closer's introduction counts or not by the bracket that it returns to" {
  introducing = Role { bracket: :close('['), introduces: :block }
  expect layout_where("]", introducing, "([] a do [] b)") == "( [ ] a do < [ ] < b > > )"
}

test "each ending reports the block or the continuation that it cuts off" {
  expect layout("f(do)") == "f ( do < > ) ! missing_block 1:3"
  expect layout("f(with)") == "f ( with )"
  expect layout("f(do a +)") == "f ( do < a + > ) ! missing_continuation 1:8"
  expect layout("f(do do\nb)") == "f ( do < do < > > b ) ! missing_block 1:6"
  expect layout("f(do with\nb)") == "f ( do < with > b )"
  expect layout("f(do a +\nb)") == "f ( do < a + > b ) ! missing_continuation 1:8"
  expect layout("f(with") == "f ( with ! unclosed_bracket 1:2"
  expect layout("f(do a +") == "f ( do < a + > ! missing_continuation 1:8 ! unclosed_bracket 1:2"
  expect layout("f(do]") == "f ( do < > ] ! missing_block 1:3 ! 1:2 closed by 1:5"
}

test "a broken bracket's blocks close before it ends" {
  expect layout("f(do a [do b)\ng(do c]\nh(do")
    == "f ( do < a [ do < b > > ) ; g ( do < c > ] ; h ( do < >"
      + " ! unclosed_bracket 1:8 ! 2:2 closed by 2:7 ! missing_block 3:3 ! unclosed_bracket 3:2"

  expect layout("f(do a [b +)") == "f ( do < a [ b + > ) ! unclosed_bracket 1:8"
}

test "the count of open blocks includes those in brackets" {
  var filter = Filter.new(), output = Output<Word> {}, depths = List<Int>()
  for word in lex("do f(do a: b) c") {
    filter.push(word, word.position, role_of(word.text), edit output)
    depths.push(filter.depth())
  }

  expect depths == [0, 1, 1, 1, 2, 2, 3, 1, 1]
}

test "a divider ends all the blocks of the innermost bracket, and no others" {
  expect layout("f(do a: b, k: v, do g(x,\ny) z)")
    == "f ( do < a : < b > > , k : v , do < g ( x , y ) z > )"
}

test "a divider reports the block or the continuation that it cuts off" {
  expect layout("f(do, with, do a +)")
    == "f ( do < > , with , do < a + > ) ! missing_block 1:3 ! missing_continuation 1:18"

  expect layout("f(do a +, b +, c)") == "f ( do < a + > , b + , c ) ! missing_continuation 1:8"
}

test "in brackets, a divider's or a closer's column doesn't matter" {
  start = "f(do\n  a:\n      b\n" + " ".repeat(each(0..9))
  expect layout(start + ", c)") == "f ( do < a : < b > > , c )"
  expect layout(start + ") c") == "f ( do < a : < b > > ) c"
}

test "outside brackets, a divider is laid out like any token" {
  expect layout("do\n  , a\n  , b\n ,") == "do < , a ; , b ; , > ! between_levels 4:2"
}

test "a divider acts before its own bracket does" {
  source = "(do a [do b] c)"
  expect layout_where("[", Role { ..role_of("["), is_divider: true }, source)
    == "( do < a > [ do < b > ] c )"

  expect layout_where("]", Role { ..role_of("]"), is_divider: true }, source)
    == "( do < a [ do < b > ] c > )"
}
