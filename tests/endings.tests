// Words that end a block, as `in` and `else` do.
import offside { Role }
import ./language {
  Word, describe, filtered, layout, layout_by, layout_where, lex, role_of, word_at,
}

// Lays the source out with `ends_block` added to this word's role.
fn layout_ending_at(text: Str, source: Str) -> Text {
  layout_where(text, Role { ..role_of(text), ends_block: true }, source)
}

test "in mid-line, each word ends one block" {
  expect layout("let a = let b = 1 in b in a\nc") == "let < a = let < b = 1 > in b > in a ; c"
}

test "in mid-line, the word's column doesn't matter" {
  expect layout("    let a = do (b\n) in c\n    d") == "let < a = do < ( b ) > in c > ; d"
}

fn layout_after_text(last_line: Int?) -> Text {
  start = [word_at("let", 1, 1), word_at("let", 1, 5), word_at("text", 1, 9, last_line)]
  describe(filtered(start.list() + [word_at("in", 3, 2), word_at("a", 3, 5)]))
}

test "after a token that spans lines, the word is in mid-line" {
  expect layout_after_text(last_line: 3) == "let < let < text > in a >"
  expect layout_after_text(last_line: none) == "let < let < text > > in a"
}

test "a word under its introducer isn't between levels" {
  expect layout("x = let a = 1\n        b = 2\n    in a\ny") == "x = let < a = 1 ; b = 2 > in a ; y"
}

test "the README's example" {
  expect layout("x = let a = 1\n        b = let c = 2 in c\n    in a\ny")
    == "x = let < a = 1 ; b = let < c = 2 > in c > in a ; y"
}

test "a word may end one block and introduce another" {
  expect layout("do\n  if p then a else b\n  if q then c\n  else d\n  e")
    == "do < if p then < a > else < b > ; if q then < c > else < d > ; e >"
}

test "a line ends the blocks that are right of it, or else the innermost" {
  expect layout("let a = do b\n           c\nin a\nlet d = 1\n    in d")
    == "let < a = do < b ; c > > in a ; let < d = 1 > in d"

  expect layout("do\n  let\n    a\n      in b\n  c") == "do < let < a > in b ; c >"
}

test "an ending that comes too soon reports what it cuts off" {
  expect layout("do\n  let in a\n  with in b\n  let c + in d")
    == "do < let < > in a ; with in b ; let < c + > in d >"
      + " ! missing_block 2:3 ! missing_continuation 4:9"

  expect layout("let a +\n    in b") == "let < a + > in b ! missing_continuation 1:7"
}

test "a block that was just introduced ends whatever the columns" {
  start = " ".repeat(each(2..8))
  expect layout("do\n  let\n{start}in a") == "do < let < > in a > ! missing_block 2:3"
  expect layout("do\n  with\n{start}in a") == "do < with in a >"
}

test "left of the top level, the word is reported and moves the top level" {
  expect layout("  let a = do\nin a\nb")
    == "let < a = do < > > in a ; b ! missing_block 1:11 ! left_of_top_level 2:1"

  expect layout("  let a with\nin a\nb") == "let < a with > in a ; b ! left_of_top_level 2:1"
}

test "with no block to end, ends_block does nothing" {
  expect layout("in a in\nin +\nin + in\n  in") == "in a in ; in + in + in in"
  expect layout("  a\nin") == "a ; in ! left_of_top_level 2:1"
  expect layout_ending_at("catch", "a\nelse b\nc\ncatch d") == "a ; else < b > ; c catch < d >"
}

test "ends_block works in a callback" {
  expect layout("f(do\n  let a = 1 in a\n  b\n, c)") == "f ( do < let < a = 1 > in a ; b > , c )"
  expect layout("f(let in a)") == "f ( let < > in a ) ! missing_block 1:3"
}

test "a word never ends a block outside its bracket" {
  expect layout("let a = (b in c)") == "let < a = ( b in c ) >"
  expect layout("f(do g(a + in b))") == "f ( do < g ( a + in b ) > )"
  expect layout("  do f(let do a\nin b in c)\n     d")
    == "do < f ( let < do < a > > in b in c ) ; d >"
}

test "after ending a bracket's last block, a word only starts one if it works in brackets" {
  expect layout("(if p then a else b)") == "( if p then < a > else < b > )"
  expect layout_ending_at("catch", "(do a catch b)") == "( do < a > catch b )"
  expect layout_ending_at("catch", "(do do a catch b)") == "( do < do < a > catch < b > > )"
}

test "in brackets, ends_block adds nothing to a closer or a divider" {
  expect layout_ending_at(each(",", ")"), "do f(do do a, b, do do c) (d) e")
    == "do < f ( do < do < a > > , b , do < do < c > > ) ( d ) e >"
}

test "ends_block works on an opener, and outside brackets on a closer or a divider" {
  expect layout_ending_at("(", "do do a (b)") == "do < do < a > ( b ) >"
  expect layout_ending_at(",", "do do a, b") == "do < do < a > , b >"
  expect layout_ending_at(")", "do do a) b") == "do < do < a > ) b > ! unopened_bracket 1:8"
}

// The rest are the README's limits, each without its remedy and then with it.

test "the innermost block ends, whichever word introduced it, unless brackets hide it" {
  expect layout("let a = do b in a") == "let < a = do < b > in a >"
  expect layout("let a = (do b) in a") == "let < a = ( do < b > ) > in a"
}

test "brackets keep an optional block that isn't there from using up ends_block" {
  expect layout("let a = f with in a") == "let < a = f with in a >"
  expect layout("let a = (f with) in a") == "let < a = ( f with ) > in a"
}

// Lays the source out as if its lexer had given these words another role.
fn layout_recasting(source: Str, words: [Word], role: Role) -> Text {
  layout_by(source, word => if words.has(word) { role } else { role_of(word.text) })
}

// Finds each use of a word that suits the words before it and after it on its line.
fn uses_of(text: Str, source: Str, suits: fn([Word], [Word]) -> Bool) -> List<Word> {
  var found = List<Word>()
  for _, line in lex(source).group_by(word => word.position.line) {
    for at, word in line {
      if word.text == text and suits(line[..at], line[at + 1..]) { found.push(word) }
    }
  }

  found
}

fn layout_with_else_if(source: Str) -> Text {
  chained = uses_of("else", source, (_, later) => later.first()?.text == "if")
  layout_recasting(source, chained, Role { ends_block: true })
}

test "a chain needs the else before an if to introduce nothing" {
  source = "if p then\n  a\nelse if q then\n  b\nelse\n  c"
  expect layout(source)
    == "if p then < a > else < if q then < > ; b > else < c >"
      + " ! missing_block 3:11 ! between_levels 4:3"

  expect layout_with_else_if(source) == "if p then < a > else if q then < b > else < c >"
}

test "an else still introduces its block if the if is on the next line" {
  expect layout_with_else_if("if p then a else\n  if q then b\n  c")
    == "if p then < a > else < if q then < b > ; c >"
}

fn layout_with_leading_in(source: Str) -> Text {
  leading = uses_of("in", source, (earlier, _) => earlier.is_empty())
  layout_recasting(source, leading, Role { continues_line: true })
}

test "a word that's a column short is only reported if it continues a line" {
  source = "do\n    let a = 1\n   in a\n    b\n    c"
  expect layout(source) == "do < let < a = 1 > > in a b c"
  expect layout_with_leading_in(source) == "do < let < a = 1 > in a ; b ; c > ! between_levels 3:4"
}

test "a word that continues a line has to be level with the block that it returns to" {
  expect layout_with_leading_in("do\n    let a = 1\n    in a\n    b\n    c")
    == "do < let < a = 1 > in a ; b ; c >"

  under_let = "x = let a = 1\n    in a\ny"
  expect layout(under_let) == "x = let < a = 1 > in a ; y"
  expect layout_with_leading_in(under_let) == "x = let < a = 1 in a > ; y ! between_levels 2:5"

  not_left_of_block = "let a = 1\n{" ".repeat(each(4..8))}in a"
  expect layout(not_left_of_block) == "let < a = 1 > in a"
  expect layout_with_leading_in(not_left_of_block) == "let < a = 1 in a >"
}

test "a word with another use needs ends_block on just the use that ends a block" {
  source = "do\n  for x in xs\n  let a = x in a\n  c"
  expect layout(source) == "do < for x > in xs let < a = x > in a c"

  in_loops = uses_of("in", source, (earlier, _) => earlier.first()?.text == "for")
  expect layout_recasting(source, in_loops, Role {})
    == "do < for x in xs ; let < a = x > in a ; c >"
}
