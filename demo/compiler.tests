test "the program gets its braces and semicolons" {
  expect with_braces(program)
    == [
      `for order in orders : { total = price ( order ) + tax ( order , [ state , city ] ) ;`,
      `if total > limit : { hold ( order ) } else : { ship ( order ) } } ; report ( orders )`,
    ].join(" ")
}

test "a callback's body gets them too" {
  expect with_braces(callback)
    == [
      `each ( orders , do { check ( order ) ; if late : { remind ( order ) } } , limit ) ;`,
      `report ( orders )`,
    ].join(" ")
}

test "a program that ends early is still balanced" {
  expect with_braces("if ready:\n  send(a, b").lines()
    == [`if ready : { send ( a , b }`, "error: line 2, column 7: this bracket is never closed"]
}

test "a character outside ASCII is one token" { expect with_braces("a × b\nc") == "a × b ; c" }

test "a callback may start after a character of two bytes" {
  expect with_braces("f(é, do a\n        b)") == `f ( é , do { a ; b } )`
}

test "a block may start after a sign of two bytes" {
  expect with_braces("x × y: a\n       b\nc") == `x × y : { a ; b } ; c`
}

test "a fault's column counts characters" {
  expect with_braces("€ 😀 (a").lines()
    == ["€ 😀 ( a", "error: line 1, column 5: this bracket is never closed"]
}

// A lexer that counted each column from the start of the line would run out of time.
test "a long line outside ASCII takes linear time" {
  expect lex("é ".repeat(1_000_000)).last()?.column == 1_999_999
}

test "each token is at its column, counting characters" (source: Text) {
  lines = source.lines()
  for token in lex(source) {
    characters = lines[token.line - 1].char_list()
    expect characters[token.column - 1..]
      .map(character => "{character}")
      .join("")
      .starts_with(token.text)
  }
}

// Signs with no role, of one to four bytes. One is wide, and one combines with its neighbor.
table Sign | spelling: Str {
  star     | "*"
  times    | "×"
  euro     | "€"
  face     | "😀"
  accent   | "\u{301}"
}

type Indent = Int where 0 <= it <= 12
type Piece = sign(Sign) | word | space | colon | callback | comma | opener | closer | line(Indent)

fn write(pieces: [Piece]) -> Text {
  pieces
    .map(piece => match piece {
      :sign(sign) => "{sign.spelling}"
      :word => "a"
      :space => " "
      :colon => ":"
      :callback => " do "
      :comma => ","
      :opener => "("
      :closer => ")"
      :line(indent) => "\n" + " ".repeat(indent)
    })
    .join("")
}

fn with_stars(text: Str) -> Text {
  var plain: Text = text
  for sign in Sign.all { plain = plain.replace(sign.spelling, "*") }
  plain
}

test "the size of a sign moves no inserted token and no fault" (pieces: List<Piece>) {
  source = write(pieces)
  expect with_stars(with_braces(source)) == with_braces(with_stars(source))
}
