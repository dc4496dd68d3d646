test "the program gets its braces and semicolons" {
  expect with_braces(program)
    == [
      `for order in orders : { total = price ( order ) + tax ( order , [ state , city ] ) ;`,
      `if total > limit : { hold ( order ) } else : { ship ( order ) } } ; report ( orders )`,
    ].join(" ")
}

test "a callback's body gets them too" {
  expect with_braces(callback)
    == [
      `each ( orders , do { check ( order ) ; if late : { remind ( order ) } } , limit ) ;`,
      `report ( orders )`,
    ].join(" ")
}

test "a program that ends early is still balanced" {
  expect with_braces("if ready:\n  send(a, b").lines()
    == [`if ready : { send ( a , b }`, "error: line 2, column 7: this bracket is never closed"]
}

test "a character outside ASCII is one token" { expect with_braces("a × b\nc") == "a × b ; c" }
