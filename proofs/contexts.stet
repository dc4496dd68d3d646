// What's true of the rules' context after any tokens. Several of the other proofs rely on it.
part of proved

// Whether the top level comes first, and each block is in a bracket that's still open, and is in
// all the brackets that the blocks around it are in.
spec fn is_orderly(context: Context) -> Bool {
  levels = context.levels
  if context.previous is none { return context == Context {} }
  levels.size > 0 and levels[0].nesting == 0 and every inner, level in levels {
    0 <= level.nesting <= context.brackets.size
      and every outer in 0..inner { levels[outer].nesting <= level.nesting }
  }
}

proof fn context_is_orderly(tokens: [Token]) {
  claim is_orderly(rules.context(tokens))
  claim (rules.context(tokens).previous is none) == tokens.is_empty()

  if tokens.last() is some(last) { context_is_orderly(tokens[..tokens.size - 1]) }
}

// No block is left of one that it's in, unless a bracket comes between them.
proof fn columns_never_fall(tokens: [Token]) {
  spec levels = rules.context(tokens).levels

  claim every inner, level in levels {
    every outer in 0..inner {
      levels[outer].nesting < level.nesting or levels[outer].column <= level.column
    }
  }

  if not tokens.is_empty() {
    context_is_orderly(tokens[..tokens.size - 1])
    columns_never_fall(tokens[..tokens.size - 1])
  }
}

// Whether no block is in a bracket, or about to be.
spec fn is_plain(context: Context) -> Bool {
  context.levels.is_empty() == (context.previous is none)
    and (context.brackets.is_empty() or context.introduced is :nothing)
    and (context.brackets.is_empty() or context.previous is not none)
    and every level in context.levels { level.nesting == 0 }
}

proof fn context_is_plain(tokens: [Token]) {
  require not any_works_in_brackets(tokens)

  claim is_plain(rules.context(tokens))

  if not tokens.is_empty() { context_is_plain(tokens[..tokens.size - 1]) }
}
