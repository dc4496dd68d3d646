// Why blocks and brackets never cross: the blocks and brackets that the output has open are always
// those of the rules' context, and each insertion only closes blocks that it may.
part of proved

proof fn whole_output_never_crosses(tokens: [AnyToken]) {
  claim never_crosses(rules.items(tokens, described(tokens)), 0)

  context = rules.context(described(tokens))
  context_is_orderly(described(tokens))
  output_so_far_never_crosses(tokens, 0)
  insertion_never_crosses(rules.items_so_far(tokens, described(tokens)), context.closing(0), 0)
}

proof fn output_so_far_never_crosses(tokens: [AnyToken], lasting: Int) {
  spec items = rules.items_so_far(tokens, described(tokens))

  claim never_crosses(items, lasting)
  claim open_brackets(items) == rules.context(described(tokens)).brackets
  claim open_blocks(items) == nestings(rules.context(described(tokens)))

  if tokens.last() is some(last) {
    before = tokens[..tokens.size - 1]
    token = Token { position: last.position, role: last.role }
    prove described(tokens) == described(before) + [token]
    context = rules.context(described(before))
    prove rules.context(described(tokens)) == context.after(token)
    earlier = rules.items_so_far(before, described(before))
    insertion = context.insertion(token)
    output_so_far_never_crosses(before, lasting_to(context, token))
    context_is_orderly(described(before))
    token_closes_what_it_may(context, token)
    insertion_never_crosses(earlier, insertion, lasting_to(context, token))
    prove items == earlier + insertion.items<AnyToken>() + [Item.token(last)]
    prove items[..items.size - 1] == earlier + insertion.items<AnyToken>()
  }
}

// How many brackets each open block is inside.
spec fn nestings(context: Context) -> [Int] {
  if context.levels.is_empty() { [] } else { context.levels[1..].map(level => level.nesting) }
}

spec fn lasting_to(context: Context, token: Token) -> Int {
  min(context.brackets.size, context.after(token).brackets.size + 1)
}

// The open blocks once an insertion's open is made, inside this many brackets.
spec fn opened(blocks: [Int], nesting: Int, insertion: Insertion) -> [Int] {
  if insertion.opens { blocks + [nesting] } else { blocks }
}

spec fn is_allowed(blocks: [Int], nesting: Int, insertion: Insertion, lasting: Int) -> Bool {
  all = opened(blocks, nesting, insertion)
  kept = all.size - insertion.closes
  0 <= kept <= all.size
    and (not insertion.separates or (all[..kept].last() else 0) == nesting)
    and every at in kept..all.size { all[at] >= lasting }
}

proof fn token_closes_what_it_may(context: Context, token: Token) {
  require is_orderly(context)

  spec insertion = context.insertion(token)
  spec all = opened(nestings(context), context.brackets.size, insertion)
  spec after = context.after(token)

  claim is_allowed(nestings(context), context.brackets.size, insertion, lasting_to(context, token))
  claim nestings(after) == all[..all.size - insertion.closes]
  claim nestings(after).all(nesting => nesting <= after.brackets.size)
}

proof fn insertion_never_crosses(items: [Item<AnyToken>], insertion: Insertion, lasting: Int) {
  require never_crosses(items, lasting)
  require is_allowed(open_blocks(items), open_brackets(items).size, insertion, lasting)

  spec longer = items + insertion.items<AnyToken>()
  spec all = opened(open_blocks(items), open_brackets(items).size, insertion)

  claim never_crosses(longer, lasting) and open_brackets(longer) == open_brackets(items)
  claim open_blocks(longer) == all[..all.size - insertion.closes]

  start = if insertion.opens { items + [Item<AnyToken>.open] } else { items }
  closes_never_cross(start, insertion.closes, lasting)
  closed = start + rules.repeated<AnyToken>(:close, insertion.closes)
  prove longer == if insertion.separates { closed + [Item<AnyToken>.separator] } else { closed }
}

proof fn closes_never_cross(items: [Item<AnyToken>], count: Int, lasting: Int) {
  spec blocks = open_blocks(items)

  require never_crosses(items, lasting), 0 <= count <= blocks.size
  require every at in blocks.size - count..blocks.size { blocks[at] >= lasting }

  spec longer = items + rules.repeated<AnyToken>(:close, count)

  claim never_crosses(longer, lasting) and open_brackets(longer) == open_brackets(items)
  claim open_blocks(longer) == blocks[..blocks.size - count]

  if count > 0 { closes_never_cross(items, count - 1, lasting) }
}
