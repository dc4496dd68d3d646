// Why brackets balance when there's no fault: each kind's surplus in the output is how many of that
// kind the rules' context has open.
part of proved

proof fn every_kind_is_kept(tokens: [AnyToken]) {
  require rules.faults(described(tokens)).is_empty()

  spec items = rules.items(tokens, described(tokens))

  claim every kind: BracketKind {
    keeps_brackets(items, kind, any_works_in_brackets(described(tokens)))
      and surplus(items, kind) == 0
  } by {
    whole_output_keeps_brackets(tokens, kind)
  }
}

proof fn whole_output_keeps_brackets(tokens: [AnyToken], kind: BracketKind) {
  require rules.faults(described(tokens)).is_empty()

  spec items = rules.items(tokens, described(tokens))
  spec allows_blocks = any_works_in_brackets(described(tokens))

  claim keeps_brackets(items, kind, allows_blocks) and surplus(items, kind) == 0

  output_so_far_keeps_brackets(tokens, kind, allows_blocks)
  insertion_keeps_brackets(
    rules.items_so_far(tokens, described(tokens)),
    rules.context(described(tokens)).closing(0).items<AnyToken>(),
    kind,
    allows_blocks,
  )
}

proof fn output_so_far_keeps_brackets(tokens: [AnyToken], kind: BracketKind, allows_blocks: Bool) {
  require rules.faults_so_far(described(tokens)).is_empty()
  require allows_blocks or not any_works_in_brackets(described(tokens))

  spec items = rules.items_so_far(tokens, described(tokens))

  claim keeps_brackets(items, kind, allows_blocks)
  claim surplus(items, kind) == open_count(rules.context(described(tokens)).brackets, kind)

  if tokens.last() is some(last) {
    before = tokens[..tokens.size - 1]
    token = Token { position: last.position, role: last.role }
    prove described(tokens) == described(before) + [token]
    context = rules.context(described(before))
    earlier = rules.items_so_far(before, described(before))
    inserted = context.insertion(token).items<AnyToken>()
    output_so_far_keeps_brackets(before, kind, allows_blocks)
    prove items == earlier + inserted + [Item.token(last)]
    if allows_blocks or context.brackets.is_empty() {
      insertion_keeps_brackets(earlier, inserted, kind, allows_blocks)
    } else {
      context_is_plain(described(before))
      prove inserted == []
    }

    sound_token_counts(context.brackets, token, kind)
  }
}

spec fn open_count(brackets: [OpenBracket], kind: BracketKind) -> Int {
  brackets.count(bracket => bracket.kind == kind)
}

proof fn sound_token_counts(brackets: [OpenBracket], token: Token, kind: BracketKind) {
  require rules.bracket_faults(brackets, token).is_empty()

  claim open_count(rules.brackets_after(brackets, token), kind)
    == open_count(brackets, kind)
      + Int(token.role.bracket == Bracket.open(kind))
      - Int(token.role.bracket == Bracket.close(kind))
}

proof fn insertion_keeps_brackets(
  items: [Item<AnyToken>],
  inserted: [Item<AnyToken>],
  kind: BracketKind,
  allows_blocks: Bool,
) {
  require keeps_brackets(items, kind, allows_blocks)
  require if allows_blocks { surplus(items, kind) >= 0 } else { surplus(items, kind) == 0 }

  require every item in inserted { item is not :token(_) }

  claim keeps_brackets(items + inserted, kind, allows_blocks)
    and surplus(items + inserted, kind) == surplus(items, kind)

  if not inserted.is_empty() {
    insertion_keeps_brackets(items, inserted[..inserted.size - 1], kind, allows_blocks)
  }
}
