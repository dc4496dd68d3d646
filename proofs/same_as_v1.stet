// Why a stream with neither `works_in_brackets` nor `ends_block` is laid out as rules_v1.stet says:
// no block is ever in a bracket, so the two sets of rules keep the same context.
part of proved

proof fn whole_output_is_as_v1(tokens: [AnyToken], stream: [Token]) {
  require tokens.size == stream.size, not any_works_in_brackets(stream), not any_ends_block(stream)

  claim identical(rules.items(tokens, stream), rules_v1.items(tokens, stream))
  claim rules.faults(stream) == rules_v1.faults(stream)

  output_so_far_is_as_v1(tokens, stream)
}

proof fn output_so_far_is_as_v1(tokens: [AnyToken], stream: [Token]) {
  require tokens.size == stream.size, not any_works_in_brackets(stream), not any_ends_block(stream)

  claim without_nesting(rules.context(stream)) == rules_v1.context(stream)
  claim identical(rules.items_so_far(tokens, stream), rules_v1.items_so_far(tokens, stream))
  claim rules.faults_so_far(stream) == rules_v1.faults_so_far(stream)

  if not tokens.is_empty() {
    last = tokens.size - 1
    output_so_far_is_as_v1(tokens[..last], stream[..last])
    context_is_plain(stream[..last])
    token_is_as_v1(rules.context(stream[..last]), stream[last])
  }
}

spec fn without_nesting(context: Context) -> rules_v1.Context {
  rules_v1.Context {
    previous: context.previous,
    introduced: context.introduced,
    levels: context.levels.map(level => level.column),
    brackets: context.brackets,
  }
}

proof fn token_is_as_v1(context: Context, token: Token) {
  require is_plain(context), not token.role.works_in_brackets, not token.role.ends_block

  claim context.insertion(token) == without_nesting(context).insertion(token)
  claim context.faults(token) == without_nesting(context).faults(token)
  claim without_nesting(context.after(token)) == without_nesting(context).after(token)
}
