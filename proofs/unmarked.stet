// Why a stream with no marked token is laid out as it was before the marks: no block is ever in a
// bracket, so the two sets of rules keep the same context.
part of proved

proof fn whole_output_is_unchanged(tokens: [AnyToken], stream: [Token]) {
  require tokens.size == stream.size, not has_bracket_mark(stream), not has_ending_mark(stream)

  claim identical(rules.items(tokens, stream), unmarked_rules.items(tokens, stream))
  claim rules.faults(stream) == unmarked_rules.faults(stream)

  output_so_far_is_unchanged(tokens, stream)
}

proof fn output_so_far_is_unchanged(tokens: [AnyToken], stream: [Token]) {
  require tokens.size == stream.size, not has_bracket_mark(stream), not has_ending_mark(stream)

  claim without_nesting(rules.context(stream)) == unmarked_rules.context(stream)
  claim identical(rules.items_so_far(tokens, stream), unmarked_rules.items_so_far(tokens, stream))
  claim rules.faults_so_far(stream) == unmarked_rules.faults_so_far(stream)

  if not tokens.is_empty() {
    last = tokens.size - 1
    output_so_far_is_unchanged(tokens[..last], stream[..last])
    unmarked_brackets_are_plain(stream[..last])
    token_is_unchanged(rules.context(stream[..last]), stream[last])
  }
}

spec fn without_nesting(context: Context) -> unmarked_rules.Context {
  unmarked_rules.Context {
    previous: context.previous,
    introduced: context.introduced,
    levels: context.levels.map(level => level.column),
    brackets: context.brackets,
  }
}

proof fn token_is_unchanged(context: Context, token: Token) {
  require is_plain(context), not token.role.works_in_brackets, not token.role.ends_block

  claim context.insertion(token) == without_nesting(context).insertion(token)
  claim context.faults(token) == without_nesting(context).faults(token)
  claim without_nesting(context.after(token)) == without_nesting(context).after(token)
}
