// Why a stream with no token that's marked to end a block is laid out as it was before that mark:
// the two sets of rules place each of its tokens alike, so they keep the same context.
part of proved

proof fn output_is_as_before_endings(tokens: [AnyToken], stream: [Token]) {
  require tokens.size == stream.size, not has_ending_mark(stream)

  claim rules.context(stream) == rules_before_endings.context(stream)
  claim identical(
    rules.items_so_far(tokens, stream),
    rules_before_endings.items_so_far(tokens, stream),
  )
  claim rules.faults_so_far(stream) == rules_before_endings.faults_so_far(stream)

  if not tokens.is_empty() {
    last = tokens.size - 1
    output_is_as_before_endings(tokens[..last], stream[..last])
    token_is_as_before_endings(rules.context(stream[..last]), stream[last])
  }
}

proof fn token_is_as_before_endings(context: Context, token: Token) {
  require not token.role.ends_block

  claim context.insertion(token) == rules_before_endings.insertion(context, token)
  claim context.line_faults(token) == rules_before_endings.line_faults(context, token)
  claim context.after(token) == rules_before_endings.after(context, token)
}
