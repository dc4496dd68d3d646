// Why a stream without `ends_block` is laid out as rules_v2.stet says: the two sets of rules place
// each of its tokens alike, so they keep the same context.
part of proved

proof fn output_so_far_is_as_v2(tokens: [AnyToken], stream: [Token]) {
  require tokens.size == stream.size, not any_ends_block(stream)

  claim rules.context(stream) == rules_v2.context(stream)
  claim identical(rules.items_so_far(tokens, stream), rules_v2.items_so_far(tokens, stream))
  claim rules.faults_so_far(stream) == rules_v2.faults_so_far(stream)

  if not tokens.is_empty() {
    last = tokens.size - 1
    output_so_far_is_as_v2(tokens[..last], stream[..last])
    token_is_as_v2(rules.context(stream[..last]), stream[last])
  }
}

proof fn token_is_as_v2(context: Context, token: Token) {
  require not token.role.ends_block

  claim context.insertion(token) == rules_v2.insertion(context, token)
  claim context.line_faults(token) == rules_v2.line_faults(context, token)
  claim context.after(token) == rules_v2.after(context, token)
}
