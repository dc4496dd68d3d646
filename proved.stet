// This file is only here for its proofs, and the package's users can't import it.
import ./offside { Output, Position, Role }
import ./rules { Token }

pub data AnyToken { id: Int, position: Position, role: Role }

// A generic function's claims are proved for the closures that it's given. Each of these tokens
// carries its own answers, so they cover whatever a caller's functions could say.
pub fn insert_any_blocks(take tokens: List<AnyToken>) -> Output<AnyToken> {
  claim identical(offside.original_tokens(result.items), old tokens)
  claim offside.is_nested(result.items, 0, 0)
  claim identical(result.items, rules.items(old tokens, described(old tokens)))
  claim result.faults == rules.faults(described(old tokens))
  claim never panics
  claim terminates

  offside.insert_blocks(tokens, token => token.position, token => token.role)
}

spec fn described(tokens: [AnyToken]) -> [Token] {
  tokens.map(token => Token { position: token.position, role: token.role })
}
