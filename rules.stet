// What the filter has to do, in terms of the caller's tokens. The claims in the other modules say
// that the code does just this. It's never compiled, and calls none of the code that it judges.

import ./offside { BracketKind, Fault, Position }

// An opener that hasn't been closed yet. A list of them has the outermost first.
pub data OpenBracket { kind: BracketKind, position: Position }

// A closer closes the nearest opener of its kind and any inside that, or else the innermost one.
pub spec fn left_open(brackets: [OpenBracket], closer: BracketKind) -> [OpenBracket] {
  brackets[..partner(brackets, closer) else max(brackets.size - 1, 0)]
}

// A closer is sound only if the innermost opener is of its kind.
pub spec fn closer_faults(
  brackets: [OpenBracket],
  closer: BracketKind,
  position: Position,
) -> [Fault] {
  innermost = brackets.last() else return [Fault { problem: :unopened_bracket, position }]
  match partner(brackets, closer) {
    some(at) => unclosed(brackets[at + 1..])
    none => [Fault { problem: :mismatched_bracket(innermost.position), position }]
  }
}

// A fault for each of these brackets, innermost first.
pub spec fn unclosed(brackets: [OpenBracket]) -> [Fault] {
  claim result.size == brackets.size

  first = brackets.first() else return []
  unclosed(brackets[1..]) + [Fault { problem: :unclosed_bracket, position: first.position }]
}

pub spec fn partner(brackets: [OpenBracket], closer: BracketKind) -> Int? {
  brackets.find_last_where(bracket => bracket.kind == closer)
}
