// Matches brackets, and recovers when they don't match.

import ./offside { BracketKind, Fault, Position, Problem }

type Opener { kind: BracketKind, position: Position }

pub type Brackets {
  openers: List<Opener> = [],  // Those that are still open, outermost first.
  // How many of the openers are of each kind. Searching them instead would take quadratic time on a
  // deep nest that's followed by closers of another kind.
  counts: [Size; 256] = [0; 256],
}
  claim every kind in 0..256 {
    @counts[kind] == @openers.count(opener => opener.kind == kind)
  }

pub fn Brackets.new() -> Brackets { Brackets {} }

pub fn Brackets.depth(self) -> Size { @openers.size }

pub fn Brackets.open(edit self, kind: BracketKind, position: Position) {
  @openers.push(Opener { kind, position })
  @counts[kind] += 1
}

// Closes the nearest opener of this kind, and any inside it. If there's none, the closer is taken
// for a typo and closes the innermost one, which would otherwise hide the rest of the layout.
pub fn Brackets.close(edit self, kind: BracketKind, position: Position, edit faults: List<Fault>) {
  if @counts[kind] == 0 {
    problem: Problem = if @pop() is some(opener) {
      :mismatched_bracket(opener.position)
    } else {
      :unopened_bracket
    }

    faults.push(Fault { problem, position })
    return
  }

  while @pop() is some(opener) and opener.kind != kind { faults.push(opener.unclosed()) }
}

// Reports the brackets that are open at the end of the input, innermost first.
pub fn Brackets.finish(self, edit faults: List<Fault>) {
  for opener in reverse @openers { faults.push(opener.unclosed()) }
}

fn Brackets.pop(edit self) -> Opener? {
  claim @openers.size == old @openers.size - Int(result is not none)

  opener = try @openers.pop()
  @counts[opener.kind] -= 1
  opener
}

fn Opener.unclosed(self) -> Fault { Fault { problem: :unclosed_bracket, position: @position } }
