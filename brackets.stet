// Matches brackets, and recovers when they don't match.

import ./offside { BracketKind, Fault, Position, Problem }
import ./rules { OpenBracket }

type Opener { kind: BracketKind, position: Position, is_outermost_of_kind: Bool }

pub type Brackets {
  openers: List<Opener> = [],  // Those that are still open, outermost first.
  // Whether there's an opener of each kind. Searching them instead would take quadratic time on a
  // deep nest that's followed by closers of another kind.
  is_open: [Bool; 256] = [false; 256],
}
  claim every kind in 0..256 { @is_open[kind] == has_kind(@openers, kind) }
  claim every at, opener in @openers {
    opener.is_outermost_of_kind == not has_kind(@openers[..at], opener.kind)
  }

spec fn has_kind(openers: [Opener], kind: Int) -> Bool {
  openers.count(opener => opener.kind == kind) > 0
}

// The open brackets, as the rules see them.
pub spec fn Brackets.listed(self) -> [OpenBracket] {
  @openers.map(opener => OpenBracket { kind: opener.kind, position: opener.position })
}

pub fn Brackets.new() -> Brackets { Brackets {} }

pub fn Brackets.depth(self) -> Size { @openers.size }

// How many brackets a closer of this kind would leave open. It only searches the openers that the
// closer would close.
pub fn Brackets.depth_after(self, closer: BracketKind) -> Size {
  claim result == rules.left_open(@listed(), closer).size

  if @is_open[closer] and @openers.find_last_where(opener => opener.kind == closer) is some(at) {
    return at
  }

  max(@depth() - 1, 0)
}

pub fn Brackets.open(edit self, kind: BracketKind, position: Position) {
  claim @listed() == (old self).listed() + [OpenBracket { kind, position }]

  @openers.push(Opener { kind, position, is_outermost_of_kind: not @is_open[kind] })
  @is_open[kind] = true
}

// Closes the nearest opener of this kind, and any inside it. If there's none, the closer is taken
// for a typo and closes the innermost one, which would otherwise hide the rest of the layout.
pub fn Brackets.close(edit self, kind: BracketKind, position: Position, edit faults: List<Fault>) {
  spec before = (old self).listed()

  claim @listed() == rules.left_open(before, kind)
  claim faults == old faults + rules.closer_faults(before, kind, position)

  if not @is_open[kind] {
    problem: Problem = if @pop() is some(opener) {
      :mismatched_bracket(opener.position)
    } else {
      :unopened_bracket
    }

    faults.push(Fault { problem, position })
    return
  }

  spec partner = rules.partner(before, kind) else -1
  while @pop() is some(opener) and opener.kind != kind {
    invariant 0 <= partner < @openers.size <= before.size
    invariant @listed() == before[..@openers.size]
    invariant faults == old faults + rules.unclosed(before[@openers.size..])

    faults.push(opener.unclosed())
  }
}

// Reports the brackets that are open at the end of the input, innermost first.
pub fn Brackets.finish(self, edit faults: List<Fault>) {
  claim faults == old faults + rules.unclosed(@listed())

  for opener in reverse @openers { faults.push(opener.unclosed()) }
}

fn Brackets.pop(edit self) -> Opener? {
  claim @openers.size == old @openers.size - Int(result is not none)
  claim result == (old @openers).last() and @openers == (old @openers)[..@openers.size]

  opener = try @openers.pop()
  if opener.is_outermost_of_kind { @is_open[opener.kind] = false }
  opener
}

fn Opener.unclosed(self) -> Fault { Fault { problem: :unclosed_bracket, position: @position } }
