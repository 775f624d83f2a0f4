// What it means for one stance to lead to another. Nothing here runs: it's what the claims about
// reach, connections and advice are measured against.
import ./clips { Move, Stance }
import ./trail { Trail }

// A walk is a trail with no limit on its length, so any two that meet can be joined.
spec data Walk { steps: List<Move> }

// Whether some of these moves, played one after another, go from one stance to the other.
pub spec fn leads_to(moves: [Move], from: Stance, to: Stance) -> Bool {
  opaque

  any walk: Walk { goes(moves, walk.steps, from, to) }
}

spec fn goes(moves: [Move], steps: [Move], from: Stance, to: Stance) -> Bool {
  last = steps.last() else return from == to
  moves.has(last) and last.end() == to and goes(moves, steps[..steps.size - 1], from, last.start())
}

pub proof fn leads_to_itself(moves: [Move], stance: Stance) {
  claim leads_to(moves, stance, stance)

  shows_the_way(moves, Walk { steps: [] }, stance, stance)
}

pub proof fn leads_on(moves: [Move], from: Stance, move: Move) {
  require moves.has(move) and leads_to(moves, from, move.start())
  claim leads_to(moves, from, move.end())

  prove every walk: Walk {
    if goes(moves, walk.steps, from, move.start()) { leads_to(moves, from, move.end()) }
  } by {
    shows_the_way(moves, Walk { steps: walk.steps + [move] }, from, move.end())
  }
}

proof fn shows_the_way(moves: [Move], walk: Walk, from: Stance, to: Stance) {
  require goes(moves, walk.steps, from, to)
  claim leads_to(moves, from, to)
}

pub proof fn trail_leads(moves: [Move], trail: Trail) {
  require trail.is_made_of(moves)
  claim leads_to(moves, trail.start, trail.end())
  decreases trail.moves.size

  leads_to_itself(moves, trail.start)
  if trail.moves.last() is some(last) {
    trail_leads(moves, trail.up_to(trail.moves.size - 1))
    leads_on(moves, trail.start, last)
  }
}

// If no single move leaves a group of stances, then nothing leads out of it.
pub proof fn stays_inside(moves: [Move], from: Stance, to: Stance, is_inside: fn(Stance) -> Bool) {
  require every move in moves {
    if is_inside(move.start()) { is_inside(move.end()) }
  }

  require is_inside(from) and leads_to(moves, from, to)
  claim is_inside(to)

  prove every walk: Walk {
    if goes(moves, walk.steps, from, to) { is_inside(to) }
  } by {
    steps_stay_inside(moves, walk.steps, from, to, is_inside)
  }
}

proof fn steps_stay_inside(
  moves: [Move],
  steps: [Move],
  from: Stance,
  to: Stance,
  is_inside: fn(Stance) -> Bool,
) {
  require every move in moves {
    if is_inside(move.start()) { is_inside(move.end()) }
  }

  require is_inside(from) and goes(moves, steps, from, to)
  claim is_inside(to)
  decreases steps.size

  if steps.last() is some(last) {
    steps_stay_inside(moves, steps[..steps.size - 1], from, last.start(), is_inside)
  }
}
