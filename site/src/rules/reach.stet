// Finds where the clips can lead from a stance.
import ./clips { Move, Stance }
import ./trail { Trail }
import ./walks { leads_to }

part proofs/reach

// The trail with the fewest frames to each stance that can be reached, including `start` itself.
pub fn quickest_trails(moves: [Move], start: Stance) -> Map<Stance, Trail> {
  // Each trail really leads there.
  claim are_trails_from(start, moves, result)

  // No stance is missed, and no trail to it is quicker.
  claim every other: Trail {
    if other.start == start and other.is_made_of(moves) {
      is_reached_within(result, other.end(), other.length())
    }
  }

  claim every end: Stance { result.has(end) == leads_to(moves, start, end) }

  var found = Map<Stance, Trail>()
  found[start] = Trail(start)
  loop {
    invariant are_trails_from(start, moves, found) and is_reached_within(found, start, 1)

    var has_improved = false
    for at, move in moves {
      invariant are_trails_from(start, moves, found) and is_reached_within(found, start, 1)
      invariant has_improved or offer_no_shortcut(moves[..at], found)

      if shortcut_by(move, found) is some(trail) {
        found[move.end()] = trail
        has_improved = true
      }
    }

    if not has_improved { break }
  }

  prove every other: Trail {
    if other.start == start and other.is_made_of(moves) {
      is_reached_within(found, other.end(), other.length())
    }
  } by {
    none_is_quicker(moves, found, other, other.moves.size)
    trail.counts_on(other, other.moves.size)
  }

  prove every end: Stance { found.has(end) == leads_to(moves, start, end) } by {
    if found.get(end) is some(trail) { walks.trail_leads(moves, trail) }
    if leads_to(moves, start, end) {
      walks.stays_inside(moves, start, end, stance => found.has(stance))
    }
  }

  found
}

// A trail that ends with this move, if it beats the best one that's known to the same stance.
fn shortcut_by(move: Move, found: Map<Stance, Trail>) -> Trail? {
  before = try found.get(move.start())
  frames = before.frames() + move.added_frames()
  if found.get(move.end()) is some(known) and known.frames() <= frames { return none }

  var trail = copy before
  trail.add(move)
  trail
}

pub spec fn are_trails_from(start: Stance, moves: [Move], found: Map<Stance, Trail>) -> Bool {
  every end, trail in found {
    trail.start == start and trail.end() == end and trail.is_made_of(moves)
  }
}

pub spec fn is_reached_within(found: Map<Stance, Trail>, end: Stance, frames: Int) -> Bool {
  found.get(end) is some(trail) and trail.length() <= frames
}
