// The lemmas about where a trail's clips land.
part of beats

// No clip lands in a hold, or in the middle of another.
pub proof fn lands_on_a_key(route: Trail, position: Size, frame: Int, goal: Goal) {
  require lands(route, frame, goal) and position <= route.moves.size
  claim if frame == route.key_frame(position) { goal.accepts(route.stance_at(position)) }
  claim if frame > route.key_frame(position) {
    position < route.moves.size and frame >= route.key_frame(position + 1)
  }

  prove every i in 0..position { route.key_frame(i) < route.key_frame(position) } by {
    trail.keys_are_in_order(route, i, position)
  }
}

// A route lands on its last frame just if it ends as a clip ends, at the goal.
pub proof fn lands_at_the_end(route: Trail, goal: Goal) {
  claim lands(route, route.length(), goal)
    == (route.moves.size > 0 and route.hold_at(route.moves.size) == 0 and goal.accepts(route.end()))
}

// Going on from a trail, even by holding its last key drawing, shifts nothing in it.
pub proof fn lands_as_before(before: Trail, after: Trail, frame: Int, goal: Goal) {
  require after.goes_on_from(before) and lands(before, frame, goal)
  claim lands(after, frame, goal)

  prove every i, move in before.moves {
    if before.key_frame(i + 1) == frame and goal.accepts(move.end()) { lands(after, frame, goal) }
  } by {
    trail.same_keys(before, after, i + 1)
  }
}

pub proof fn lands_when_joined(first: Trail, next: Trail, both: Trail, frame: Int, goal: Goal) {
  require both.is_join_of(first, next)
  claim lands(both, frame, goal)
    == if frame <= first.length() {
      lands(first, frame, goal)
    } else {
      lands(next, frame - first.length() + 1, goal)
    }

  join = first.moves.size
  later = frame - first.length() + 1
  if lands(first, frame, goal) { lands_as_before(first, both, frame, goal) }

  prove every i, move in both.moves {
    if both.key_frame(i + 1) == frame and goal.accepts(move.end()) {
      if frame <= first.length() { lands(first, frame, goal) } else { lands(next, later, goal) }
    }
  } by {
    if i < join {
      trail.same_keys(first, both, i + 1)
      trail.counts_on(first, join)
      if i + 1 < join { trail.keys_are_in_order(first, i + 1, join) }
    } else {
      trail.later_keys(first, next, both, i + 1 - join)
      trail.counts_on(next, i + 1 - join)
    }
  }
}

// A hold that takes the place of some clips loses their landings, and no others.
pub proof fn lands_when_held(
  held: Trail,
  other: Trail,
  position: Size,
  later: Size,
  frame: Int,
  goal: Goal,
) {
  require held.is_held_from(other, position, later)

  spec is_outside = frame <= other.key_frame(position) or frame > other.last_frame(later)
  claim lands(held, frame, goal) == (lands(other, frame, goal) and is_outside)

  prove every i, move in held.moves {
    if held.key_frame(i + 1) == frame and goal.accepts(move.end()) {
      lands(other, frame, goal) and is_outside
    }
  } by {
    if i < position {
      trail.same_keys(held, other, i + 1)
      if i + 1 < position { trail.keys_are_in_order(other, i + 1, position) }
    } else {
      trail.keys_after_a_hold(held, other, position, later, i + 1)
      trail.keys_are_in_order(other, later, i + 1 + later - position)
    }
  }

  prove every i, move in other.moves {
    if other.key_frame(i + 1) == frame and goal.accepts(move.end()) and is_outside {
      lands(held, frame, goal)
    }
  } by {
    if i < position {
      trail.same_keys(held, other, i + 1)
    } else if i >= later {
      trail.keys_after_a_hold(held, other, position, later, i + 1 - (later - position))
    }
  }
}
