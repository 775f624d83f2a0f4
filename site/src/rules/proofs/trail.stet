// The lemmas about a trail's frame numbers.
part of trail

pub proof fn counts_on(trail: Trail, position: Size) {
  require position <= trail.moves.size
  claim trail.held_before(position + 1) == trail.held_before(position) + trail.hold_at(position)
  claim 0 <= trail.held_before(position) and trail.held_before(position + 1) <= trail.holds.sum()
  claim trail.key_frame(position) > position
  claim if position < trail.moves.size {
    trail.key_frame(position + 1)
      == trail.key_frame(position) + trail.hold_at(position) + trail.moves[position].added_frames()
  } else {
    trail.key_frame(position) + trail.hold_at(position) == trail.length()
  }
}

pub proof fn keys_are_in_order(trail: Trail, first: Size, second: Size) {
  require first < second <= trail.moves.size
  claim trail.key_frame(first) + trail.hold_at(first) < trail.key_frame(second)
  decreases second

  if first < second - 1 { keys_are_in_order(trail, first, second - 1) }
}

// A key frame depends only on the clips and the holds that come before it.
pub proof fn same_keys(one: Trail, other: Trail, position: Size) {
  require position <= one.moves.size and position <= other.moves.size
  require every i in 0..position {
    one.moves[i] == other.moves[i] and one.hold_at(i) == other.hold_at(i)
  }

  claim one.key_frame(position) == other.key_frame(position)
  decreases position

  if position > 0 { same_keys(one, other, position - 1) }
}

pub proof fn later_keys(first: Trail, next: Trail, both: Trail, position: Size) {
  require both.is_join_of(first, next) and 1 <= position <= next.moves.size
  claim both.key_frame(first.moves.size + position) == first.length() - 1 + next.key_frame(position)
  decreases position

  counts_on(next, position - 1)
  if position > 1 {
    later_keys(first, next, both, position - 1)
  } else {
    same_keys(first, both, first.moves.size)
    counts_on(first, first.moves.size)
  }
}

// The held key drawing and those after it start and end on the frames that they did.
pub proof fn keys_after_a_hold(held: Trail, other: Trail, position: Size, later: Size, at: Size) {
  require held.is_held_from(other, position, later) and position <= at <= held.moves.size
  claim held.last_frame(at) == other.last_frame(at + later - position)
  claim held.key_frame(at)
    == other.key_frame(if at == position { position } else { at + later - position })
  decreases at

  if at == position {
    same_keys(held, other, position)
  } else {
    keys_after_a_hold(held, other, position, later, at - 1)
  }
}

pub proof fn holding_shifts_nothing(held: Trail, other: Trail, position: Size, later: Size) {
  require held.is_held_from(other, position, later)
  claim held.length() == other.length()
  claim every i in 0..held.moves.size { held.keeps_clip_in_time(i, other, position, later) }

  keys_after_a_hold(held, other, position, later, held.moves.size)
  counts_on(other, other.moves.size)
  prove every i in 0..held.moves.size { held.keeps_clip_in_time(i, other, position, later) } by {
    if i < position {
      same_keys(held, other, i)
    } else {
      keys_after_a_hold(held, other, position, later, i)
    }
  }
}
