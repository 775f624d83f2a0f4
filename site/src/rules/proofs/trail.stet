// The lemmas about a trail's frame numbers.
part of trail

pub proof fn counts_on(trail: Trail, drawing: Size) {
  require drawing <= trail.moves.size
  claim trail.held_before(drawing + 1) == trail.held_before(drawing) + trail.hold_at(drawing)
  claim 0 <= trail.held_before(drawing) and trail.held_before(drawing + 1) <= trail.holds.sum()
  claim trail.key_frame(drawing) > drawing
  claim if drawing < trail.moves.size {
    trail.key_frame(drawing + 1)
      == trail.key_frame(drawing) + trail.hold_at(drawing) + trail.moves[drawing].added_frames()
  } else {
    trail.key_frame(drawing) + trail.hold_at(drawing) == trail.length()
  }
}

pub proof fn keys_are_in_order(trail: Trail, first: Size, second: Size) {
  require first < second <= trail.moves.size
  claim trail.key_frame(first) + trail.hold_at(first) < trail.key_frame(second)
  decreases second

  if first < second - 1 { keys_are_in_order(trail, first, second - 1) }
}

// A key frame depends only on the clips and the holds that come before it.
pub proof fn same_keys(one: Trail, other: Trail, drawing: Size) {
  require drawing <= one.moves.size and drawing <= other.moves.size
  require every i in 0..drawing {
    one.moves[i] == other.moves[i] and one.hold_at(i) == other.hold_at(i)
  }

  claim one.key_frame(drawing) == other.key_frame(drawing)
  decreases drawing

  if drawing > 0 { same_keys(one, other, drawing - 1) }
}

pub proof fn later_keys(first: Trail, next: Trail, both: Trail, drawing: Size) {
  require both.is_join_of(first, next) and 1 <= drawing <= next.moves.size
  claim both.key_frame(first.moves.size + drawing) == first.length() - 1 + next.key_frame(drawing)
  decreases drawing

  counts_on(next, drawing - 1)
  if drawing > 1 {
    later_keys(first, next, both, drawing - 1)
  } else {
    same_keys(first, both, first.moves.size)
    counts_on(first, first.moves.size)
  }
}

// Each drawing after the held one starts where it did, and each from the held one on ends there.
pub proof fn keys_after_a_hold(held: Trail, other: Trail, drawing: Size, later: Size, at: Size) {
  require held.is_held_from(other, drawing, later) and drawing <= at <= held.moves.size
  claim held.last_frame(at) == other.last_frame(at + later - drawing)
  claim held.key_frame(at)
    == other.key_frame(if at == drawing { drawing } else { at + later - drawing })
  decreases at

  if at == drawing {
    same_keys(held, other, drawing)
  } else {
    keys_after_a_hold(held, other, drawing, later, at - 1)
  }
}

pub proof fn holding_shifts_nothing(held: Trail, other: Trail, drawing: Size, later: Size) {
  require held.is_held_from(other, drawing, later)
  claim held.length() == other.length()
  claim every i, move in held.moves {
    was = if i < drawing { i } else { i + later - drawing }
    move == other.moves[was]
      and held.last_frame(i) == other.last_frame(was)
      and held.key_frame(i + 1) == other.key_frame(was + 1)
  }

  keys_after_a_hold(held, other, drawing, later, held.moves.size)
  counts_on(other, other.moves.size)
  prove every i, move in held.moves {
    was = if i < drawing { i } else { i + later - drawing }
    move == other.moves[was]
      and held.last_frame(i) == other.last_frame(was)
      and held.key_frame(i + 1) == other.key_frame(was + 1)
  } by {
    if i < drawing {
      same_keys(held, other, i)
    } else {
      keys_after_a_hold(held, other, drawing, later, i)
    }
  }
}
