// The lemmas behind the claims in reach.stet.
part of reach

spec fn offer_no_shortcut(moves: [Move], found: Map<Stance, Trail>) -> Bool {
  every move in moves {
    if found.get(move.start()) is some(before) {
      is_reached_within(found, move.end(), before.length() + move.added_frames())
    }
  }
}

proof fn none_is_quicker(moves: [Move], found: Map<Stance, Trail>, other: Trail, position: Size) {
  require is_reached_within(found, other.start, 1) and offer_no_shortcut(moves, found)
  require other.is_made_of(moves) and position <= other.moves.size
  claim is_reached_within(found, other.stance_at(position), other.key_frame(position))
  decreases position

  if position > 0 { none_is_quicker(moves, found, other, position - 1) }
}
