// What it means for one stance to lead to another. Nothing here runs: it's what the claims about
// reach, connections and advice are measured against.
import ./clips { Clip, Move, Stance, all_moves }
import ./trail { Trail }

// A walk is a trail with no limit on its length, so any two that meet can be joined.
spec data Walk { steps: List<Move> }

// Whether some of these moves, played one after another, go from one stance to the other.
pub spec fn leads_to(moves: [Move], from: Stance, to: Stance) -> Bool {
  opaque

  any walk: Walk { goes(moves, walk.steps, from, to) }
}

spec fn goes(moves: [Move], steps: [Move], from: Stance, to: Stance) -> Bool {
  last = steps.last() else return from == to
  moves.has(last) and last.end() == to and goes(moves, steps[..steps.size - 1], from, last.start())
}

pub proof fn leads_to_itself(moves: [Move], stance: Stance) {
  claim leads_to(moves, stance, stance)

  shows_the_way(moves, Walk { steps: [] }, stance, stance)
}

pub proof fn leads_on(moves: [Move], from: Stance, move: Move) {
  require moves.has(move) and leads_to(moves, from, move.start())
  claim leads_to(moves, from, move.end())

  prove every walk: Walk {
    if goes(moves, walk.steps, from, move.start()) { leads_to(moves, from, move.end()) }
  } by {
    shows_the_way(moves, Walk { steps: walk.steps + [move] }, from, move.end())
  }
}

proof fn shows_the_way(moves: [Move], walk: Walk, from: Stance, to: Stance) {
  require goes(moves, walk.steps, from, to)
  claim leads_to(moves, from, to)
}

pub proof fn trail_leads(moves: [Move], trail: Trail) {
  require trail.is_made_of(moves)
  claim leads_to(moves, trail.start, trail.end())
  decreases trail.moves.size

  leads_to_itself(moves, trail.start)
  if trail.moves.last() is some(last) {
    trail_leads(moves, trail.up_to(trail.moves.size - 1))
    leads_on(moves, trail.start, last)
  }
}

// If no single move leaves a group of stances, then nothing leads out of it.
pub proof fn stays_inside(moves: [Move], from: Stance, to: Stance, is_inside: fn(Stance) -> Bool) {
  require every move in moves {
    if is_inside(move.start()) { is_inside(move.end()) }
  }

  require is_inside(from) and leads_to(moves, from, to)
  claim is_inside(to)

  prove every walk: Walk {
    if goes(moves, walk.steps, from, to) { is_inside(to) }
  } by {
    steps_stay_inside(moves, walk.steps, from, to, is_inside)
  }
}

proof fn steps_stay_inside(
  moves: [Move],
  steps: [Move],
  from: Stance,
  to: Stance,
  is_inside: fn(Stance) -> Bool,
) {
  require every move in moves {
    if is_inside(move.start()) { is_inside(move.end()) }
  }

  require is_inside(from) and goes(moves, steps, from, to)
  claim is_inside(to)
  decreases steps.size

  if steps.last() is some(last) {
    steps_stay_inside(moves, steps[..steps.size - 1], from, last.start(), is_inside)
  }
}

pub proof fn leads_through(moves: [Move], from: Stance, middle: Stance, to: Stance) {
  require leads_to(moves, from, middle) and leads_to(moves, middle, to)
  claim leads_to(moves, from, to)

  prove every move in moves {
    if leads_to(moves, from, move.start()) { leads_to(moves, from, move.end()) }
  } by {
    leads_on(moves, from, move)
  }

  stays_inside(moves, middle, to, stance => leads_to(moves, from, stance))
}

pub proof fn more_moves_lose_nothing(moves: [Move], more: [Move], from: Stance, to: Stance) {
  require leads_to(moves, from, to) and every move in moves { more.has(move) }
  claim leads_to(more, from, to)

  leads_to_itself(more, from)
  prove every move in moves {
    if leads_to(more, from, move.start()) { leads_to(more, from, move.end()) }
  } by {
    leads_on(more, from, move)
  }

  stays_inside(moves, from, to, stance => leads_to(more, from, stance))
}

// A walk never needs a new move twice. It leads to that move's start, and goes on from its end.
pub proof fn one_more_move(moves: [Move], extra: Move, from: Stance, to: Stance) {
  claim leads_to(moves + [extra], from, to) == leads_with(moves, extra, from, to)

  more = moves + [extra]

  // No move leaves the stances that are led to in one of those two ways.
  if leads_to(more, from, to) {
    leads_to_itself(moves, from)
    leads_to_itself(moves, extra.end())
    prove every move in more {
      if leads_with(moves, extra, from, move.start()) { leads_with(moves, extra, from, move.end()) }
    } by {
      if moves.has(move) and leads_to(moves, from, move.start()) { leads_on(moves, from, move) }
      if moves.has(move) and leads_to(moves, extra.end(), move.start()) {
        leads_on(moves, extra.end(), move)
      }
    }

    stays_inside(more, from, to, stance => leads_with(moves, extra, from, stance))
  }

  // And each of those ways is a walk, once the new move is allowed.
  if leads_to(moves, from, to) {
    more_moves_lose_nothing(moves, more, from, to)
  } else if leads_with(moves, extra, from, to) {
    more_moves_lose_nothing(moves, more, from, extra.start())
    more_moves_lose_nothing(moves, more, extra.end(), to)
    leads_on(more, from, extra)
    leads_through(more, from, extra.end(), to)
  }
}

pub spec fn leads_with(moves: [Move], extra: Move, from: Stance, to: Stance) -> Bool {
  leads_to(moves, from, to)
    or leads_to(moves, from, extra.start()) and leads_to(moves, extra.end(), to)
}

// Whether `more` is these moves along with those of a clip that's as a suggestion opens: one-way,
// and allowed to be mirrored.
pub spec fn adds_suggestion(more: [Move], moves: [Move], clip: Clip) -> Bool {
  clip.can_mirror
    and not clip.can_reverse
    and every move: Move { more.has(move) == (moves.has(move) or move.clip == clip) }
}

// That's just what saving such a clip does to the moves that are searched.
pub proof fn saving_adds_suggestion(after: [Clip], before: [Clip], clip: Clip) {
  require clip.can_mirror and not clip.can_reverse and after == before + [clip]
  claim adds_suggestion(all_moves(after), all_moves(before), clip)
}

// Such a clip is two new moves, and a walk may need both, in either order.
pub proof fn one_more_clip(more: [Move], moves: [Move], clip: Clip, from: Stance, to: Stance) {
  require adds_suggestion(more, moves, clip)
  claim leads_to(more, from, to) == leads_with_clip(moves, clip, from, to)

  if clip.played() is some(plain) and clip.played(is_mirrored: true) is some(mirrored) {
    both = moves + [plain] + [mirrored]
    one_more_move(moves + [plain], mirrored, from, to)
    one_more_move(moves, plain, from, to)
    one_more_move(moves, plain, from, mirrored.start())
    one_more_move(moves, plain, mirrored.end(), to)
    if leads_to(more, from, to) { more_moves_lose_nothing(more, both, from, to) }
    if leads_to(both, from, to) { more_moves_lose_nothing(both, more, from, to) }
  }
}

pub spec fn leads_with_clip(moves: [Move], clip: Clip, from: Stance, to: Stance) -> Bool {
  leads_to(moves, from, to)
    or gets_to_play(moves, from, clip.from, clip.to) and leads_to(moves, clip.to, to)
    or gets_to_play(moves, from, clip.from.mirrored(), clip.to.mirrored())
      and leads_to(moves, clip.to.mirrored(), to)
}

// Whether a walk can get to a new clip's start, if need be by playing its mirror image first.
pub spec fn gets_to_play(moves: [Move], from: Stance, start: Stance, end: Stance) -> Bool {
  leads_to(moves, from, start)
    or leads_to(moves, from, start.mirrored()) and leads_to(moves, end.mirrored(), start)
}
