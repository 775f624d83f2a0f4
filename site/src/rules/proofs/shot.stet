// The lemmas behind the claims in shot.stet.
part of shot

spec fn is_step_of(shot: Shot, step: Step) -> Bool {
  if step.move is some(move) {
    step == playing(move) and shot.moves.has(move)
  } else {
    step == holding(step.from) and shot.holdable.has(step.from.pose)
  }
}

spec fn are_steps_of(shot: Shot, steps: [Step]) -> Bool {
  (every step in steps { is_step_of(shot, step) })
    and (every move in shot.moves { steps.has(playing(move)) })
    and every stance: Stance {
      if shot.holdable.has(stance.pose) { steps.has(holding(stance)) }
    }
}

spec fn is_timetable_row(row: Row, steps: [Step], gate: Gate, rows: [Row]) -> Bool {
  misses_none = every step in steps {
    if held_by(step, gate, rows) is some(held) { row.get(step.to) is some(known) and known <= held }
  }

  invents_none = every stance, known in row {
    any step in steps {
      step.to == stance and held_by(step, gate, rows) == Int(known)
    }
  }

  misses_none and invents_none
}

spec fn are_timetable_rows(rows: [Row], steps: [Step], shot: Shot, until: RouteFrames) -> Bool {
  shot.first_frame < rows.size
    and rows[shot.first_frame].get(shot.start) == 0
    and (every stance, _ in rows[shot.first_frame] { stance == shot.start })
    and every frame in shot.first_frame + 1..rows.size {
      is_timetable_row(rows[frame], steps, shot.gate(frame, until), rows)
    }
}

// A row depends only on those before it.
proof fn one_more_row(before: [Row], rows: [Row], steps: [Step], shot: Shot, until: RouteFrames) {
  require are_steps_of(shot, steps) and are_timetable_rows(before, steps, shot, until)
  require rows.size == before.size + 1 and every i, row in before { identical(rows[i], row) }
  require is_timetable_row(rows[before.size], steps, shot.gate(before.size, until), before)
  claim are_timetable_rows(rows, steps, shot, until)

  prove every frame in shot.first_frame + 1..rows.size {
    is_timetable_row(rows[frame], steps, shot.gate(frame, until), rows)
  } by {
    gate = shot.gate(frame, until)
    prove is_timetable_row(rows[frame], steps, gate, before)
  }
}

spec fn Timetable.is_way_to(self, frame: RouteFrames, goal: Goal, route: Trail) -> Bool {
  @shot.is_met_before(min(frame, @until), route) and @shot.is_hit_by(route, frame, goal)
}

spec fn ends_with(route: Trail, step: Step) -> Bool {
  route.end() == step.to
    and (step.move is none or (route.moves.size > 0 and route.hold_at(route.moves.size) == 0))
}

proof fn still_meets(shot: Shot, limit: Int, before: Trail, after: Trail) {
  require shot.is_met_before(limit, before) and shot.allows(after) and after.goes_on_from(before)
  claim shot.is_met_before(limit, after)

  prove every cue, goal in shot.cues {
    if shot.is_hit_by(before, cue, goal) { shot.is_hit_by(after, cue, goal) }
  } by {
    beats.lands_as_before(before, after, cue - shot.first_frame + 1, goal)
  }
}

// The frame on which a route has held one of its key drawings for this long.
spec fn frame_of(shot: Shot, route: Trail, position: Size, held: Size) -> Int {
  require position <= route.moves.size

  shot.first_frame - 1 + route.key_frame(position) + held
}

spec fn is_known(timetable: Timetable, route: Trail, position: Size, held: Size) -> Bool {
  require position <= route.moves.size

  timetable.rows.get(frame_of(timetable.shot, route, position, held)) is some(row)
    and row.get(route.stance_at(position)) is some(known)
    and known <= route.held_before(position) + held
}

// Wherever a route has got to, the timetable knows of one that gets there and holds no more.
proof fn covers(timetable: Timetable, route: Trail, position: Size, held: Size) {
  require position <= route.moves.size and held <= route.hold_at(position)
  require frame_of(timetable.shot, route, position, held) < timetable.rows.size
  require timetable.shot.is_met_before(
    min(frame_of(timetable.shot, route, position, held) + 1, timetable.until),
    route,
  )
  claim is_known(timetable, route, position, held)
  decreases (position, held)

  shot = timetable.shot
  trail.counts_on(route, position)
  frame = frame_of(shot, route, position, held)
  gate = shot.gate(frame, timetable.until)
  if held > 0 or position > 0 {
    prove is_timetable_row(timetable.rows[frame], timetable.steps, gate, timetable.rows)
    if gate.goal is some(goal) {
      beats.lands_on_a_key(route, position, frame - shot.first_frame + 1, goal)
    }
  }

  if held > 0 {
    covers(timetable, route, position, held - 1)
    step = holding(route.stance_at(position))
    prove timetable.steps.has(step)
  } else if position > 0 {
    covers(timetable, route, position - 1, route.hold_at(position - 1))
    passes_gate(timetable, route, position - 1, gate)
  }
}

// A route's clip passes no cue, so it gets through the gate of the frame that it ends on.
proof fn passes_gate(timetable: Timetable, route: Trail, at: Size, gate: Gate) {
  require at < route.moves.size and is_known(timetable, route, at, route.hold_at(at))
  require gate.frame == frame_of(timetable.shot, route, at + 1, 0)
  require gate.earliest_start == timetable.shot.gate(gate.frame, timetable.until).earliest_start
  require if gate.goal is some(goal) { goal.accepts(route.moves[at].end()) }
  require timetable.shot.is_met_before(min(Int(gate.frame), timetable.until), route)
  claim timetable.steps.has(playing(route.moves[at]))
  claim held_by(playing(route.moves[at]), gate, timetable.rows) is some(total)
    and total <= route.held_before(at + 1)

  shot = timetable.shot
  cue = gate.earliest_start
  if cue > shot.first_frame {
    beats.lands_on_a_key(route, at, cue - shot.first_frame + 1, shot.cues[cue])
  }
}

spec fn has_step_within(timetable: Timetable, gate: Gate, most_held: Int) -> Bool {
  any step in timetable.steps {
    held_by(step, gate, timetable.rows) is some(held) and held <= most_held
  }
}

proof fn knows_every_way(timetable: Timetable, route: Trail, frame: RouteFrames, goal: Goal) {
  require timetable.is_way_to(frame, goal, route) and frame < timetable.rows.size
  claim has_step_within(
    timetable,
    Gate { ..timetable.shot.gate(frame, timetable.until), goal },
    route.holds.sum(),
  )

  gate = Gate { ..timetable.shot.gate(frame, timetable.until), goal }
  prove every at, move in route.moves {
    if frame_of(timetable.shot, route, at + 1, 0) == frame and goal.accepts(move.end()) {
      has_step_within(timetable, gate, route.holds.sum())
    }
  } by {
    covers(timetable, route, at, route.hold_at(at))
    passes_gate(timetable, route, at, gate)
  }
}
