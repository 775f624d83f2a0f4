// Finds a route that ends clips on certain frames, and holds as few frames as it can on the way.
import random
import ./beats { lands }
import ./clips { Facing, Move, Stance }
import ./goal { Goal, RouteFrames, max_route_frames }
import ./trail { Trail }

part proofs/shot

pub data Shot {
  start: Stance,
  // The number of the route's own first frame. Only the cues after it count.
  first_frame: RouteFrames = 1,
  moves: List<Move>,
  // The poses that the route may hold.
  holdable: List<Int>,
  // A clip has to end on each of these frames, at its goal.
  cues: Map<RouteFrames, Goal>,
}

// `blocked` has the first cue that can't be hit together with those before it.
pub type Outcome = found(Trail) | blocked(RouteFrames)

pub spec fn Shot.allows(self, route: Trail) -> Bool {
  route.start == @start and route.is_made_of(@moves) and route.holds_only(@holdable)
}

pub spec fn Shot.is_hit_by(self, route: Trail, frame: Int, goal: Goal) -> Bool {
  lands(route, frame - @first_frame + 1, goal)
}

// Whether the route is allowed, and hits every cue that comes before this frame.
pub spec fn Shot.is_met_before(self, frame: Int, route: Trail) -> Bool {
  @allows(route) and every cue, goal in @cues {
    if @first_frame < cue < frame { @is_hit_by(route, cue, goal) }
  }
}

pub spec fn Shot.is_met_by(self, route: Trail) -> Bool {
  @is_met_before(max_route_frames + 1, route)
}

// Whether a cue could be hit on this frame, together with those before it.
pub spec fn Shot.could_hit(self, cue: RouteFrames, frame: Int) -> Bool {
  opaque

  any route: Trail {
    @cues.get(cue) is some(goal) and @is_met_before(cue, route) and @is_hit_by(route, frame, goal)
  }
}

// Each `variation` makes its own choices among the routes that hold the fewest frames.
pub fn Shot.search(self, variation: u64 = 0) -> Outcome {
  // The route hits every cue and ends on the last, and no other that hits them holds less.
  claim if result is :found(route) {
    @is_met_by(route)
      and @first_frame + route.length() - 1 == @cue_before(max_route_frames + 1)
      and every other: Trail {
        if @is_met_by(other) { route.holds.sum() <= other.holds.sum() }
      }
  }

  // It gives up only if there's no such route, and names the very cue that's the first too many.
  claim if result is :blocked(cue) {
    cue > @first_frame
      and @cues.has(cue)
      and (every route: Trail { not @is_met_before(cue + 1, route) })
      and any route: Trail { @is_met_before(cue, route) }
  }

  last = @cue_before(max_route_frames + 1)
  if last == @first_frame { return :found(Trail(@start)) }
  timetable = Timetable(self, last, last)
  if timetable.route_to(last, @cues[last], variation) is some(route) { return :found(route) }

  var blocked = last
  loop {
    invariant @first_frame < blocked <= last and @cues.has(blocked)
    invariant every route: Trail { not @is_met_before(blocked + 1, route) }

    earlier = @cue_before(blocked)
    if earlier == @first_frame or timetable.route_to(earlier, @cues[earlier]) is not none {
      return :blocked(blocked)
    }

    blocked = earlier
  }
}

// The closest frames before and after a cue on which it could be hit, without passing another.
pub fn Shot.nearest_frames(self, cue: RouteFrames) -> (RouteFrames?, RouteFrames?) {
  require @cues.has(cue) and cue >= @first_frame
  spec low = @cue_before(cue)
  spec high = @cue_after(cue)
  claim if result.0 is some(earlier) { low < earlier < cue and @could_hit(cue, earlier) }
  claim if result.1 is some(later) { cue < later < high and @could_hit(cue, later) }

  // No other frame between them would do. Where either is none, that goes for the whole side.
  claim every frame in Int(result.0 else low) + 1..(result.1 else high) {
    frame == cue or not @could_hit(cue, frame)
  }

  (previous, next) = (@cue_before(cue), @cue_after(cue))
  timetable = Timetable(self, cue, next - 1)
  var earlier: RouteFrames? = none
  for frame in reverse previous + 1..cue {
    if timetable.could_hit_on(frame) {
      earlier = frame
      break
    }
  }

  for frame in cue + 1..next {
    if timetable.could_hit_on(frame) { return (earlier, frame) }
  }

  (earlier, none)
}

// It's the first frame if no cue comes between that and this one.
pub fn Shot.cue_before(self, frame: Int) -> RouteFrames {
  claim result == @first_frame or (@first_frame < result < frame and @cues.has(result))
  claim every cue, _ in @cues { not (result < cue < frame) }

  var latest = @first_frame
  for cue, _ in @cues {
    if latest < cue < frame { latest = cue }
  }

  latest
}

// It's one past the longest route if there's no later cue.
pub fn Shot.cue_after(self, frame: RouteFrames) -> Int {
  claim result == max_route_frames + 1 or (frame < result and any cue, _ in @cues { cue == result })
  claim every cue, _ in @cues { not (frame < cue < result) }

  var soonest = max_route_frames + 1
  for cue, _ in @cues {
    if frame < cue < soonest { soonest = cue }
  }

  soonest
}

// A route is made of steps. Each plays a clip, or else holds for one frame.
data Step { from: Stance, to: Stance, frames: Size, move: Move? }

fn playing(move: Move) -> Step {
  Step { from: move.start(), to: move.end(), frames: move.added_frames(), move }
}

fn holding(stance: Stance) -> Step { Step { from: stance, to: stance, frames: 1, move: none } }

fn Shot.steps(self) -> List<Step> {
  claim are_steps_of(self, result)

  var steps = @moves.map(playing)
  for pose in @holdable {
    steps.push(holding(Stance { pose, facing: :right }))
    steps.push(holding(Stance { pose, facing: :left }))
  }

  steps
}

// What's asked of a step that ends on this frame. It can't start sooner, or it would pass a cue.
data Gate { frame: Size, earliest_start: RouteFrames, goal: Goal? }

// The cues from `until` on are ignored.
fn Shot.gate(self, frame: Size, until: RouteFrames) -> Gate {
  Gate {
    frame,
    earliest_start: @cue_before(min(Int(frame), until)),
    goal: if 0 < frame < until { @cues.get(frame) } else { none },
  }
}

// A frame's row has the stances that a route can be in then, each with the fewest frames held.
type Row = Map<Stance, Size>

// The fewest frames held by a route that ends with this step, at this gate.
fn held_by(step: Step, gate: Gate, rows: [Row]) -> Int? {
  started = Int(gate.frame) - step.frames
  if not (gate.earliest_start <= started < rows.size) { return none }
  if gate.goal is some(goal) and (step.move is none or not goal.accepts(step.to)) { return none }
  Int(try rows[started].get(step.from)) + Int(step.move is none)
}

fn row_for(steps: [Step], gate: Gate, rows: [Row]) -> Row {
  claim is_timetable_row(result, steps, gate, rows)

  var row = Row()
  for step in steps {
    held = held_by(step, gate, rows) else continue
    if row.get(step.to) is some(known) and known <= held { continue }
    row[step.to] = Size(held)
  }

  row
}

// It has a row for each frame, for the routes that hit the cues before `until`.
type Timetable { shot: Shot, until: RouteFrames, steps: List<Step>, rows: List<Row> }
  claim are_steps_of(@shot, @steps) and are_timetable_rows(@rows, @steps, @shot, @until)

fn Timetable.new(shot: Shot, until: RouteFrames, last_frame: RouteFrames) -> Timetable {
  require shot.first_frame <= last_frame
  claim identical(result.shot, shot)
    and result.until == until
    and result.rows.size == last_frame + 1

  steps = shot.steps()
  var rows = List.filled(shot.first_frame + 1, Row())
  rows[shot.first_frame][shot.start] = 0
  for frame in shot.first_frame + 1..last_frame + 1 {
    invariant rows.size == frame and are_timetable_rows(rows, steps, shot, until)

    spec before = rows
    rows.push(row_for(steps, shot.gate(frame, until), rows))
    proof one_more_row(before, rows, steps, shot, until)
  }

  Timetable { shot, until, steps, rows }
}

// Of the routes whose last clip ends at the goal on this frame, one that holds the least.
fn Timetable.route_to(self, frame: RouteFrames, goal: Goal, variation: u64 = 0) -> Trail? {
  require @shot.first_frame < frame < @rows.size
  claim if result is some(route) {
    @is_way_to(frame, goal, route) and @shot.first_frame + route.length() - 1 == frame
  }

  claim every other: Trail {
    if @is_way_to(frame, goal, other) {
      result is some(route) and route.holds.sum() <= other.holds.sum()
    }
  }

  gate = Gate { ..@shot.gate(frame, @until), goal }
  prove every other: Trail {
    if @is_way_to(frame, goal, other) { has_step_within(self, gate, other.holds.sum()) }
  } by {
    knows_every_way(self, other, frame, goal)
  }

  fewest = try fewest_held(@steps, gate, @rows)
  var dice = random.new(variation)
  last = pick(@steps.filter(step => held_by(step, gate, @rows) == fewest), edit dice)
  route = @route_by(last, frame, edit dice)
  proof beats.lands_at_the_end(route, goal)
  route
}

// Whether the cue on frame `until` could be hit on this frame instead.
fn Timetable.could_hit_on(self, frame: RouteFrames) -> Bool {
  proved require @shot.cues.has(@until) and @shot.cue_before(@until) < frame < @rows.size
  claim result == @shot.could_hit(@until, frame)

  @route_to(frame, @shot.cues[@until]) is not none
}

fn fewest_held(steps: [Step], gate: Gate, rows: [Row]) -> Int? {
  claim if result is some(fewest) {
    any step in steps { held_by(step, gate, rows) == fewest }
  }

  claim every step in steps {
    if held_by(step, gate, rows) is some(held) { result is some(fewest) and fewest <= held }
  }

  steps.filter_map(step => held_by(step, gate, rows)).min()
}

fn pick(options: [Step], edit dice: random.Rng) -> Step {
  proved require not options.is_empty()
  claim options.has(result)

  options[dice.below(options.size)]
}

// A route that ends with this step on this frame. It's worked out backward, a step at a time.
fn Timetable.route_by(self, step: Step, frame: RouteFrames, edit dice: random.Rng) -> Trail {
  spec open_gate = Gate { ..@shot.gate(frame, @until), goal: none }
  proved require @steps.has(step)
    and frame < @rows.size
    and held_by(step, open_gate, @rows) is not none
  claim @shot.is_met_before(min(frame, @until), result) and ends_with(result, step)
  claim @shot.first_frame + result.length() - 1 == frame
  claim held_by(step, open_gate, @rows) is some(held) and result.holds.sum() == held

  started = RouteFrames(frame - step.frames)
  var route = Trail(@shot.start)
  if started > @shot.first_frame {
    (gate, fewest) = (@shot.gate(started, @until), Int(@rows[started][step.from]))
    prove is_timetable_row(@rows[started], @steps, gate, @rows)
    options = @steps.filter(it => it.to == step.from and held_by(it, gate, @rows) == fewest)
    route = @route_by(pick(options, edit dice), started, edit dice)
    prove if gate.goal is some(goal) { @shot.is_hit_by(route, started, goal) } by {
      if gate.goal is some(goal) { beats.lands_at_the_end(route, goal) }
    }
  }

  prove @shot.is_met_before(min(frame, @until), route)
  spec before = route
  add_step(edit route, step)
  proof still_meets(@shot, min(frame, @until), before, route)
  route
}

fn add_step(edit route: Trail, step: Step) {
  if step.move is some(move) {
    route.add(move)
  } else {
    route.set_hold(route.moves.size, route.hold_at(route.moves.size) + 1)
  }
}
