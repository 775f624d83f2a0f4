// Finds a route that lasts exactly as many frames as were asked for.
import random
import ./beats { lands }
import ./clips { Move, Stance }
import ./goal { Goal, RouteFrames, max_route_frames }
import ./shot { Shot }
import ./trail { Trail }

part proofs/timing

// `holdable` has the poses that the route may hold. Without "Allow holds" there are none.
pub data Request { start: Stance, goal: Goal, frames: RouteFrames, holdable: List<Int> = [] }

pub spec fn Request.is_met_by(self, route: Trail, moves: [Move]) -> Bool {
  route.length() == @frames and @allows(route, moves)
}

// All that's asked of a route but its length. Whatever it holds, it has to end as a clip ends.
pub spec fn Request.allows(self, route: Trail, moves: [Move]) -> Bool {
  route.start == @start
    and @goal.accepts(route.end())
    and route.is_made_of(moves)
    and route.holds_only(@holdable)
    and route.hold_at(route.moves.size) == 0
}

// Each `variation` makes its own choices wherever several clips would fit.
pub fn find_route(moves: [Move], request: Request, variation: u64 = 0) -> Trail? {
  claim if result is some(route) { request.is_met_by(route, moves) }
  claim if result is some(route) and request.holdable.is_empty() { route.holds.sum() == 0 }

  // It gives up only if there's no such route at all, and no other holds fewer frames.
  claim every other: Trail {
    if request.is_met_by(other, moves) {
      result is some(route) and route.holds.sum() <= other.holds.sum()
    }
  }

  // If no hold is needed, allowing them doesn't change the route.
  if find_unheld_route(moves, request, variation) is some(route) { return route }
  prove every other: Trail {
    if request.is_met_by(other, moves) {
      not request.holdable.is_empty() and lands(other, request.frames, request.goal)
    }
  } by {
    holds_nothing(other)
    beats.lands_at_the_end(other, request.goal)
  }

  if request.holdable.is_empty() or request.frames == 1 { return none }
  match request.as_shot(moves).search(variation: variation) {
    :found(route) => {
      proof beats.lands_at_the_end(route, request.goal)
      route
    }
    :blocked(_) => none
  }
}

// The search through the beats can hold, and a timed route is a shot with one cue, on its last
// frame.
fn Request.as_shot(self, moves: [Move]) -> Shot {
  claim is_shot_for(result, self, moves)

  var cues = Map<RouteFrames, Goal>()
  cues[@frames] = @goal
  Shot { start: @start, moves, holdable: @holdable, cues }
}

fn find_unheld_route(moves: [Move], request: Request, variation: u64) -> Trail? {
  claim if result is some(route) { request.is_met_by(route, moves) and route.holds.sum() == 0 }
  claim if result is none {
    every route: Trail { not request.is_met_by(route, moves) or route.holds.sum() > 0 }
  }

  countdown = Countdown(moves, request.goal, request.frames - 1)
  if not countdown.can_finish(request.start, request.frames - 1) {
    prove every route: Trail { not request.is_met_by(route, moves) or route.holds.sum() > 0 } by {
      if request.is_met_by(route, moves) and route.holds.sum() == 0 {
        covers_route(countdown, moves, route, 0)
      }
    }

    return none
  }

  var route = Trail(request.start), frames_left: Int = request.frames - 1
  var dice = random.new(variation)
  while frames_left > 0 {
    invariant route.start == request.start and route.is_made_of(moves)
    invariant route.length() + frames_left == request.frames
    invariant 0 <= frames_left < request.frames and countdown.can_finish(route.end(), frames_left)

    options =
      moves.filter(move => move.start() == route.end() and countdown.fits(move, frames_left))
    next = least_used(options, route, edit dice)
    route.add(next)
    frames_left -= next.added_frames()
  }

  route
}

// A route looks livelier if it doesn't repeat a clip while another would do.
fn least_used(take options: List<Move>, route: Trail, edit dice: random.Rng) -> Move {
  proved require not options.is_empty()
  claim (old options).has(result)

  dice.shuffle(edit options)
  options.min_by(option => route.moves.count(move => move.clip.id == option.clip.id))
    else panic("there are options")
}

// Whether some route would meet the request, if it asked for this many frames.
pub spec fn Request.has_route_of(self, frames: Int, moves: [Move]) -> Bool {
  opaque

  any route: Trail { route.length() == frames and @allows(route, moves) }
}

// The closest lengths below and above the one that was asked for that do have a route.
pub fn nearest_lengths(moves: [Move], request: Request) -> (Int?, Int?) {
  claim if result.0 is some(shorter) {
    1 <= shorter < request.frames and request.has_route_of(shorter, moves)
  }

  claim if result.1 is some(longer) {
    request.frames < longer <= max_route_frames and request.has_route_of(longer, moves)
  }

  // No other length between them has one. Where either is none, that goes for the whole side.
  claim every frames in (result.0 else 0) + 1..(result.1 else max_route_frames + 1) {
    frames == request.frames or not request.has_route_of(frames, moves)
  }

  if not request.holdable.is_empty() {
    shot = request.as_shot(moves)
    proof stays_put(moves, request)
    prove every frames in 2..max_route_frames + 1 {
      shot.could_hit(request.frames, frames) == request.has_route_of(frames, moves)
    } by {
      shot_knows_every_length(shot, moves, request, frames)
    }

    // A shot has to play a clip, so it doesn't know that staying put lasts one frame.
    (earlier, later) = shot.nearest_frames(request.frames)
    if earlier is none and request.frames > 1 and request.goal.accepts(request.start) {
      return (1, later)
    }

    return (earlier, later)
  }

  countdown = Countdown(moves, request.goal, max_route_frames - 1)
  prove every frames in 1..max_route_frames + 1 {
    countdown.can_finish(request.start, frames - 1) == request.has_route_of(frames, moves)
  } by {
    knows_every_length(countdown, moves, request, frames)
  }

  var shorter: Int? = none
  for frames in 1..max_route_frames + 1 {
    if not countdown.can_finish(request.start, frames - 1) { continue }
    if frames > request.frames { return (shorter, frames) }
    if frames < request.frames { shorter = frames }
  }

  (shorter, none)
}

// `starts[n]` has the stances from which some clips end at the goal after exactly n more frames.
// The first set isn't used, since with no frames left only the goal itself will do.
type Countdown { goal: Goal, starts: List<Set<Stance>> }

fn Countdown.new(moves: [Move], goal: Goal, most_frames: Size) -> Countdown {
  claim result.goal == goal and result.starts.size == most_frames + 1 and result.is_exact(moves)

  var countdown = Countdown { goal, starts: [Set<Stance>()] }
  for frames_left in 1..most_frames + 1 {
    invariant countdown.goal == goal and countdown.starts.size == frames_left
    invariant countdown.is_exact(moves)

    spec before = countdown
    countdown.starts.push(countdown.starts_for(moves, frames_left))
    prove every left in 1..frames_left + 1 {
      every move in moves { countdown.fits(move, left) == before.fits(move, left) }
    }
  }

  countdown
}

fn Countdown.starts_for(self, moves: [Move], frames_left: Int) -> Set<Stance> {
  claim @are_starts(result, moves, frames_left)

  var starts = Set<Stance>()
  for at, move in moves {
    invariant @are_starts(starts, moves[..at], frames_left)

    if @fits(move, frames_left) { starts.add(move.start()) }
  }

  starts
}

fn Countdown.can_finish(self, stance: Stance, frames_left: Int) -> Bool {
  if frames_left == 0 { return @goal.accepts(stance) }
  0 < frames_left < @starts.size and @starts[frames_left].has(stance)
}

// Whether the goal can still be met on time after this move.
fn Countdown.fits(self, move: Move, frames_left: Int) -> Bool {
  move.added_frames() <= frames_left and @can_finish(move.end(), frames_left - move.added_frames())
}
