// The lemmas behind the claims in timing.stet.
part of timing

spec fn Countdown.is_exact(self, moves: [Move]) -> Bool {
  every frames_left in 1..@starts.size { @are_starts(@starts[frames_left], moves, frames_left) }
}

spec fn Countdown.are_starts(self, starts: Set<Stance>, moves: [Move], frames_left: Int) -> Bool {
  misses_none = every move in moves {
    if @fits(move, frames_left) { starts.has(move.start()) }
  }

  invents_none = every stance in starts {
    any move in moves { move.start() == stance and @fits(move, frames_left) }
  }

  misses_none and invents_none
}

// The countdown knows of what's left of any route, from this position on.
proof fn covers_route(countdown: Countdown, moves: [Move], route: Trail, position: Size) {
  require countdown.is_exact(moves) and route.is_made_of(moves) and position <= route.moves.size
  require route.holds.sum() == 0
  require countdown.goal.accepts(route.end()) and route.length() <= countdown.starts.size
  claim countdown.can_finish(route.stance_at(position), route.length() - route.key_frame(position))
  decreases route.moves.size - position

  trail.counts_on(route, position)
  if position < route.moves.size { covers_route(countdown, moves, route, position + 1) }
}

proof fn knows_every_length(countdown: Countdown, moves: [Move], request: Request, frames: Int) {
  require countdown.is_exact(moves) and countdown.goal == request.goal
  require request.holdable.is_empty()
  require 1 <= frames <= countdown.starts.size and frames <= max_route_frames
  claim countdown.can_finish(request.start, frames - 1) == request.has_route_of(frames, moves)

  if countdown.can_finish(request.start, frames - 1) {
    completes_route(countdown, moves, request, Trail(request.start), frames)
  } else {
    prove every route: Trail { route.length() != frames or not request.allows(route, moves) } by {
      if route.length() == frames and request.allows(route, moves) {
        covers_route(countdown, moves, route, 0)
      }
    }
  }
}

// Whatever the countdown says can be finished, can be.
proof fn completes_route(
  countdown: Countdown,
  moves: [Move],
  request: Request,
  begun: Trail,
  frames: Int,
) {
  require countdown.is_exact(moves) and countdown.goal == request.goal
  require begun.start == request.start and begun.is_made_of(moves) and begun.holds.is_empty()
  require begun.moves.size < begun.length() <= frames <= max_route_frames
  require countdown.can_finish(begun.end(), frames - begun.length())
  claim request.has_route_of(frames, moves)
  decreases frames - begun.length()

  left = frames - begun.length()
  if moves.first_where(move => move.start() == begun.end() and countdown.fits(move, left))
      is some(next) {
    completes_route(countdown, moves, request, begun.then(next), frames)
  }
}

// Leave to hold no pose comes to the same as holding no frame.
proof fn holds_nothing(route: Trail) { claim route.holds_only([]) == (route.holds.sum() == 0) }

// The only route of one frame is the one with no clips.
proof fn stays_put(moves: [Move], request: Request) {
  claim request.has_route_of(1, moves) == request.goal.accepts(request.start)

  if request.goal.accepts(request.start) { prove request.allows(Trail(request.start), moves) }
}

spec fn is_shot_for(shot: Shot, request: Request, moves: [Move]) -> Bool {
  shot.start == request.start
    and shot.first_frame == 1
    and shot.moves == moves
    and shot.holdable == request.holdable
    and every frame: RouteFrames {
      shot.cues.get(frame) == if frame == request.frames { some(request.goal) } else { none }
    }
}

// Its cue could be hit on just those frames that are the length of some timed route.
proof fn shot_knows_every_length(shot: Shot, moves: [Move], request: Request, frames: Int) {
  require is_shot_for(shot, request, moves) and 2 <= frames <= max_route_frames
  claim shot.could_hit(request.frames, frames) == request.has_route_of(frames, moves)

  prove every route: Trail {
    every at, move in route.moves {
      if shot.allows(route)
          and route.key_frame(at + 1) == frames
          and request.goal.accepts(move.end()) {
        request.has_route_of(frames, moves)
      }
    }
  } by {
    if shot.allows(route) and request.goal.accepts(move.end()) {
      stops_after(route, at, moves, request)
    }
  }
}

// A shot's route may go on past the clip that hits its cue, and a timed route stops there.
proof fn stops_after(route: Trail, at: Size, moves: [Move], request: Request) {
  require route.start == request.start
    and route.is_made_of(moves)
    and route.holds_only(request.holdable)
  require at < route.moves.size and request.goal.accepts(route.moves[at].end())
  claim request.has_route_of(route.key_frame(at + 1), moves)

  stopped = route.up_to(at + 1).with_holds_of(route.up_to(at))
  prove request.allows(stopped, moves)
}
