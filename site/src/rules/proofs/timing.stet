// The lemmas behind the claims in timing.stet.
part of timing

spec fn Countdown.is_exact(self, moves: [Move]) -> Bool {
  every frames_left in 1..@starts.size { @are_starts(@starts[frames_left], moves, frames_left) }
}

spec fn Countdown.are_starts(self, starts: Set<Stance>, moves: [Move], frames_left: Int) -> Bool {
  misses_none = every move in moves {
    if @fits(move, frames_left) { starts.has(move.start()) }
  }

  invents_none = every stance in starts {
    any move in moves { move.start() == stance and @fits(move, frames_left) }
  }

  misses_none and invents_none
}

// The countdown knows of what's left of any route, after its first `done` clips.
proof fn covers_route(countdown: Countdown, moves: [Move], route: Trail, done: Size) {
  require countdown.is_exact(moves) and route.is_made_of(moves) and done <= route.moves.size
  require route.holds.sum() == 0
  require countdown.goal.accepts(route.end()) and route.length() <= countdown.starts.size
  claim countdown.can_finish(route.stance_at(done), route.length() - route.key_frame(done))
  decreases route.moves.size - done

  trail.counts_on(route, done)
  if done < route.moves.size { covers_route(countdown, moves, route, done + 1) }
}

proof fn knows_every_length(countdown: Countdown, moves: [Move], request: Request, frames: Int) {
  require countdown.is_exact(moves) and countdown.goal == request.goal
  require 1 <= frames <= countdown.starts.size and frames <= max_route_frames
  claim countdown.can_finish(request.start, frames - 1) == request.has_route_of(frames, moves)

  if countdown.can_finish(request.start, frames - 1) {
    completes_route(countdown, moves, request, Trail(request.start), frames)
  } else {
    prove every route: Trail {
      if route.start == request.start
          and route.length() == frames
          and route.is_made_of(moves)
          and route.holds.sum() == 0 {
        not request.goal.accepts(route.end())
      }
    } by {
      if request.goal.accepts(route.end()) { covers_route(countdown, moves, route, 0) }
    }
  }
}

// Whatever the countdown says can be finished, can be.
proof fn completes_route(
  countdown: Countdown,
  moves: [Move],
  request: Request,
  begun: Trail,
  frames: Int,
) {
  require countdown.is_exact(moves) and countdown.goal == request.goal
  require begun.start == request.start and begun.is_made_of(moves) and begun.holds.is_empty()
  require begun.moves.size < begun.length() <= frames <= max_route_frames
  require countdown.can_finish(begun.end(), frames - begun.length())
  claim request.has_route_of(frames, moves)
  decreases frames - begun.length()

  left = frames - begun.length()
  if moves.first_where(move => move.start() == begun.end() and countdown.fits(move, left))
      is some(next) {
    completes_route(countdown, moves, request, begun.then(next), frames)
  }
}
