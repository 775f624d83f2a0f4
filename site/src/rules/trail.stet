// A trail is a chain of clips that plays as one animation.
import json { Json }
import ./clips { Move, Stance }

pub type Trail { pub readonly start: Stance, pub readonly moves: List<Move> }
  // Each clip starts in the pose and the facing direction where the last one ended.
  claim every i, move in @moves {
    move.start() == if i == 0 { @start } else { @moves[i - 1].end() }
  }

pub Trail is Json

pub fn Trail.new(start: Stance) -> Trail { Trail { start, moves: [] } }

pub fn Trail.end(self) -> Stance {
  claim result == if @moves.is_empty() { @start } else { @moves[@moves.size - 1].end() }

  if @moves.last() is some(last) { last.end() } else { @start }
}

pub fn Trail.frames(self) -> Int {
  // All the clips' frames, less one for each join. A trail with no clips is one still frame.
  claim result == @moves.sum(move => move.clip.frames) - (@moves.size - 1)

  1 + @moves.sum(move => move.added_frames())
}

// The frame, counted from 1, on which it starts, and then the one on which each clip ends.
pub fn Trail.key_frames(self) -> List<Int> {
  claim result.size == @moves.size + 1
  claim every count, frame in result { frame == @up_to(count).frames() }

  var keys: List<Int> = [1]
  for i, move in @moves { keys.push(keys[i] + move.added_frames()) }
  keys
}

// Whether it ends as it began, so that it can play round and round.
pub fn Trail.is_loop(self) -> Bool { not @moves.is_empty() and @end() == @start }

// Returns false, and changes nothing, if the move doesn't start where the trail ends.
pub fn Trail.add(edit self, move: Move) -> ignorable Bool {
  claim result == (move.start() == (old self).end())
  claim @start == old @start
  claim @moves == if result { old @moves + [move] } else { old @moves }

  if move.start() != @end() { return false }
  @moves.push(move)
  true
}

// This trail and then the other, or none if the other doesn't start where this one ends.
pub fn Trail.followed_by(self, next: Trail) -> Trail? {
  claim (result is none) == (next.start != @end())
  claim if result is some(both) { both.start == @start and both.moves == @moves + next.moves }

  // The pose that they share counts once.
  claim if result is some(both) { both.frames() == @frames() + next.frames() - 1 }

  if next.start != @end() { return none }
  Trail { start: @start, moves: @moves + next.moves }
}

// The frame on which this trail would end, if the other were added to it.
pub fn Trail.frames_with(self, next: Trail) -> Int {
  claim if @followed_by(next) is some(both) { result == both.frames() }

  @frames() + next.frames() - 1
}

// The trail as far as its first `count` clips.
pub fn Trail.up_to(self, count: Size) -> Trail {
  claim result.start == @start and result.moves == @moves[..min(count, @moves.size)]

  Trail { start: @start, moves: @moves[..min(count, @moves.size)] }
}

// What `add` makes, for proofs that have to build a trail.
pub spec fn Trail.then(self, move: Move) -> Trail {
  require move.start() == @end() and @moves.size < 1_000_000

  Trail { start: @start, moves: @moves + [move] }
}

// Whether every one of its clips is played in one of these ways.
pub spec fn Trail.is_made_of(self, allowed: [Move]) -> Bool {
  every move in @moves { allowed.has(move) }
}

pub spec fn Trail.plays(self, clip_id: Int) -> Bool {
  any move in @moves { move.clip.id == clip_id }
}

pub spec fn Trail.visits(self, pose: Int) -> Bool {
  @start.pose == pose or any move in @moves { move.end().pose == pose }
}
