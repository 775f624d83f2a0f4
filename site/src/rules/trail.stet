// A trail is a chain of clips that plays as one animation.
import json { Json }
import ./clips { Move, Stance }

part proofs/trail

// A key drawing is a pose where it comes in the trail: at the start, or as a clip ends. Its
// `position` is the number of clips before it.
pub type Trail {
  pub readonly start: Stance,
  pub readonly moves: List<Move>,
  // The extra frames for each key drawing. It may stop short, and then the rest aren't held.
  pub readonly holds: List<Size> = [],
}
  // Each clip starts in the pose and the facing direction where the last one ended.
  claim every i, move in @moves {
    move.start() == if i == 0 { @start } else { @moves[i - 1].end() }
  }
  claim @holds.size <= @moves.size + 1

pub Trail is Json

pub fn Trail.new(start: Stance) -> Trail { Trail { start, moves: [], holds: [] } }

pub fn Trail.end(self) -> Stance {
  claim result == if @moves.is_empty() { @start } else { @moves[@moves.size - 1].end() }

  if @moves.last() is some(last) { last.end() } else { @start }
}

pub fn Trail.stance_at(self, position: Size) -> Stance {
  require position <= @moves.size

  if position == 0 { @start } else { @moves[position - 1].end() }
}

pub fn Trail.hold_at(self, position: Size) -> Size {
  if position < @holds.size { @holds[position] } else { 0 }
}

pub fn Trail.held_frames(self) -> Int {
  claim result == @holds.sum()

  @holds.sum(hold => Int(hold))
}

pub fn Trail.frames(self) -> Int {
  // All the clips' frames, less one for each join, and then those that are held. A trail with no
  // clips and no hold is one still frame.
  claim result == @moves.sum(move => move.clip.frames) - (@moves.size - 1) + @holds.sum()
  claim result == @length()

  1 + @moves.sum(move => move.added_frames()) + @held_frames()
}

// The same as `frames`, for proofs about trails that are too long to count in an Int.
pub spec fn Trail.length(self) -> Int { 1 + @moves.sum(move => move.added_frames()) + @holds.sum() }

// The frame, counted from 1, on which a key drawing first shows. Its own hold comes after that.
pub spec fn Trail.key_frame(self, position: Int) -> Int {
  require 0 <= position <= @moves.size

  1 + @moves[..position].sum(move => move.added_frames()) + @held_before(position)
}

// The frame on which a key drawing's hold ends, and the next clip starts.
pub spec fn Trail.last_frame(self, position: Size) -> Int {
  require position <= @moves.size

  @key_frame(position) + @hold_at(position)
}

pub spec fn Trail.held_before(self, position: Int) -> Int {
  require position >= 0

  @holds[..min(position, @holds.size)].sum()
}

// The frame on which it starts, and then the one on which each clip ends.
pub fn Trail.key_frames(self) -> List<Int> {
  claim result.size == @moves.size + 1
  claim every position, frame in result { frame == @key_frame(position) }
  claim every position, frame in result { frame + @hold_at(position) == @up_to(position).frames() }

  var keys: List<Int> = [1]
  for i, move in @moves { keys.push(keys[i] + @hold_at(i) + move.added_frames()) }
  keys
}

// Whether it ends as it began, so that it can play round and round.
pub fn Trail.is_loop(self) -> Bool { not @moves.is_empty() and @end() == @start }

// Returns false, and changes nothing, if the move doesn't start where the trail ends.
pub fn Trail.add(edit self, move: Move) -> ignorable Bool {
  claim result == (move.start() == (old self).end())
  claim @start == old @start and @holds == old @holds
  claim @moves == if result { old @moves + [move] } else { old @moves }

  if move.start() != @end() { return false }
  @moves.push(move)
  true
}

// Returns false, and changes nothing, if there's no such key drawing.
pub fn Trail.set_hold(edit self, position: Size, frames: Size) -> ignorable Bool {
  claim result == (position <= @moves.size)
  claim @start == old @start and @moves == old @moves
  claim if result { @hold_at(position) == frames } else { self == old self }
  claim every other: Size {
    other == position or @hold_at(other) == (old self).hold_at(other)
  }

  claim if result {
    @holds.sum() == old @holds.sum() + frames - (old self).hold_at(position)
  }

  if position > @moves.size { return false }
  if frames == @hold_at(position) { return true }
  @holds = padded(@holds, position + 1)
  @holds[position] = frames
  true
}

fn padded(take holds: List<Size>, size: Size) -> List<Size> {
  claim result.size == max(size, old holds.size) and result.sum() == old holds.sum()
  claim every i, hold in result { hold == ((old holds).get(i) else 0) }

  if holds.size < size { holds.grow_by(size - holds.size, 0) }
  holds
}

// Whether a key drawing can take the place of a later one. They're the same pose, and they face the
// same way unless no clip has to start from the later one.
pub spec fn Trail.can_hold_until(self, position: Size, later: Size) -> Bool {
  position < later <= @moves.size
    and @stance_at(later).pose == @stance_at(position).pose
    and (later == @moves.size or @stance_at(later).facing == @stance_at(position).facing)
}

// The next key drawing that this one can be held until.
pub fn Trail.next_return(self, position: Size) -> Size? {
  claim if result is some(later) { @can_hold_until(position, later) }
  claim every other: Size {
    if @can_hold_until(position, other) { result is some(later) and later <= other }
  }

  if position >= @moves.size { return none }
  held = @stance_at(position)
  for later in position + 1..@moves.size {
    if @stance_at(later) == held { return later }
  }

  if @end().pose == held.pose { @moves.size } else { none }
}

// This trail with a hold in place of the clips from a key drawing to its next return, if it has
// one.
pub fn Trail.held_until_return(self, position: Size) -> Trail? {
  claim (result is none) == (@next_return(position) is none)
  claim if result is some(held) and @next_return(position) is some(later) {
    held.is_held_from(self, position, later)
  }

  // It's exactly as long as it was, and every clip that remains plays on the same frames.
  claim if result is some(held) { held.length() == @length() }
  claim if result is some(held) and @next_return(position) is some(later) {
    every i in 0..held.moves.size { held.keeps_clip_in_time(i, self, position, later) }
  }

  later = try @next_return(position)
  keys = @key_frames()
  var holds = padded(@holds, later + 1)
  holds[later] += keys[later] - keys[position]
  holds.remove_range(position, later)
  stilled = Trail { start: @start, moves: @moves[..position] + @moves[later..], holds }
  proof holding_shifts_nothing(stilled, self, position, later)
  stilled
}

// Whether it's the other without the clips between two key drawings, which have become one that
// spans them both. No other hold has changed.
pub spec fn Trail.is_held_from(self, other: Trail, position: Size, later: Size) -> Bool {
  position < later <= other.moves.size
    and @start == other.start
    and @moves == other.moves[..position] + other.moves[later..]
    and @hold_at(position) == other.last_frame(later) - other.key_frame(position)
    and (every i in 0..position { @hold_at(i) == other.hold_at(i) })
    and every i in position + 1..@moves.size + 1 {
      @hold_at(i) == other.hold_at(i + later - position)
    }
}

// Whether its clip at this index is the other's, on the same frames, though the clips between two
// key drawings have gone.
pub spec fn Trail.keeps_clip_in_time(
  self,
  index: Size,
  other: Trail,
  position: Size,
  later: Size,
) -> Bool {
  was = if index < position { index } else { index + later - position }
  @moves[index] == other.moves[was]
    and @last_frame(index) == other.last_frame(was)
    and @key_frame(index + 1) == other.key_frame(was + 1)
}

// This trail and then the other, or none if the other doesn't start where this one ends.
pub fn Trail.followed_by(self, next: Trail) -> Trail? {
  claim (result is none) == (next.start != @end())
  claim if result is some(both) { both.start == @start and both.moves == @moves + next.moves }

  // The pose that they share counts once.
  claim if result is some(both) { both.length() == @length() + next.length() - 1 }

  claim if result is some(both) { both.is_join_of(self, next) }

  // Nothing that was there is shifted.
  claim if result is some(both) {
    every position in 0..@moves.size + 1 { both.key_frame(position) == @key_frame(position) }
  }

  if next.start != @end() { return none }
  Trail { start: @start, moves: @moves + next.moves, holds: @holds_with(next) }
}

// Whether it has one's clips and then the other's. Every hold is kept, and the two that meet add
// up.
pub spec fn Trail.is_join_of(self, first: Trail, next: Trail) -> Bool {
  join = first.moves.size
  @moves == first.moves + next.moves and every i in 0..@moves.size + 1 {
    @hold_at(i) == first.hold_at(i) + if i < join { 0 } else { next.hold_at(i - join) }
  }
}

// Whether it's the other with more at the end, which may begin with a hold.
pub spec fn Trail.goes_on_from(self, other: Trail) -> Bool {
  other.moves.size <= @moves.size
    and every i, move in other.moves { @moves[i] == move and @hold_at(i) == other.hold_at(i) }
}

fn Trail.holds_with(self, next: Trail) -> List<Size> {
  claim result.sum() == @holds.sum() + next.holds.sum()
  claim result.size
    == if next.holds.is_empty() { @holds.size } else { @moves.size + next.holds.size }
  claim every i, hold in result {
    hold == @hold_at(i) + if i < @moves.size { 0 } else { next.hold_at(i - @moves.size) }
  }

  first = next.holds.first() else return @holds
  var holds = padded(@holds, @moves.size + 1)
  holds[@moves.size] += first
  holds + next.holds[1..]
}

// The frame on which this trail would end, if the other were added to it.
pub fn Trail.frames_with(self, next: Trail) -> Int {
  claim if @followed_by(next) is some(both) { result == both.length() }

  @frames() + next.frames() - 1
}

// The trail as far as the key drawing at this position, with the holds on those that remain.
pub fn Trail.up_to(self, position: Size) -> Trail {
  claim result.start == @start and result.moves == @moves[..min(position, @moves.size)]
  claim result.holds == @holds[..min(position + 1, @holds.size)]
  claim every i: Size {
    result.hold_at(i) == if i <= position { @hold_at(i) } else { 0 }
  }

  Trail {
    start: @start,
    moves: @moves[..min(position, @moves.size)],
    holds: @holds[..min(Int(position) + 1, @holds.size)],
  }
}

// These clips, with the other trail's holds for as far as they go.
pub fn Trail.with_holds_of(self, other: Trail) -> Trail {
  Trail { start: @start, moves: @moves, holds: other.up_to(@moves.size).holds }
}

// What `add` makes, for proofs that have to build a trail.
pub spec fn Trail.then(self, move: Move) -> Trail {
  require move.start() == @end()

  // A proof's lists have no limit, but a Trail's do, so there has to be room for one more.
  require @moves.size < Size.max_items()

  Trail { start: @start, moves: @moves + [move], holds: @holds }
}

// Whether every one of its clips is played in one of these ways.
pub spec fn Trail.is_made_of(self, allowed: [Move]) -> Bool {
  every move in @moves { allowed.has(move) }
}

pub spec fn Trail.holds_only(self, poses: [Int]) -> Bool {
  every position in 0..@moves.size + 1 {
    @hold_at(position) == 0 or poses.has(@stance_at(position).pose)
  }
}

pub spec fn Trail.uses_clip(self, clip_id: Int) -> Bool {
  any move in @moves { move.clip.id == clip_id }
}

pub spec fn Trail.visits(self, pose: Int) -> Bool {
  @start.pose == pose or any move in @moves { move.end().pose == pose }
}
