// Everything that the animator has made: her poses, the clips between them, her trail and its
// beats.
import json { Json }
import ./beats { Beat, lands }
import ./clips { Clip, Move, Stance, all_moves }
import ./connections { are_among }
import ./goal { Goal, RouteFrames }
import ../art/figure { Figure }
import ./shot { Shot }
import ./trail { Trail }

// `can_hold` is leave for a route to hold the pose. She can hold any pose by hand.
pub data Pose is Json { key id: Int, name: Text, figure: Figure, can_hold: Bool = true }

pub type Sketchbook {
  pub readonly poses: Map<Int, Pose>,
  pub readonly clips: Map<Int, Clip>,
  pub readonly trail: Trail,
  // Each is under its frame, so no frame has two.
  pub readonly beats: Map<Int, Beat> = Map(),
}
  claim every id, pose in @poses { pose.id == id }
  claim every id, clip in @clips {
    clip.id == id and @poses.has(clip.from.pose) and @poses.has(clip.to.pose)
  }
  claim @poses.has(@trail.start.pose)
  // The trail plays each clip as it is now, so it never relies on a permission that has gone.
  claim is_current(@trail, @clips)
  claim every frame, beat in @beats { beat.frame == frame and @poses.has(beat.pose) }
  // Changing the trail or a clip never moves or removes a beat.
  claim every method except [save_beat, remove_beat, remove_pose] { identical(@beats, old @beats) }

pub Sketchbook is Json

fn is_current(trail: Trail, clips: Map<Int, Clip>) -> Bool {
  claim result
    == every move in trail.moves { clips.has(move.clip.id) and clips[move.clip.id] == move.clip }

  trail.moves.all(move => clips.get(move.clip.id) == move.clip)
}

// A sketchbook always has a pose, since the trail has to start somewhere.
pub fn Sketchbook.new(first: Pose) -> Sketchbook {
  var poses = Map<Int, Pose>()
  poses[first.id] = first
  Sketchbook { poses, clips: Map(), trail: Trail(Stance { pose: first.id, facing: :right }) }
}

// An editor or another tab may still hold the id of something that has gone, which Undo leaves no
// trace of. So the search starts from `lot`, a number that the caller draws at random.
fn unused_id<T>(taken: Map<Int, T>, lot: u32) -> Int {
  claim not taken.has(result) and (taken.has(Int(lot)) or result == lot)

  var id: Int = lot
  while taken.has(id) { id += 1 }
  id
}

// Saves a pose from the editor, which `opened` an old one or none. Another tab may since have
// changed or deleted that one, and then this is added as a new pose.
pub fn Sketchbook.save_pose(
  edit self,
  opened: Pose?,
  name: Str,
  figure: Figure,
  lot: u32,
  can_hold: Bool = true,
) -> ignorable Int {
  claim @poses.get(result) is some(saved) and saved.name == name and saved.figure == figure
  claim @poses[result].can_hold == can_hold
  claim if opened is some(pose) and (old @poses).get(pose.id) == pose {
    result == pose.id
  } else {
    @poses.size == old @poses.size + 1
  }

  // Nothing is overwritten but the very pose that she was looking at.
  claim every id, pose in old @poses { pose == opened or @poses.get(id) == pose }
  claim identical(@clips, old @clips) and @trail == old @trail

  id = if opened is some(pose) and @poses.get(pose.id) == pose {
    pose.id
  } else {
    unused_id(@poses, lot)
  }

  @put_pose(Pose { id, name, figure, can_hold })
  id
}

// The same for a clip, whose own id is ignored. It's none if either of its poses is gone.
pub fn Sketchbook.save_clip(edit self, opened: Clip?, clip: Clip, lot: u32) -> ignorable Int? {
  claim (result is not none) == (@poses.has(clip.from.pose) and @poses.has(clip.to.pose))
  claim if result is some(id) {
    @clips.get(id) == Clip { ..clip, id }
  } else {
    identical(self, old self)
  }

  claim if result is some(id) {
    if opened is some(was) and (old @clips).get(was.id) == was {
      id == was.id
    } else {
      @clips.size == old @clips.size + 1 and @trail == old @trail
    }
  }

  // Nothing is overwritten but the very clip that she was looking at.
  claim every id, other in old @clips { other == opened or @clips.get(id) == other }
  claim identical(@poses, old @poses) and is_replay(@trail, old @trail, @clips)

  id = if opened is some(was) and @clips.get(was.id) == was {
    was.id
  } else {
    unused_id(@clips, lot)
  }

  if @put_clip(Clip { ..clip, id }) { id } else { none }
}

// Adds a pose, or replaces the one that has its id.
pub fn Sketchbook.put_pose(edit self, pose: Pose) {
  claim @poses.get(pose.id) == pose
  claim every other: Int {
    other == pose.id or @poses.get(other) == (old @poses).get(other)
  }

  claim identical(@clips, old @clips) and @trail == old @trail

  @poses[pose.id] = pose
}

// Removes a pose with its clips and beats. Returns false, and does nothing, if it's the only one.
pub fn Sketchbook.remove_pose(edit self, id: Int) -> ignorable Bool {
  claim result == any other, _ in old @poses { other != id }
  claim if result { not @poses.has(id) } else { identical(self, old self) }

  // No other pose is lost, and nor is any clip between other poses.
  claim every other, pose in old @poses { other == id or @poses.get(other) == pose }
  claim every clip_id, clip in old @clips { clip.touches(id) or @clips.get(clip_id) == clip }
  claim every other, _ in @poses { (old @poses).has(other) }
  claim every clip_id, clip in @clips { (old @clips).get(clip_id) == clip }

  // Its beats go with it, and no others.
  claim every frame, beat in old @beats { beat.pose == id or @beats.get(frame) == beat }
  claim every frame, beat in @beats { (old @beats).get(frame) == beat }

  // The trail is kept as far as the move that first leads to that pose.
  claim if not old @trail.visits(id) { @trail == old @trail }
  claim if old @trail.start.pose != id { is_replay(@trail, old @trail, @clips) }
  claim if result and old @trail.start.pose == id { @trail.moves.is_empty() }

  survivor = @poses.keys().first_where(other => other != id) else return false
  @poses.retain((other, _) => other != id)
  @clips.retain((_, clip) => not clip.touches(id))
  @beats.retain((_, beat) => beat.pose != id)

  // Each clip that's left still has its poses. The proof is slow to find that out for itself.
  prove every _, clip in @clips {
    (old @poses).has(clip.from.pose) and (old @poses).has(clip.to.pose) and not clip.touches(id)
  }

  prove every other, _ in old @poses { other == id or @poses.has(other) }

  if @trail.start.pose == id { @trail = Trail(Stance { pose: survivor, facing: :right }) }
  @trail = replayed(@trail, @clips)
  true
}

// Adds a clip, or replaces the one that has its id. Returns false if either of its poses is gone.
pub fn Sketchbook.put_clip(edit self, clip: Clip) -> ignorable Bool {
  claim result == (@poses.has(clip.from.pose) and @poses.has(clip.to.pose))
  claim if result { @clips.get(clip.id) == clip } else { identical(self, old self) }
  claim every other: Int {
    other == clip.id or @clips.get(other) == (old @clips).get(other)
  }

  claim identical(@poses, old @poses)
  claim if not old @trail.uses_clip(clip.id) { @trail == old @trail }
  claim is_replay(@trail, old @trail, @clips)

  // Renaming or retiming a clip, or allowing more, never costs her any of the trail.
  claim if (old @clips).get(clip.id) is some(was) and clip.can_stand_in_for(was) {
    @trail.moves.size == old @trail.moves.size
  }

  if not @poses.has(clip.from.pose) or not @poses.has(clip.to.pose) { return false }
  @clips[clip.id] = clip
  @trail = replayed(@trail, @clips)
  true
}

pub fn Sketchbook.remove_clip(edit self, id: Int) {
  claim not @clips.has(id)
  claim every other: Int { other == id or @clips.get(other) == (old @clips).get(other) }
  claim identical(@poses, old @poses)
  claim if not old @trail.uses_clip(id) { @trail == old @trail }
  claim is_replay(@trail, old @trail, @clips)

  @clips.retain((other, _) => other != id)
  @trail = replayed(@trail, @clips)
}

// Returns false, and does nothing, if the trail has a pose or a clip that isn't in the sketchbook.
pub fn Sketchbook.set_trail(edit self, trail: Trail) -> ignorable Bool {
  claim result == (@poses.has(trail.start.pose) and is_current(trail, @clips))
  claim @trail == if result { trail } else { old @trail }
  claim identical(@poses, old @poses) and identical(@clips, old @clips)

  if not @poses.has(trail.start.pose) or not is_current(trail, @clips) { return false }
  @trail = trail
  true
}

// Returns false, and does nothing, unless the route starts where the trail ends and plays the clips
// as they are now.
pub fn Sketchbook.extend_trail(edit self, route: Trail) -> ignorable Bool {
  claim result == (route.start == old @trail.end() and is_current(route, @clips))
  claim identical(@poses, old @poses) and identical(@clips, old @clips)
  claim @trail.start == old @trail.start
  claim @trail.moves == if result { old @trail.moves + route.moves } else { old @trail.moves }
  claim if result { (old @trail).followed_by(route) == @trail } else { @trail == old @trail }

  @set_trail(@trail.followed_by(route) else return false)
}

// She may hold any key drawing by hand. Returns false, and does nothing, if there's no such one.
pub fn Sketchbook.set_hold(edit self, position: Size, frames: Size) -> ignorable Bool {
  claim result == (position <= @trail.moves.size)
  claim if result { @trail.hold_at(position) == frames } else { @trail == old @trail }
  claim every other: Size {
    other == position or @trail.hold_at(other) == (old @trail).hold_at(other)
  }

  claim @trail.start == old @trail.start and @trail.moves == old @trail.moves
  claim identical(@poses, old @poses) and identical(@clips, old @clips)

  @trail.set_hold(position, frames)
}

// Holds a key drawing until its next return, whether or not its pose is ticked. It does nothing
// unless that holds this stance until this frame, which another tab's change may have prevented.
pub fn Sketchbook.hold_until(edit self, position: Size, stance: Stance, frame: Int) -> Bool {
  spec before = old @trail
  claim result
    == (before.next_return(position) is some(later)
      and before.stance_at(position) == stance
      and before.last_frame(later) == frame)
  claim if result { before.held_until_return(position) == @trail } else { @trail == before }
  claim identical(@poses, old @poses) and identical(@clips, old @clips)

  // Its cost counts every clip that went, and every beat that's no longer hit.
  claim if result {
    cost = @cost_since(before)
    cost.lost_clips == before.moves.size - @trail.moves.size
      and cost.missed_beats == @beats.values().count(beat => {
        lands(before, beat.frame, beat.goal()) and not lands(@trail, beat.frame, beat.goal())
      })
  }

  // It costs her no beat outside the hold, and no beat comes to be hit.
  claim if result {
    every _, beat in @beats {
      lands(@trail, beat.frame, beat.goal())
        == (lands(before, beat.frame, beat.goal())
          and not (before.key_frame(position) < beat.frame <= frame))
    }
  }

  held = @trail.held_until_return(position) else return false
  if held.stance_at(position) != stance or held.up_to(position).frames() != frame { return false }
  prove every _, beat in @beats {
    lands(held, beat.frame, beat.goal())
      == (lands(@trail, beat.frame, beat.goal())
        and not (@trail.key_frame(position) < beat.frame <= frame))
  } by {
    if @trail.next_return(position) is some(later) {
      beats.lands_when_held(held, @trail, position, later, beat.frame, beat.goal())
    }
  }

  @trail = held
  true
}

// What a change cost her: how many fewer clips the trail has, and how many beats went from Hit to
// Missed. A beat that's now Ahead isn't Missed.
pub data Cost { lost_clips: Int, missed_beats: Int }

// `before` is the trail as it was before the change.
pub fn Sketchbook.cost_since(self, before: Trail) -> Cost {
  claim result.lost_clips == max(before.moves.size - @trail.moves.size, 0)
  claim result.missed_beats == @beats.values().count(beat => {
    lands(before, beat.frame, beat.goal())
      and not lands(@trail, beat.frame, beat.goal())
      and beat.frame <= @trail.length()
  })

  // Many changes leave the trail alone, and then the beats needn't be gone through.
  if before == @trail { return Cost { lost_clips: 0, missed_beats: 0 } }
  Cost {
    lost_clips: max(before.moves.size - @trail.moves.size, 0),
    missed_beats: @beats.values()
      .count(beat => beat.status(before) == :hit and beat.status(@trail) == :missed),
  }
}

pub type BeatRefusal = frame_taken | pose_gone

// Adds a beat, in place of the one that was `opened` if that's still there.
pub fn Sketchbook.save_beat(edit self, opened: Beat?, beat: Beat) -> BeatRefusal? {
  spec is_taken = (old @beats).get(beat.frame) is some(other) and other != opened
  claim (result is none) == (@poses.has(beat.pose) and not is_taken)
  claim if result is none { @beats.get(beat.frame) == beat } else { identical(self, old self) }

  // The one that she opened goes, and no other comes, goes or changes.
  claim every frame: Int {
    if result is none and frame != beat.frame {
      @beats.get(frame)
        == if (old @beats).get(frame) == opened { none } else { (old @beats).get(frame) }
    }
  }

  claim identical(@poses, old @poses) and identical(@clips, old @clips) and @trail == old @trail

  if not @poses.has(beat.pose) { return :pose_gone }
  if @beats.get(beat.frame) is some(other) and other != opened { return :frame_taken }
  if opened is some(was) { @remove_beat(was) }
  @beats[beat.frame] = beat
  none
}

// It does nothing if another beat has taken that one's frame.
pub fn Sketchbook.remove_beat(edit self, beat: Beat) {
  claim every frame: Int {
    @beats.get(frame)
      == if (old @beats).get(frame) == beat { none } else { (old @beats).get(frame) }
  }

  claim identical(@poses, old @poses) and identical(@clips, old @clips) and @trail == old @trail

  @beats.retain((_, other) => other != beat)
}

pub fn Sketchbook.holdable_poses(self) -> List<Int> {
  claim every id: Int {
    result.has(id) == (@poses.get(id) is some(pose) and pose.can_hold)
  }

  @poses.keys().filter(id => @poses[id].can_hold)
}

// What a route through the beats has to do. It's none if no beat is ahead.
pub fn Sketchbook.beats_ahead(self) -> Shot? {
  claim (result is none) == every frame, _ in @beats { frame <= @trail.length() }
  claim if result is some(shot) {
    shot.start == @trail.end()
      and shot.first_frame == @trail.length()
      and (every move: Move {
        shot.moves.has(move) == (@clips.get(move.clip.id) == move.clip)
      })
      and (every id: Int {
        shot.holdable.has(id) == (@poses.get(id) is some(pose) and pose.can_hold)
      })
      and every frame: RouteFrames { shot.cues.get(frame) == @beats.get(frame)?.goal() }
  }

  last_frame = @trail.frames()
  if not @beats.any((frame, _) => frame > last_frame) { return none }
  var cues = Map<RouteFrames, Goal>()
  for _, beat in @beats { cues[beat.frame] = beat.goal() }
  Shot {
    start: @trail.end(),
    first_frame: last_frame,
    moves: all_moves(@clips.values()),
    holdable: @holdable_poses(),
    cues,
  }
}

// Adds a route as `extend_trail` does, but only if it hits every beat that's ahead. One that was
// found before another tab's change may not.
pub fn Sketchbook.extend_through_beats(edit self, route: Trail) -> Bool {
  spec last_frame = old @trail.length()
  claim result == (old self).takes_through_beats(route)
  claim if result { (old @trail).followed_by(route) == @trail } else { @trail == old @trail }
  claim identical(@poses, old @poses) and identical(@clips, old @clips)

  // Every beat that was ahead is hit, and the others say what they did.
  claim if result {
    every frame, beat in @beats {
      lands(@trail, frame, beat.goal())
        == (frame > last_frame or lands(old @trail, frame, beat.goal()))
    }
  }

  both = @trail.followed_by(route) else return false
  prove every frame, beat in @beats {
    lands(both, frame, beat.goal())
      == if frame <= last_frame {
        lands(@trail, frame, beat.goal())
      } else {
        lands(route, frame - last_frame + 1, beat.goal())
      }
  } by {
    beats.lands_when_joined(@trail, route, both, frame, beat.goal())
  }

  if @beats.any((_, beat) => beat.status(@trail) == :ahead and beat.status(both) != :hit) {
    return false
  }

  @set_trail(both)
}

pub spec fn Sketchbook.takes_through_beats(self, route: Trail) -> Bool {
  route.start == @trail.end() and is_current(route, @clips) and every frame, beat in @beats {
    frame <= @trail.length() or lands(route, frame - @trail.length() + 1, beat.goal())
  }
}

// The search looks among just the routes that would be added, and that hold only ticked poses.
pub proof fn search_suits_the_beats(book: Sketchbook, route: Trail) {
  claim if book.beats_ahead() returns some(ahead) {
    ahead.is_met_by(route) == (book.takes_through_beats(route) and route.holds_only(ahead.holdable))
  }
}

// The page searches a sketchbook's moves. They meet what Connections requires, and a route that's
// made of them is never refused as out of date.
pub proof fn moves_suit_the_sketchbook(book: Sketchbook, route: Trail) {
  spec moves = all_moves(book.clips.values())
  claim are_among(moves, book.poses.keys())
  claim if route.is_made_of(moves) { is_current(route, book.clips) }
}

// Whether `after` makes the same moves as `before`, up to the first that no longer fits these
// clips, and has the same holds on the key drawings that remain.
pub spec fn is_replay(after: Trail, before: Trail, clips: Map<Int, Clip>) -> Bool {
  after.start == before.start
    and begins_with(before, after)
    and after.holds == before.up_to(after.moves.size).holds
    and if before.moves.get(after.moves.size) is some(next) { not fits(next, after.end(), clips) }
}

// A move's clip may have been changed in between, so only its id is compared.
spec fn begins_with(whole: Trail, part: Trail) -> Bool {
  part.moves.size <= whole.moves.size and every i, move in part.moves {
    was = whole.moves[i]
    move.clip.id == was.clip.id
      and move.is_reversed == was.is_reversed
      and move.is_mirrored == was.is_mirrored
  }
}

// Whether the move's clip is still there, and can still be played that way from this stance.
spec fn fits(move: Move, stance: Stance, clips: Map<Int, Clip>) -> Bool {
  clips.get(move.clip.id) is some(clip)
    and clip.played(is_reversed: move.is_reversed, is_mirrored: move.is_mirrored) is some(again)
    and again.start() == stance
}

// Plays a trail again with the clips as they are now, and stops at the first that no longer fits.
fn replayed(trail: Trail, clips: Map<Int, Clip>) -> Trail {
  require every id, clip in clips { clip.id == id }
  claim is_replay(result, trail, clips) and is_current(result, clips)

  // A trail whose clips haven't changed loses nothing.
  claim if is_current(trail, clips) { result == trail }

  var again = Trail(trail.start)
  for at, move in trail.moves {
    invariant again.moves.size == at and begins_with(trail, again)

    // With no clip changed, each move so far has been played again just as it was.
    invariant if is_current(trail, clips) { again.moves == trail.moves[..at] }

    clip = clips.get(move.clip.id) else break
    updated = clip.played(is_reversed: move.is_reversed, is_mirrored: move.is_mirrored) else break
    if not again.add(updated) { break }
  }

  again.with_holds_of(trail)
}
