// The open sketchbook. The views read it here, and change it only through these functions, each of
// which is one step for Undo.
import ../art/figure { Figure }
import ../rules/beats { Beat }
import ../rules/clips { Clip, Stance, all_moves }
import ../rules/connections { Connections }
import ../rules/sketchbook { BeatRefusal, Cost, Pose, Sketchbook }
import ../rules/trail { Trail }
import ./history
import ./messages
import ./saving { newest }

pub live book = saving.book
pub live poses = @book.poses
pub live clips = @book.clips
pub live trail = @book.trail
pub live moves = all_moves(@clips.values())
pub live holdable = @book.holdable_poses()
pub live here = @trail.end()
pub live beats_in_order = @book.beats.values().sorted_by(beat => beat.frame)

live pose_ids = @poses.keys()
pub live connections = Connections(@pose_ids, @moves)

// With only one pose there's nowhere else to go, and so nothing to rescue.
pub live dead_ends = if @pose_ids.size > 1 { @connections.dead_ends() } else { [] }

// A view can outlive its pose for a moment, as when another tab deletes the pose.
pub fn name_of(pose: Int) -> Text { @poses.get(pose)?.name else "A deleted pose" }
pub fn figure_of(pose: Int) -> Figure { @poses.get(pose)?.figure else Figure {} }

pub fn describe(stance: Stance) -> Text { "{name_of(stance.pose)}, facing {stance.facing.name}" }

data Changed<R> { answer: R, cost: Cost }

// Every change is made through this. One that can cut the trail or cost her a beat then passes its
// cost to `messages`.
fn change<R: Owned>(make_change: pure fn(edit Sketchbook) -> R) -> ignorable Changed<R> {
  before = newest()

  // The cost is counted inside the change, so that none of it is another tab's doing.
  changed = saving.save_change(it => {
    earlier = copy it.trail
    answer = make_change(edit it)
    Changed { answer, cost: it.cost_since(earlier) }
  })

  if @book != before { history.record(before) }
  changed
}

pub fn undo_change() {
  if history.back_from(newest()) is some(book) { saving.restore(book) }
}

pub fn redo_change() {
  if history.forward_from(newest()) is some(book) { saving.restore(book) }
}

// The beats are replaced too, so there's nothing to say of them.
pub fn replace_book(book: Sketchbook) { change(it => it = copy book) }

pub fn extend_trail(route: Trail) {
  messages.changed_trail(change(it => it.extend_trail(route)).cost)
}

// This route is added only if it costs no beat.
pub fn extend_through_beats(route: Trail) {
  if not change(it => it.extend_through_beats(route)).answer { messages.no_longer_fits("route") }
}

pub fn set_trail(route: Trail) {
  messages.changed_trail(change(it => it.set_trail(route)).cost)
}

pub fn start_at(stance: Stance) { set_trail(Trail(stance)) }
pub fn cut_trail(position: Size) { set_trail(newest().trail.up_to(position)) }
pub fn clear_trail() { start_at(newest().trail.start) }

pub fn set_hold(position: Size, frames: Size) {
  messages.changed_trail(change(it => it.set_hold(position, frames)).cost)
}

pub fn hold_until(position: Size, stance: Stance, frame: Int) {
  changed = change(it => it.hold_until(position, stance, frame))
  if changed.answer {
    messages.held_until(name_of(stance.pose), frame, changed.cost)
  } else {
    messages.no_longer_fits("hold")
  }
}

// Only a trail with no clips can be turned round, and it keeps its hold.
pub fn turn_round(stance: Stance) { set_trail(Trail(stance).with_holds_of(newest().trail)) }

pub fn step_back() {
  last = newest().trail.moves.size
  if last > 0 { cut_trail(last - 1) }
}

// `opened` is the beat that's being changed, or none for a new one.
pub fn save_beat(opened: Beat?, beat: Beat) -> BeatRefusal? {
  change(it => it.save_beat(opened, beat)).answer
}

pub fn remove_beat(beat: Beat) { change(it => it.remove_beat(beat)) }

fn draw_lot() -> u32 { u32(Random.below(1 << 32)) }

// `opened` is the pose as it was when the editor was opened, or none for a new one.
pub fn save_pose(opened: Pose?, name: Str, figure: Figure, can_hold: Bool) {
  lot = draw_lot()
  change(it => it.save_pose(opened, name, figure, lot, can_hold: can_hold))
}

pub fn delete_pose(id: Int) {
  before = newest()
  name = name_of(id)
  clip_count = before.clips.count((_, clip) => clip.touches(id))
  beat_count = before.beats.count((_, beat) => beat.pose == id)
  changed = change(it => it.remove_pose(id))
  if changed.answer {
    messages.deleted_pose(name, clip_count, beat_count, changed.cost, @trail)
  }
}

// Returns false if either of the clip's poses has gone. A new clip is given its id here.
pub fn save_clip(opened: Clip?, clip: Clip) -> Bool {
  lot = draw_lot()
  changed = change(it => it.save_clip(opened, clip, lot))
  if changed.answer is none { return false }
  messages.saved_clip(clip.name, changed.cost, @trail)
  true
}

pub fn delete_clip(clip: Clip) {
  changed = change(it => it.remove_clip(clip.id))
  messages.deleted_clip(clip.name, changed.cost, @trail)
}
