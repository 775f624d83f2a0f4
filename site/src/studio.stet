// The open sketchbook, which is saved in the browser. Other files read it here, and change it only
// through these functions, each of which is one step for Undo.
import router
import storage
import extra/undo { History }
import widgets/toasts
import ./art/figure { Figure }
import ./rules/beats { Beat }
import ./rules/clips { Clip, Stance, all_moves }
import ./rules/connections { Connections }
import ./rules/samples
import ./rules/sketchbook { BeatRefusal, Pose, Sketchbook }
import ./rules/trail { Trail }
import ./set_aside

const undo_steps = 100

var history = History<Sketchbook>.new(max_steps: undo_steps)
var has_set_aside = set_aside.has_any()

// Earlier versions of the page saved here. It's only read, and stands in until the first change.
live saved_earlier = storage.slot("sketchbook", samples.example())

// This is the area that outlasts a killed browser.
live saved = storage.slot(
  "sketchbook",
  @saved_earlier.value,
  area: :unsent,
  on.outside_change: hear_other_tab(),
)

// Undo starts afresh, since it would otherwise erase the other tab's change.
fn hear_other_tab() {
  @history.clear()
  @has_set_aside = set_aside.has_any()
}

// While the browser refuses to save, this tab has the only copy of her latest work.
task guard_unsaved_work {
  run while @saved.has_failed

  await router.ask_before_leaving("Your latest changes couldn't be saved. Leave anyway?")
}

pub live book = @saved.value

pub live is_unreadable =
  @saved.is_unreadable or @saved.found is none and @saved_earlier.is_unreadable

pub live has_unreadable_text =
  @saved.is_unreadable or @saved_earlier.is_unreadable or @has_set_aside

// The latest saved sketchbook that couldn't be read, exactly as it was stored.
pub fn unreadable_text() -> Text? {
  @saved.read_again()
  if @saved.is_unreadable { return Storage.get(:unsent, "sketchbook") }
  if set_aside.latest(:unsent) is some(text) { return text }
  if @saved_earlier.is_unreadable { return Storage.get(:local, "sketchbook") }
  set_aside.latest(:local)
}

pub live can_undo = @history.can_undo()
pub live can_redo = @history.can_redo()

pub live poses = @book.poses
pub live clips = @book.clips
pub live trail = @book.trail
pub live moves = all_moves(@clips.values())
pub live holdable = @book.holdable_poses()
pub live here = @trail.end()
pub live beats_in_order = @book.beats.values().sorted_by(beat => beat.frame)

live pose_ids = @poses.keys()
pub live connections = Connections(@pose_ids, @moves)

// With only one pose there's nowhere else to go, and so nothing to rescue.
pub live dead_ends = if @pose_ids.size > 1 { @connections.dead_ends() } else { [] }

// A view can outlive its pose for a moment, as when another tab deletes the pose.
pub fn name_of(pose: Int) -> Text { @poses.get(pose)?.name else "A deleted pose" }
pub fn figure_of(pose: Int) -> Figure { @poses.get(pose)?.figure else Figure {} }

pub fn describe(stance: Stance) -> Text { "{name_of(stance.pose)}, facing {stance.facing.name}" }

// This tab may not have heard of another's latest save, so every change starts from here.
fn newest() -> Sketchbook {
  @saved.read_again()
  if @saved.is_unreadable and Storage.get(:unsent, "sketchbook") is some(text) {
    set_aside.make_latest(text)
    @has_set_aside = set_aside.has_any()
  }

  @book
}

fn change<R: Owned>(make_change: pure fn(edit Sketchbook) -> R) -> ignorable R {
  before = newest()
  answer = @saved.change(make_change)
  if @book != before { @history.record(before) }
  answer
}

// Also gives how many beats went from Hit to Missed. They're counted inside the change, so that
// none of another tab's are.
fn change_and_count<R: Owned>(make_change: pure fn(edit Sketchbook) -> R) -> (R, Int) {
  change(it => {
    before = copy it.trail
    answer = make_change(edit it)
    (answer, it.beats_missed_since(before))
  })
}

fn change_trail(make_change: pure fn(edit Sketchbook) -> Bool) {
  (_, missed) = change_and_count(make_change)
  if missed > 0 { warn(now_missed(missed)) }
}

pub fn undo_change() {
  var restored = newest()
  if @history.undo(edit restored) { restore(restored) }
}

pub fn redo_change() {
  var restored = newest()
  if @history.redo(edit restored) { restore(restored) }
}

// The slot's `set` would overwrite what another tab has saved since a save of this one's failed.
fn restore(book: Sketchbook) { @saved.change(it => it = copy book) }

pub fn replace_book(book: Sketchbook) { change(it => it = copy book) }

pub fn extend_trail(route: Trail) { change_trail(it => it.extend_trail(route)) }

pub fn extend_through_beats(route: Trail) {
  if not change(it => it.extend_through_beats(route)) {
    toasts.show("Your sketchbook has changed, so that route no longer fits.", kind: :warning)
  }
}

pub fn set_trail(route: Trail) { change_trail(it => it.set_trail(route)) }
pub fn start_at(stance: Stance) { set_trail(Trail(stance)) }
pub fn cut_trail(clip_count: Size) { set_trail(newest().trail.up_to(clip_count)) }
pub fn clear_trail() { start_at(newest().trail.start) }
pub fn set_hold(drawing: Size, frames: Size) { change_trail(it => it.set_hold(drawing, frames)) }

pub fn hold_until(drawing: Size, stance: Stance, frame: Int) {
  taken = change(it => it.hold_until(drawing, stance, frame)) else {
    toasts.show("Your sketchbook has changed, so that hold no longer fits.", kind: :warning)
    return
  }

  clip_count = taken.clips.with_noun("clip", "clips")
  tell(
    "Took out {clip_count}, and held {name_of(stance.pose)} until frame {frame}.",
    taken.hit_beats,
  )
}

// Only a trail with no clips can be turned round, and it keeps its hold.
pub fn turn_to(stance: Stance) { set_trail(Trail(stance).with_holds_of(newest().trail)) }

pub fn step_back() {
  clip_count = newest().trail.moves.size
  if clip_count > 0 { cut_trail(clip_count - 1) }
}

// `opened` is the beat that's being changed, or none for a new one.
pub fn save_beat(opened: Beat?, beat: Beat) -> BeatRefusal? {
  change(it => it.save_beat(opened, beat))
}

pub fn remove_beat(beat: Beat) { change(it => it.remove_beat(beat)) }

fn draw_lot() -> u32 { u32(Random.below(1 << 32)) }

// `opened` is the pose as it was when the editor was opened, or none for a new one.
pub fn save_pose(opened: Pose?, name: Str, figure: Figure, can_hold: Bool) {
  lot = draw_lot()
  change(it => it.save_pose(opened, name, figure, lot, can_hold: can_hold))
}

pub fn delete_pose(id: Int) {
  before = newest()
  clip_count = before.clips.count((_, clip) => clip.touches(id))
  along_with = if clip_count == 0 { "" } else { " and its {clip_count.with_noun("clip", "clips")}" }
  beat_count = before.beats.count((_, beat) => beat.pose == id)
  beats_too = if beat_count == 0 {
    ""
  } else {
    " Its {beat_count.with_noun("beat", "beats")} went too."
  }

  message = "Deleted {name_of(id)}{along_with}.{beats_too}"
  (is_deleted, missed) = change_and_count(it => it.remove_pose(id))
  if is_deleted { tell(message, missed, is_cut: is_cut_since(before)) }
}

// Returns false if either of the clip's poses has gone. A new clip is given its id here.
pub fn save_clip(opened: Clip?, clip: Clip) -> Bool {
  before = newest()
  lot = draw_lot()
  (id, missed) = change_and_count(it => it.save_clip(opened, clip, lot))
  if id is none { return false }
  tell("Saved {clip.name}.", missed, is_cut: is_cut_since(before))
  true
}

pub fn delete_clip(clip: Clip) {
  before = newest()
  (_, missed) = change_and_count(it => it.remove_clip(clip.id))
  tell("Deleted {clip.name}.", missed, is_cut: is_cut_since(before))
}

fn is_cut_since(before: Sketchbook) -> Bool { @trail.moves.size < before.trail.moves.size }

// Says what was done, and what it cost her, which shouldn't go unnoticed.
fn tell(done: Str, missed: Int, is_cut: Bool = false) {
  var message: Text = done
  if is_cut {
    message += " Your trail no longer joined up, so it now stops at frame {@trail.frames()}."
  }

  if missed > 0 { message += " {now_missed(missed)}" }
  if is_cut or missed > 0 { warn(message) } else { toasts.show(message) }
}

fn now_missed(count: Int) -> Text { "{count.with_noun("beat is", "beats are")} now missed." }

fn warn(message: Str) { toasts.show(message, kind: :warning, duration: 8s) }
