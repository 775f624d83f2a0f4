// The open sketchbook, which is saved in the browser. Other files read it here, and change it only
// through these functions, each of which is one step for Undo.
import router
import storage
import extra/undo { History }
import widgets/toasts
import ./art/figure { Figure }
import ./rules/clips { Clip, Stance, all_moves }
import ./rules/connections { Connections }
import ./rules/samples
import ./rules/sketchbook { Pose, Sketchbook }
import ./rules/trail { Trail }

const undo_steps = 100

var history = History<Sketchbook>.new(max_steps: undo_steps)

// Earlier versions of the page saved here. It's only read, and stands in until the first change.
live saved_earlier = storage.slot("sketchbook", samples.example())

// This is the area that outlasts a killed browser. Undo starts afresh after another tab's change,
// which it would otherwise erase.
live saved = storage.slot(
  "sketchbook",
  @saved_earlier.value,
  area: :unsent,
  on.outside_change: @history.clear(),
)

// While the browser refuses to save, this tab has the only copy of her latest work.
task guard_unsaved_work {
  run while @saved.has_failed

  await router.ask_before_leaving("Your latest changes couldn't be saved. Leave anyway?")
}

pub live book = @saved.value

pub live is_unreadable =
  @saved.is_unreadable or @saved.found is none and @saved_earlier.is_unreadable

pub live can_undo = @history.can_undo()
pub live can_redo = @history.can_redo()

pub live poses = @book.poses
pub live clips = @book.clips
pub live trail = @book.trail
pub live moves = all_moves(@clips.values())
pub live here = @trail.end()

live pose_ids = @poses.keys()
pub live connections = Connections(@pose_ids, @moves)

// With only one pose there's nowhere else to go, and so nothing to rescue.
pub live dead_ends = if @pose_ids.size > 1 { @connections.dead_ends() } else { [] }

// A view can outlive its pose for a moment, as when another tab deletes the pose.
pub fn name_of(pose: Int) -> Text { @poses.get(pose)?.name else "A deleted pose" }
pub fn figure_of(pose: Int) -> Figure { @poses.get(pose)?.figure else Figure {} }

pub fn describe(stance: Stance) -> Text { "{name_of(stance.pose)}, facing {stance.facing.name}" }

fn change(make_change: pure fn(edit Sketchbook)) {
  before = copy @book
  @saved.change(make_change)
  if @book != before { @history.record(before) }
}

pub fn undo_change() {
  var restored = copy @book
  if @history.undo(edit restored) { @saved.set(restored) }
}

pub fn redo_change() {
  var restored = copy @book
  if @history.redo(edit restored) { @saved.set(restored) }
}

pub fn replace_book(book: Sketchbook) { change(it => it = copy book) }

pub fn extend_trail(route: Trail) { change(it => it.extend_trail(route)) }
pub fn set_trail(route: Trail) { change(it => it.set_trail(route)) }
pub fn start_at(stance: Stance) { set_trail(Trail(stance)) }
pub fn cut_trail(clip_count: Size) { set_trail(@trail.up_to(clip_count)) }

pub fn step_back() {
  if not @trail.moves.is_empty() { cut_trail(@trail.moves.size - 1) }
}

// `opened` is the pose as it was when the editor was opened, or none for a new one.
pub fn save_pose(opened: Pose?, name: Str, figure: Figure) {
  change(it => it.save_pose(opened, name, figure))
}

pub fn delete_pose(id: Int) {
  clip_count = @clips.count((_, clip) => clip.touches(id))
  along_with = if clip_count == 0 { "" } else { " and its {clip_count.with_noun("clip", "clips")}" }
  change_and_tell("Deleted {name_of(id)}{along_with}.", it => it.remove_pose(id))
}

// Returns false if either of the clip's poses has gone. A new clip is given its id here.
pub fn save_clip(opened: Clip?, clip: Clip) -> Bool {
  if not @poses.has(clip.from.pose) or not @poses.has(clip.to.pose) { return false }
  change_and_tell("Saved {clip.name}.", it => it.save_clip(opened, clip))
  true
}

pub fn delete_clip(clip: Clip) {
  change_and_tell("Deleted {clip.name}.", it => it.remove_clip(clip.id))
}

// This is for a change that may cut the trail, which shouldn't happen unnoticed.
fn change_and_tell(message: Str, make_change: pure fn(edit Sketchbook)) {
  clips_before = @trail.moves.size
  change(make_change)
  if @trail.moves.size < clips_before {
    toasts.show(
      "{message} Your trail no longer joined up, so it now stops at frame {@trail.frames()}.",
      kind: :warning,
      duration: 8s,
    )
  } else {
    toasts.show(message)
  }
}
