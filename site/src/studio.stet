// The open sketchbook, which is saved in the browser. Other files read it here, and change it only
// through these functions, each of which is one step for Undo.
import storage
import extra/undo { History }
import ./art/figure { Figure }
import ./rules/clips { Stance, all_moves }
import ./rules/samples
import ./rules/sketchbook { Sketchbook }
import ./rules/trail { Trail }

const undo_steps = 100

var history = History<Sketchbook>.new(max_steps: undo_steps)

// Undo starts afresh after another tab's change, which it would otherwise erase.
live saved = storage.slot("sketchbook", samples.example(), on.outside_change: @history.clear())

pub live book = @saved.value
pub live is_unreadable = @saved.is_unreadable
pub live can_undo = @history.can_undo()
pub live can_redo = @history.can_redo()

pub live poses = @book.poses
pub live clips = @book.clips
pub live trail = @book.trail
pub live moves = all_moves(@clips.values())
pub live here = @trail.end()

// A view can outlive its pose for a moment, as when another tab deletes the pose.
pub fn name_of(pose: Int) -> Text { @poses.get(pose)?.name else "A deleted pose" }
pub fn figure_of(pose: Int) -> Figure { @poses.get(pose)?.figure else Figure {} }

pub fn describe(stance: Stance) -> Text { "{name_of(stance.pose)}, facing {stance.facing.name}" }

fn change(make_change: pure fn(edit Sketchbook)) {
  before = copy @book
  @saved.change(make_change)
  if @book != before { @history.record(before) }
}

pub fn undo_change() {
  var restored = copy @book
  if @history.undo(edit restored) { @saved.set(restored) }
}

pub fn redo_change() {
  var restored = copy @book
  if @history.redo(edit restored) { @saved.set(restored) }
}

pub fn extend_trail(route: Trail) { change(it => it.extend_trail(route)) }
pub fn set_trail(route: Trail) { change(it => it.set_trail(route)) }
pub fn start_at(stance: Stance) { set_trail(Trail(stance)) }
pub fn cut_trail(clip_count: Size) { set_trail(@trail.up_to(clip_count)) }

pub fn step_back() {
  if not @trail.moves.is_empty() { cut_trail(@trail.moves.size - 1) }
}
