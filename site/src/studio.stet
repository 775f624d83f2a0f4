// The open sketchbook. Other files read it here, and change it only through these functions.
import ./art/figure { Figure }
import ./rules/clips { Stance, all_moves }
import ./rules/samples
import ./rules/trail { Trail }

pub var book = samples.example()

pub live poses = @book.poses
pub live clips = @book.clips
pub live trail = @book.trail
pub live moves = all_moves(@clips.values())
pub live here = @trail.end()

// A view can outlive its pose for a moment, as when another tab deletes the pose.
pub fn name_of(pose: Int) -> Text { @poses.get(pose)?.name else "A deleted pose" }
pub fn figure_of(pose: Int) -> Figure { @poses.get(pose)?.figure else Figure {} }

pub fn describe(stance: Stance) -> Text { "{name_of(stance.pose)}, facing {stance.facing.name}" }

pub fn extend_trail(route: Trail) { @book.extend_trail(route) }
pub fn set_trail(route: Trail) { @book.set_trail(route) }
pub fn start_at(stance: Stance) { set_trail(Trail(stance)) }
pub fn cut_trail(clip_count: Size) { set_trail(@trail.up_to(clip_count)) }

pub fn step_back() {
  if not @trail.moves.is_empty() { cut_trail(@trail.moves.size - 1) }
}
