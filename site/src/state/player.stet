// Plays the trail.
import ../art/film
import ../rules/trail { Trail }
import ./studio

pub const frame_rates = [6, 12, 24]

pub var frame_rate = 12
pub var is_playing = not Window.matches_media("(prefers-reduced-motion: reduce)")
var wanted_index = 0

pub live frames = film.frames_of(studio.trail, studio.poses)

// The frame that's showing, counted from 0. People see it counted from 1.
pub live index = min(@wanted_index, @frames.size - 1)

pub fn toggle() { @is_playing = not @is_playing }
pub fn set_frame_rate(rate: Int) { @frame_rate = rate }

pub fn pause_at(index: Int) {
  @is_playing = false
  @wanted_index = index.clamp(0, @frames.size - 1)
}

task play {
  run while @is_playing and @frames.size > 1
  restart on @frame_rate, studio.trail

  // Each frame is timed from when the last was due, so that slow drawing doesn't add up.
  var due = Clock.monotonic()
  loop {
    due = max(due + 1s / @frame_rate, Clock.monotonic())
    await sleep(due - Clock.monotonic())
    @wanted_index = (@index + 1) % film.cycle_length(studio.trail)
  }
}

var followed: Trail = studio.trail

// Whatever has just been added plays at once. While paused, the stage shows the current pose.
task follow_trail {
  restart on studio.trail

  before = replace(edit @followed, studio.trail)
  if before == studio.trail { return }
  @wanted_index = if not @is_playing {
    @frames.size - 1
  } else if has_only_grown(studio.trail, before) {
    before.frames() - 1
  } else {
    0
  }
}

// What's added may begin by holding the key drawing that was last, so that hold isn't compared.
fn has_only_grown(trail: Trail, before: Trail) -> Bool {
  trail.start == before.start
    and trail.moves.starts_with(before.moves)
    and trail.key_frames().starts_with(before.key_frames())
}
