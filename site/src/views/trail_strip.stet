// The trail as a strip of key drawings, with the clips between them.
import icons { Icon }
import widgets/toasts
import ../state/player
import ../rules/clips { Stance }
import ../rules/trail { Trail }
import ../state/studio
import ./gif_button { GifButton }
import ./numbers { read_whole }
import ./sketch { Thumbnail }
import ./words { MoveName }

const max_typed_hold = 999

type TypedHold = Int where 0 <= it <= max_typed_hold

live key_frames = studio.trail.key_frames()

// The index of the move that's being played. There's none on the opening frame, or in a hold.
live playing = move_playing(studio.trail, @key_frames, player.index + 1)

fn move_playing(trail: Trail, key_frames: [Int], frame: Int) -> Int? {
  last_key = try key_frames.find_last_where(key => key < frame)
  if frame <= key_frames[last_key] + trail.hold_at(last_key) { none } else { last_key }
}

live seconds = F64(studio.trail.frames()) / F64(player.frame_rate)

pub view TrailStrip() {
  var shown: Trail? = none

  task show_newest {
    restart on studio.trail

    // A hold that's being typed, pressed or undone has to stay in sight.
    if replace(edit @shown, studio.trail) is some(before)
        and differ_by_a_hold(before, studio.trail) {
      return
    }

    // This is past the end of any strip, so the browser stops at the newest clip.
    Window.scroll("strip", 10_000_000, 0)
  }

  <section class="panel trail" aria-label="Your trail">
    <header>
      <h2>"Your trail"</h2>
      <p class="total">"{words.frames(studio.trail.frames())} · {@seconds.to_fixed(1)} s"</p>
      if studio.trail.is_loop() {
        <span class="badge success">{words.loops_every(studio.trail)}</span>
      }
      <TrailButtons/>
    </header>
    <ol id="strip">
      <li><KeyDrawing stance={studio.trail.start} position={0}/></li>
      for i, move in studio.trail.moves key i {
        <li>
          <div class="span" class.playing={i == @playing}>
            <MoveName move={move}/>
            <small>{words.frames(move.clip.frames)}</small>
          </div>
          <KeyDrawing stance={move.end()} position={i + 1}/>
        </li>
      }
      if studio.trail.moves.is_empty() {
        <li class="hint">"Your trail starts here. Pick a pose above, or ask for a timed route."</li>
      }
    </ol>
  </section>
}

// Undo, Redo and other tabs replace the trail without saying what they changed, so the strip has to
// tell from the two trails. "Hold until" takes clips out, and Undo puts them back, and either would
// look like new clips to scroll to. So this tries it on each trail, to see if it gives the other.
fn differ_by_a_hold(before: Trail, after: Trail) -> Bool {
  before.moves == after.moves or is_held_version(after, before) or is_held_version(before, after)
}

// Whether one press of "Hold until" makes the first trail from the other. A press changes no hold
// before its own, so only the first one that differs needs trying.
fn is_held_version(held: Trail, other: Trail) -> Bool {
  for position, hold in held.holds {
    if hold != other.hold_at(position) { return other.held_until_return(position) == held }
  }

  false
}

view TrailButtons() {
  <div class="row end">
    if studio.trail.moves.is_empty() {
      <button class="ghost small" on.click={studio.turn_round(studio.here.mirrored())}>
        <Icon name={icons.flip_vertical_2}/>
        "Start facing {studio.here.mirrored().facing.name}"
      </button>
    }
    <button
      class="ghost small"
      disabled={studio.trail.moves.is_empty()}
      on.click={studio.step_back()}
    >
      <Icon name={icons.step_back}/>"Step back"
    </button>
    <button
      class="ghost small"
      disabled={studio.trail.frames() == 1}
      on.click={studio.clear_trail()}
    >
      <Icon name={icons.eraser}/>"Clear"
    </button>
    <GifButton/>
  </div>
}

view KeyDrawing(stance: Stance, position: Size) {
  frame = @key_frames.get(position) else return
  hold = studio.trail.hold_at(position)

  <div class="key">
    <button
      id="key-{position}"
      class="plain paper"
      aria-label="Show frame {frame}: {studio.describe(stance)}"
      data-tip={studio.describe(stance)}
      on.click={player.pause_at(frame - 1)}
    >
      <span class="frame-number">
        if hold == 0 { "{frame}" } else { "{frame}–{frame + hold}" }
      </span>
      <Thumbnail stance={stance}/>
    </button>
    <label class="hold" class.held={hold > 0}>
      <span>"hold"</span>
      <input
        inputmode="numeric"
        aria-label="Extra frames to hold {studio.name_of(stance.pose)} on frame {frame}"
        value="{hold}"
        on.change={enter_hold(position, value)}
      />
    </label>
    if studio.trail.next_return(position) is some(later) and @key_frames.get(later) is some(key) {
      until = key + studio.trail.hold_at(later)
      // A double click would go on to press the next offer, which appears in the same place.
      <button
        class="small hold-until"
        on.click={if event.click_count < 2 { hold_until(position, stance, until) }}
      >
        "Hold until frame {until}"
      </button>
    }
    if position < studio.trail.moves.size {
      <button
        class="icon cut"
        aria-label="Cut the trail after frame {frame + hold}"
        data-tip="Cut the trail here"
        on.click={studio.cut_trail(position)}
      >
        <Icon name={icons.scissors}/>
      </button>
    }
  </div>
}

fn hold_until(position: Size, stance: Stance, frame: Int) {
  studio.hold_until(position, stance, frame)

  // The button goes if there's nothing more to hold until.
  if studio.trail.next_return(position) is none { Window.focus("key-{position}") }
}

fn enter_hold(position: Size, typed: Str) {
  if read_hold(typed) is some(frames) {
    studio.set_hold(position, frames)
  } else {
    toasts.show(
      "A hold is a whole number of extra frames, from 0 to {max_typed_hold}.",
      kind: :error,
    )
  }
}

fn read_hold(typed: Str) -> TypedHold? { TypedHold.of(try read_whole(typed)) }
