// The trail as a strip of key drawings, with the clips between them.
import icons { Icon }
import ../player
import ../rules/clips { Stance }
import ../studio
import ./gif_button { GifButton }
import ./sketch { Thumbnail }
import ./words { MoveName }

live key_frames = studio.trail.key_frames()

// The position of the move that's being played. It's -1 on the opening frame.
live playing = @key_frames.partition_point(frame => frame <= player.index) - 1

live seconds = F64(studio.trail.frames()) / F64(player.frame_rate)

pub view TrailStrip() {
  task show_newest {
    restart on studio.trail

    // This is past the end of any strip, so the browser stops at the newest clip.
    Window.scroll("strip", 10_000_000, 0)
  }

  <section class="panel trail" aria-label="Your trail">
    <header>
      <h2>"Your trail"</h2>
      <p class="total">"{words.frames(studio.trail.frames())} · {@seconds.to_fixed(1)} s"</p>
      if studio.trail.is_loop() {
        <span class="badge success">{words.loops_every(studio.trail)}</span>
      }
      <TrailButtons/>
    </header>
    <ol id="strip">
      <li><KeyDrawing stance={studio.trail.start} clip_count={0}/></li>
      for i, move in studio.trail.moves key i {
        <li>
          <div class="span" class.playing={i == @playing}>
            <MoveName move={move}/>
            <small>{words.frames(move.clip.frames)}</small>
          </div>
          <KeyDrawing stance={move.end()} clip_count={i + 1}/>
        </li>
      }
      if studio.trail.moves.is_empty() {
        <li class="hint">"Your trail starts here. Pick a pose above, or ask for a timed route."</li>
      }
    </ol>
  </section>
}

view TrailButtons() {
  <div class="row end">
    if studio.trail.moves.is_empty() {
      <button class="ghost small" on.click={studio.start_at(studio.here.mirrored())}>
        <Icon name={icons.flip_vertical_2}/>
        "Start facing {studio.here.mirrored().facing.name}"
      </button>
    }
    <button
      class="ghost small"
      disabled={studio.trail.moves.is_empty()}
      on.click={studio.step_back()}
    >
      <Icon name={icons.step_back}/>"Step back"
    </button>
    <button
      class="ghost small"
      disabled={studio.trail.moves.is_empty()}
      on.click={studio.cut_trail(0)}
    >
      <Icon name={icons.eraser}/>"Clear"
    </button>
    <GifButton/>
  </div>
}

// The drawing that the trail has come to after `clip_count` clips.
view KeyDrawing(stance: Stance, clip_count: Size) {
  frame = @key_frames.get(clip_count) else return

  <div class="key">
    <button
      class="plain paper"
      aria-label="Show frame {frame}: {studio.describe(stance)}"
      data-tip={studio.describe(stance)}
      on.click={player.pause_at(frame - 1)}
    >
      <span class="frame-number">"{frame}"</span>
      <Thumbnail stance={stance}/>
    </button>
    if clip_count < studio.trail.moves.size {
      <button
        class="icon cut"
        aria-label="Cut the trail after frame {frame}"
        data-tip="Cut the trail here"
        on.click={studio.cut_trail(clip_count)}
      >
        <Icon name={icons.scissors}/>
      </button>
    }
  </div>
}
