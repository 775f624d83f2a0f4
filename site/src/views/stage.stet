// The stage on which the trail plays, and its controls.
import icons { Icon }
import ../art/figure { Point }
import ../art/film { Frame, floor_depth }
import ../art/svg
import ../state/player
import ./sketch { StickFigure }

const onion_skins = 2

pub view Player() {
  var shows_onion_skin = true
  live is_moving = player.is_playing and player.frames.size > 1

  <section class="panel player" aria-label="Player">
    <Stage frames={player.frames} index={player.index} shows_onion_skin={@shows_onion_skin}/>
    <div class="transport">
      <button
        class="primary icon"
        aria-label={if @is_moving { "Pause" } else { "Play" }}
        disabled={player.frames.size == 1}
        on.click={player.toggle()}
      >
        <Icon name={if @is_moving { icons.pause } else { icons.play }}/>
      </button>
      <input
        type="range"
        aria-label="Frame"
        min="1"
        max={player.frames.size}
        value={player.index + 1}
        on.pointerdown={player.pause_at(player.index)}
        on.input={player.pause_at(value - 1)}
      />
      <select
        aria-label="Frame rate"
        value={player.frame_rate}
        on.change={player.set_frame_rate(value)}
      >
        for rate in player.frame_rates { <option value={rate}>"{rate} fps"</option> }
      </select>
      <button
        class="ghost icon"
        aria-label="Onion skin"
        data-tip="Onion skin"
        aria-pressed={@shows_onion_skin}
        on.click={@shows_onion_skin = not @shows_onion_skin}
      >
        <Icon name={icons.layers}/>
      </button>
    </div>
  </section>
}

pub view Stage(frames: [Frame], index: Int, shows_onion_skin: Bool = true) {
  live top = -film.headroom(frames).ceil()
  live height = floor_depth - @top
  live half_width = (@height * 0.84).round()

  frame = frames.get(index) else return
  skins = if shows_onion_skin { min(onion_skins, index) } else { 0 }

  <svg
    class="stage paper"
    viewBox="{-@half_width} {@top} {2.0 * @half_width} {@height}"
    role="img"
    aria-label="The animation"
  >
    <path class="floor" d={svg.path(film.floor(frame.x, @half_width))}/>
    for age in reverse 1..=skins {
      earlier = frames[index - age]
      <StickFigure
        class="onion"
        opacity={0.5 / F64(age)}
        drawing={earlier.drawing.placed(Point { x: earlier.x - frame.x })}
      />
    }
    <StickFigure class="actor" drawing={frame.drawing}/>
    <text class="counter" x={@half_width - 10.0} y={@top + 22.0}>
      "{index + 1} / {frames.size}"
    </text>
  </svg>
}
