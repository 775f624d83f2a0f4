// A figure whose joints can be dragged, or turned with the arrow keys.
import ../art/drawing { around_hips, hip_height, Drawing }
import ../art/figure { Bone, Figure, Point }
import ./sketch { StickFigure }

// The hips stay still while a joint is dragged, and it's the floor that moves to meet the feet.
const corner = Point { x: -140.0, y: -120.0 }
const side = 280.0
const degrees_a_key = 5

// `original` is drawn faintly underneath, as on a light table.
pub view FigureEditor(edit figure: Figure, original: Figure) {
  var held: (Int, Bone)? = none
  live skeleton = @figure.skeleton()

  fn drag(event: PointerEvent) {
    (pointer, bone) = @held else return
    if pointer != event.id { return }
    at = corner + Point { x: event.x, y: event.y } * (side / event.width)
    direction = (at - @skeleton.base(bone)).direction()
    @figure.aim(bone, direction)
  }

  fn press(bone: Bone, event: KeyEvent) {
    degrees = if event.shift { 1 } else { degrees_a_key }
    match event.key {
      "ArrowRight" | "ArrowUp" => @figure.turn(bone, degrees)
      "ArrowLeft" | "ArrowDown" => @figure.turn(bone, -degrees)
      else => return
    }

    event.prevent_default()
  }

  <div class="paper sheet">
    <svg
      viewBox="{corner.x} {corner.y} {side} {side}"
      role="group"
      aria-label="The figure's joints"
      on.pointermove={drag(event)}
      on.pointerup={@held = none}
      on.pointercancel={@held = none}
    >
      <path class="floor" d="M{corner.x} {(hip_height(@figure) + 4.0).to_fixed(1)}h{side}"/>
      <StickFigure class="onion" opacity="0.3" drawing={around_hips(original.skeleton())}/>
      <StickFigure drawing={around_hips(@skeleton)}/>
      for bone in Bone.all {
        <circle
          class="joint"
          class.held={@held?.1 == bone}
          cx={@skeleton.tip(bone).x.to_fixed(1)}
          cy={@skeleton.tip(bone).y.to_fixed(1)}
          r={if bone == :neck { 19.0 } else { 6.5 }}
          tabindex="0"
          role="slider"
          aria-label={bone.tip}
          aria-valuemin={bone.least}
          aria-valuemax={bone.least + 359}
          aria-valuenow={@figure.bends[Int(bone)]}
          on.pointerdown={if event.button == 0 { @held = (event.id, bone) }}
          on.pointermove={}
          on.keydown={press(bone, event)}
        />
      }
    </svg>
  </div>
}
