// A figure whose joints can be dragged, or turned with the arrow keys.
import ../art/drawing { around_hips, hip_height, Drawing }
import ../art/figure { Bone, Figure, Point }
import ../art/joints { Dots, Spot }
import ./sketch { StickFigure }

// The hips stay still while a joint is dragged, and it's the floor that moves to meet the feet.
const corner = Point { x: -140.0, y: -120.0 }
const side = 280.0
const degrees_a_key = 5

// The head's dot covers the whole head, so that she can drag it from anywhere.
const head_dot_radius = 19.0
const dot_radius = 6.5

// `original` is drawn faintly underneath, as on a light table.
pub view FigureEditor(edit figure: Figure, original: Figure) {
  var dragged: (Int, Bone)? = none
  var pointer_at = Point {}
  live skeleton = @figure.skeleton()
  live dots = Dots(@figure)

  // Dots overlap, so the browser only says whether the pointer is on one, and this says which.
  live nearest = @dots.nearest(Spot.at(@pointer_at))

  fn start_drag(event: PointerEvent) {
    @pointer_at = place_of(event)
    if event.button == 0 and not event.target_is_self { @dragged = (event.id, @nearest) }
  }

  // This waits until the browser has focused the dot that's on top. Getting in ahead of that would
  // draw the keyboard's focus ring.
  fn give_focus(bone: Bone) {
    await sleep(0s)
    Window.focus("joint-{bone.name}")
  }

  fn drag(event: PointerEvent) {
    @pointer_at = place_of(event)
    (pointer, bone) = @dragged else return
    if pointer != event.id { return }
    direction = (@pointer_at - @skeleton.base(bone)).direction()
    @figure.aim(bone, direction)
  }

  fn press(bone: Bone, event: KeyEvent) {
    degrees = if event.shift { 1 } else { degrees_a_key }
    match event.key {
      "ArrowRight" | "ArrowUp" => @figure.turn(bone, degrees)
      "ArrowLeft" | "ArrowDown" => @figure.turn(bone, -degrees)
      else => return
    }

    event.prevent_default()
  }

  <div class="paper sheet">
    <svg
      viewBox="{corner.x} {corner.y} {side} {side}"
      role="group"
      aria-label="The figure's joints"
      on.pointerdown={start_drag(event)}
      on.pointermove={drag(event)}
      on.pointerup={@dragged = none}
      on.pointercancel={@dragged = none}
    >
      // A press goes through these, so its target is either a dot or the paper itself.
      <g pointer-events="none">
        <path class="floor" d="M{corner.x} {(hip_height(@figure) + 4.0).to_fixed(1)}h{side}"/>
        <StickFigure class="onion" opacity="0.3" drawing={around_hips(original.skeleton())}/>
        <StickFigure drawing={around_hips(@skeleton)}/>
      </g>
      for bone in Bone.all {
        <circle
          id="joint-{bone.name}"
          class="joint"
          class.on-head={bone == :neck}
          class.nearest={@nearest == bone}
          class.dragged={@dragged?.1 == bone}
          cx={@dots.middle(bone).point().x.to_fixed(1)}
          cy={@dots.middle(bone).point().y.to_fixed(1)}
          r={if bone == :neck { head_dot_radius } else { dot_radius }}
          tabindex="0"
          role="slider"
          aria-label={bone.tip}
          aria-valuemin={bone.least}
          aria-valuemax={bone.least + 359}
          aria-valuenow={@figure.bends[Int(bone)]}
          on.mousedown={await give_focus(@nearest)}
          on.keydown={press(bone, event)}
        />
      }
    </svg>
  </div>
}

fn place_of(event: PointerEvent) -> Point {
  corner + Point { x: event.x, y: event.y } * (side / event.width)
}
