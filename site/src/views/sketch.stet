// Draws stick figures.
import ../art/drawing { Drawing, head_radius, posed }
import ../art/svg
import ../rules/clips { Stance }
import ../state/studio

// It goes inside an <svg>. A class on it can change the pencil, by setting `color`.
pub view StickFigure(drawing: Drawing, ...g) {
  <g class="stick-figure" ...>
    <path class="far" d={svg.path(drawing.far)}/>
    <path class="ponytail" d={svg.path([drawing.ponytail])}/>
    <circle
      class="head"
      cx={drawing.head.x.to_fixed(1)}
      cy={drawing.head.y.to_fixed(1)}
      r={head_radius}
    />
    <circle class="eye" cx={drawing.eye.x.to_fixed(1)} cy={drawing.eye.y.to_fixed(1)} r="2.4"/>
    <path class="near" d={svg.path(drawing.near)}/>
  </g>
}

pub view Thumbnail(stance: Stance) {
  live drawing = posed(studio.figure_of(stance.pose), facing: stance.facing)

  <svg class="thumbnail" viewBox={svg.view_box(@drawing)} aria-hidden="true">
    <ellipse class="shadow" cy="3" rx="44" ry="4.5"/>
    <StickFigure drawing={@drawing}/>
  </svg>
}
