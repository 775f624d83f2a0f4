// A route's clips and holds, in order.
import ../rules/trail { Trail }
import ../state/studio
import ./words { MoveName }

pub view RouteSteps(route: Trail) {
  <ol class="route" aria-label="Clips in the route" tabindex="0">
    // A route ends as a clip ends, so each of its holds comes before one.
    for i, move in route.moves key i {
      if route.hold_at(i) > 0 {
        <li class="paper held">
          "Hold {studio.name_of(move.start().pose)} for {route.hold_at(i).with_commas()}"
        </li>
      }
      <li class="paper"><MoveName move={move}/><small>"{move.clip.frames}"</small></li>
    }
  </ol>
}
