// Asks for a route of an exact length from the current pose, and shows what was found.
import icons { Icon }
import ../rules/clips { Facing, Stance }
import ../rules/goal { Goal, RouteFrames, max_route_frames }
import ../rules/timing { Request }
import ../rules/trail { Trail }
import ../state/studio
import ./facing_field { FacingField }
import ./numbers { read_whole }
import ./route_steps { RouteSteps }
import ./words

var typed_frames = "48"
var chosen_pose: Int? = none
var end_facing: Facing? = none
var allows_holds = false
var variation: u64 = 0

// The chosen pose may have been deleted since.
live end_pose = studio.poses.keys().first_where(id => id == @chosen_pose)

live ending: Goal = if @end_pose is some(pose) { Goal.on(pose, @end_facing) } else { :anywhere }
live holdable: List<Int> = if @allows_holds { studio.holdable } else { [] }
live request = request_for(@typed_frames)

fn request_for(typed: Str) -> Request? {
  frames = try RouteFrames.of(try read_whole(typed))
  Request { start: studio.here, goal: @ending, frames, holdable: @holdable }
}

pub view RouteFinder() {
  <section class="panel finder" aria-label="Timed route">
    <header>
      <h2>"Timed route"</h2>
      <p class="clipped">"from {studio.describe(studio.here)}"</p>
    </header>
    <div class="goal-fields">
      <label>"Frames" <input inputmode="numeric" value={edit @typed_frames}/></label>
      <label>
        "Ending on"
        <select value={@end_pose} on.change={@chosen_pose = value}>
          <option value="">"Any pose"</option>
          for pose in studio.poses.values() { <option value={pose.id}>{pose.name}</option> }
        </select>
      </label>
      if @end_pose is not none { <FacingField facing={edit @end_facing}/> }
    </div>
    <label class="holds"><input type="checkbox" checked={edit @allows_holds}/>"Allow holds"</label>
    if @request is some(request) {
      <Answer request={request}/>
    } else {
      <p class="verdict">"Enter a whole number of frames, from 1 to {max_route_frames}."</p>
    }
  </section>
}

view Answer(request: Request) {
  live found = timing.find_route(studio.moves, request, variation: @variation)

  if @found is some(route) { <FoundRoute route={route}/> } else { <NoRoute request={request}/> }
}

view FoundRoute(route: Trail) {
  if route.moves.is_empty() {
    <p class="verdict">"One frame is just the pose that you're in."</p>
    return
  }

  <RouteSteps route={route}/>
  <p class="verdict">"{sum_of(route)}, ending on {studio.describe(route.end())}."</p>
  <p class="outcome">
    if route.is_loop() {
      <span class="badge success">{words.loops_every(route)}</span>
    }
    <span>
      "If added, your trail would end on frame {studio.trail.frames_with(route).with_commas()}."
    </span>
  </p>
  <footer>
    <button class="primary small" on.click={studio.extend_trail(route)}>"Add to trail"</button>
    <button class="small" on.click={studio.set_trail(route)}>"Replace trail"</button>
    <button class="ghost small" on.click={@variation += 1}>
      <Icon name={icons.shuffle}/>"Shuffle"
    </button>
  </footer>
}

fn sum_of(route: Trail) -> Text {
  joins = route.moves.size - 1
  shared = if joins == 0 { "" } else { " − {joins} shared" }
  held = if route.held_frames() == 0 { "" } else { " + {route.held_frames()} held" }
  if shared.is_empty() and held.is_empty() { return "Exactly {words.frames(route.frames())}" }
  "{route.moves.sum(move => move.clip.frames)}{shared}{held} = {words.frames(route.frames())}"
}

view NoRoute(request: Request) {
  live nearest = timing.nearest_lengths(studio.moves, request)
  live lengths = [@nearest.0, @nearest.1].filter_map(length => length).filter(length => length > 1)

  <p class="verdict">{why_not(request, @lengths)}</p>
  <footer>
    for length in @lengths {
      <button class="small" on.click={@typed_frames = "{length}"}>
        "Try {words.frames(length)}"
      </button>
    }
  </footer>
}

fn why_not(request: Request, other_lengths: [Int]) -> Text {
  if not other_lengths.is_empty() {
    return "No route lasts exactly {words.frames(request.frames)}."
  }

  if not studio.moves.any(move => move.start() == request.start) {
    return "No clip starts here, so there's no route of any length."
  }

  "No route of up to {words.frames(max_route_frames)} leads there from here."
}
