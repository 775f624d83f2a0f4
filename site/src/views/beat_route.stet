// The route through the beats that are ahead, or else the beat that's in its way.
import icons { Icon }
import ../rules/beats { Beat, BeatFrame }
import ../rules/goal { RouteFrames }
import ../rules/shot { Shot }
import ../rules/trail { Trail }
import ../state/studio
import ./route_steps { RouteSteps }
import ./words

var variation: u64 = 0

live ahead = studio.book.beats_ahead()

pub view BeatRoute() {
  // It takes the focus when the button that had it goes.
  <section class="beat-route" aria-label="Route through the beats" tabindex="-1">
    <h3>"One route through them all"</h3>
    if @ahead is some(asked) {
      <Answer asked={asked}/>
    } else {
      <p role="status">
        "No beat is ahead. Add one after frame {studio.trail.frames().with_commas()}, or cut the trail."
      </p>
    }
  </section>
}

view Answer(asked: Shot) {
  live outcome = asked.search(variation: @variation)

  match @outcome {
    :found(route) => <FoundRoute route={route}/>
    :blocked(cue) => <NoRoute asked={asked} cue={cue}/>
  }
}

view FoundRoute(route: Trail) {
  held = if route.held_frames() == 0 { "no frames" } else { words.frames(route.held_frames()) }

  <RouteSteps route={route}/>
  <p role="status">
    "It holds {held} in all, and ends on frame {studio.trail.frames_with(route).with_commas()}."
  </p>
  <footer>
    <button
      class="primary small"
      aria-label="Add to trail, through the beats"
      on.click={studio.extend_through_beats(route)}
    >
      "Add to trail"
    </button>
    <button class="ghost small" aria-label="Shuffle the beats' route" on.click={@variation += 1}>
      <Icon name={icons.shuffle}/>"Shuffle"
    </button>
  </footer>
}

view NoRoute(asked: Shot, cue: RouteFrames) {
  live nearest = asked.nearest_frames(cue)
  live offers = [@nearest.0, @nearest.1].filter_map(frame => BeatFrame.of(try frame))

  beat = studio.book.beats.get(cue) else return

  <p role="status">{why_not(asked, beat, @offers)}</p>
  <footer>
    for frame in @offers {
      <button class="small" on.click={_ = studio.save_beat(beat, Beat { ..beat, frame })}>
        "Move it to frame {frame}"
      </button>
    }
  </footer>
}

fn why_not(asked: Shot, beat: Beat, offers: [BeatFrame]) -> Text {
  (previous, next) = (asked.cue_before(beat.frame), asked.cue_after(beat.frame))
  together = if previous > asked.first_frame { " together with the beats before it" } else { "" }
  problem = "There's no route. {words.beat_name(beat)} can't be hit{together}."
  if not offers.is_empty() { return problem }
  if next == previous + 2 {
    return "{problem} No frame would do, as there's no room to move it."
  }

  "{problem} No frame from {previous + 1} to {next - 1} would do."
}
