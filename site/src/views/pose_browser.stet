// The pose browser: the current pose, among those that it can reach.
import icons { Icon }
import viewport
import ../art/figure { Point }
import ../art/svg
import ../art/wheel { Card, Surroundings, Wheel }
import ../rules/advice { Rescue }
import ../rules/clips { Stance }
import ../rules/trail { Trail }
import ../state/studio
import ./clip_editor
import ./sketch { Thumbnail }
import ./words { MoveName }

const rescues_shown = 3

live around = Surroundings(studio.moves, studio.here)
live is_narrow = viewport.width < 640
live is_stuck = studio.connections.is_stuck(studio.here)

live rescues = if @is_stuck {
  advice.rescues(studio.connections, studio.poses, studio.here, rescues_shown)
} else {
  []
}

live layout = Wheel(@around, @is_narrow, spare_count: @rescues.size)
live out_of_reach = studio.poses.values().filter(pose => not @around.has(pose.id))

pub view PoseBrowser() {
  var pointed_id: (Int, Int)? = none
  live pointed = @layout.cards.first_where(card => card.id == @pointed_id and card.ring != :center)

  <section class="panel browser" aria-label="Pose browser">
    <header>
      <h2>
        if @rescues.is_empty() { "Where to next?" } else { "Dead end!" }
      </h2>
      <p class="caption">{caption(@pointed?.route)}</p>
    </header>
    <div class="wheel" class.narrow={@is_narrow}>
      <Spokes pointed={@pointed}/>
      for card in @layout.cards {
        <WheelCard
          card={card}
          on.pointerenter={@pointed_id = card.id}
          on.pointerleave={@pointed_id = none}
          on.focus={@pointed_id = card.id}
          on.blur={@pointed_id = none}
        />
      }
      for i, rescue in @rescues key i {
        <RescueCard rescue={rescue} at={@layout.spare_spots[i]}/>
      }
    </div>
    <Shelves/>
  </section>
}

fn caption(pointed: Trail?) -> Text {
  if pointed is some(route) {
    name = studio.name_of(route.end().pose)
    return "To {name}: {words.route_name(route)} adds {words.frames(route.frames() - 1)}."
  }

  if studio.poses.size == 1 {
    return "This is your only pose. Draw another under Poses, and link the two."
  }

  if @is_stuck {
    return "No clips lead to another drawing. Step back, or add one of these ways out."
  }

  "Pick a pose to add it to your trail. The blue number is how many frames that adds."
}

fn label(route: Trail) -> Text {
  if route.moves.is_empty() { return "You're at {studio.describe(route.start)}" }
  "Go to {studio.name_of(route.end().pose)} by {words.route_name(route)}"
}

view Spokes(pointed: Card?) {
  live radius = wheel.inner_radius(@is_narrow)
  live inner = @layout.cards.filter(card => card.ring == :inner)

  <svg class="spokes" viewBox="0 0 100 100" preserveAspectRatio="none" aria-hidden="true">
    <ellipse class="orbit" cx="50" cy="50" rx={@radius.x} ry={@radius.y}/>
    if not @is_narrow { <ellipse class="orbit" cx="50" cy="50" rx="44" ry="82"/> }
    <path class="spoke" d={svg.path(@inner.map(card => @layout.path_of(card)))}/>
    <path
      class="spoke missing"
      d={svg.path(@layout.spare_spots.map(spot => [wheel.middle, spot]))}
    />
    if pointed is some(card) { <path class="way" d={svg.path([@layout.path_of(card)])}/> }
  </svg>
}

view WheelCard(card: Card, ...button) {
  live end = card.route.end()

  <button
    class="plain paper card-{card.ring.name}"
    style.left="{card.at.x}%"
    style.top="{card.at.y}%"
    aria-label={label(card.route)}
    aria-disabled={card.ring == :center}
    on.click={studio.extend_trail(card.route)}
    ...
  >
    <Thumbnail stance={@end}/>
    <strong class="clipped">{studio.name_of(@end.pose)}</strong>
    match card.route.moves {
      [] => <small>"facing {@end.facing.name}"</small>
      [move] => <small><MoveName move={move}/></small>
      else => {}
    }
    if card.ring != :center { <span class="cost">"+{card.route.frames() - 1}"</span> }
  </button>
}

view RescueCard(rescue: Rescue, at: Point) {
  <button
    class="plain paper card-rescue"
    style.left="{at.x}%"
    style.top="{at.y}%"
    aria-label="Add a way out to {studio.name_of(rescue.to.pose)}"
    on.click={clip_editor.open_new(studio.here, rescue.to)}
  >
    <Thumbnail stance={rescue.to}/>
    <strong class="clipped">{studio.name_of(rescue.to.pose)}</strong>
    <small>"opens {rescue.opens}"</small>
    <span class="cost">"new clip"</span>
  </button>
}

view Shelves() {
  if not @layout.left_over.is_empty() {
    <div class="shelf also">
      <h3>"Also in reach"</h3>
      for i, route in @layout.left_over key i {
        <button
          class="plain paper tag"
          aria-label={label(route)}
          on.click={studio.extend_trail(route)}
        >
          <Thumbnail stance={route.end()}/>
          <span class="clipped">{studio.name_of(route.end().pose)}</span>
          <small>"+{route.frames() - 1}"</small>
        </button>
      }
    </div>
  }
  if not @out_of_reach.is_empty() {
    <div class="shelf beyond">
      <h3>"Out of reach"</h3>
      for pose in @out_of_reach {
        stance = Stance { pose: pose.id, facing: studio.here.facing }
        <button
          class="plain paper tag"
          aria-label="Add a clip to {pose.name}"
          data-tip="Add a clip to {pose.name}"
          on.click={clip_editor.open_new(studio.here, stance)}
        >
          <Thumbnail stance={stance}/>
          <span class="clipped">{pose.name}</span>
          <Icon name={icons.link}/>
        </button>
      }
    </div>
  }
}
