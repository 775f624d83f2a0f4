// Advice on which clips to draw next.
import icons { Icon }
import ../rules/advice
import ../rules/clips { Stance }
import ../rules/connections { DeadEnd }
import ../studio
import ./clip_editor
import ./connection_map { ConnectionMap }
import ./sketch { Thumbnail }

const ideas_shown = 3

data Link { from: Stance, to: Stance }

pub view DrawNext() {
  var pointed: Link? = none
  live known = studio.connections
  live ideas = advice.best_ideas(@known, studio.poses, ideas_shown)
  live best = @ideas.first().map(idea => Link { from: idea.from, to: idea.to })

  // A card that goes from under the pointer doesn't report it, and its poses may have gone too.
  live shown = if @pointed is some(link) and exists(link) { some(link) } else { @best }

  <div class="draw-next">
    <section class="panel stack ideas">
      <header>
        <h2>"Connect the most drawings"</h2>
        <p>"A pair is connected if some trail runs from the first drawing to the second."</p>
      </header>
      if @ideas.is_empty() { <p class="all-clear">{why_no_ideas()}</p> }
      <ol>
        for i, idea in @ideas key i {
          link = Link { from: idea.from, to: idea.to }
          <Suggestion link={link} is_shown={@shown == link} on.point={@pointed = value}>
            <b>"+{idea.new_pairs.with_noun("pair", "pairs")}"</b>
            if idea.new_pairs == @ideas[0].new_pairs { <span class="badge primary">"Best"</span> }
          </Suggestion>
        }
      </ol>
    </section>
    <section class="panel stack dead-ends">
      <header>
        <h2>"Rescue a dead end"</h2>
        <p>"No clips lead from these to any other drawing."</p>
      </header>
      if studio.dead_ends.is_empty() { <p class="all-clear">"There are no dead ends."</p> }
      <ol>
        for dead_end in studio.dead_ends {
          <Rescue dead_end={dead_end} shown={@shown} on.point={@pointed = value}/>
        }
      </ol>
    </section>
    <Overview shown={@shown}/>
  </div>
}

fn exists(link: Link) -> Bool {
  studio.poses.has(link.from.pose) and studio.poses.has(link.to.pose)
}

fn why_no_ideas() -> Str {
  if studio.poses.size == 1 {
    return "Draw a second pose, and there will be something to connect."
  }

  "Every drawing already leads to every other. Time for a new pose!"
}

view Rescue(dead_end: DeadEnd, shown: Link?, on.point: Link?) {
  live rescues = advice.rescues(studio.connections, studio.poses, dead_end.stance, 1)

  if @rescues.first() is some(rescue) {
    link = Link { from: dead_end.stance, to: rescue.to }
    way = if dead_end.is_both_ways { "either way" } else { "facing {link.from.facing.name}" }
    <Suggestion link={link} is_shown={shown == link} on.point={on.point(value)}>
      <b>"Opens {rescue.opens.with_noun("drawing", "drawings")}"</b>
      <small>"Stuck {way}"</small>
    </Suggestion>
  }
}

view Suggestion(link: Link, is_shown: Bool, children: view(), on.point: Link?) {
  <li
    class="paper light"
    class.shown={is_shown}
    on.pointerenter={on.point(link)}
    on.pointerleave={on.point(none)}
    on.focusin={on.point(link)}
    on.focusout={on.point(none)}
  >
    <div class="link-ends">
      <End stance={link.from}/>
      <Icon name={icons.move_right} aria-label="to"/>
      <End stance={link.to}/>
    </div>
    <p class="worth">children()</p>
    <button
      class="small"
      aria-label="Add a clip from {studio.name_of(link.from.pose)} to {studio.name_of(link.to.pose)}"
      on.click={clip_editor.open_new(link.from, link.to)}
    >
      <Icon name={icons.pencil}/>"Add this clip"
    </button>
  </li>
}

view End(stance: Stance) {
  <figure>
    <Thumbnail stance={stance}/>
    <figcaption>
      <strong class="clipped">{studio.name_of(stance.pose)}</strong>
      <small>"facing {stance.facing.name}"</small>
    </figcaption>
  </figure>
}

view Overview(shown: Link?) {
  live known = studio.connections
  live promised = shown.map(link => @known.new_pairs(link.from, link.to)) else []

  <section class="panel stack overview">
    <header>
      <h2>"What leads where"</h2>
      <p class="score">
        "{@known.pair_count().with_commas()} of {@known.possible_pairs().with_commas()} pairs are connected."
      </p>
    </header>
    <ConnectionMap promised={@promised}/>
    <p class="legend blue">"The drawing in this row leads to the one in this column."</p>
    if shown is some(link) {
      <p class="legend red">
        "{studio.name_of(link.from.pose)} → {studio.name_of(link.to.pose)} would add {@promised.size}. Reversing or mirroring it may add more."
      </p>
    }
  </section>
}
