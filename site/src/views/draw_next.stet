// Advice on which clips to draw next.
import icons { Icon }
import ../rules/advice { Idea }
import ../rules/clips { Stance }
import ../rules/connections { DeadEnd }
import ../state/studio
import ./clip_editor
import ./connection_map { ConnectionMap }
import ./sketch { Thumbnail }

const ideas_shown = 3

data Link { from: Stance, to: Stance }

// A card's place on the page. What it suggests can change, or go, while she's pointing at it.
type Card = idea(at: Int) | rescue(from: Stance)

pub view DrawNext() {
  var pointed: Card? = none
  live known = studio.connections
  live ideas = advice.best_ideas(@known, studio.poses, ideas_shown)
  live shown = link_on(@pointed, @ideas) else link_on(Card.idea(0), @ideas)

  <div class="draw-next">
    <section class="panel stack ideas">
      <header>
        <h2>"Connect the most drawings"</h2>
        <p>"A pair is connected if some trail runs from the first drawing to the second."</p>
        <p>"The numbers here include mirroring the new clip. Reversing it may add more."</p>
      </header>
      if @ideas.is_empty() { <p class="all-clear">{why_no_ideas()}</p> }
      <ol>
        for i, idea in @ideas key i {
          link = Link { from: idea.from, to: idea.to }
          <Suggestion
            card={:idea(i)}
            link={link}
            is_shown={@shown == link}
            on.point={@pointed = value}
          >
            <b>"+{idea.new_pairs.with_noun("pair", "pairs")}"</b>
            if idea.new_pairs == @ideas[0].new_pairs { <span class="badge primary">"Best"</span> }
          </Suggestion>
        }
      </ol>
    </section>
    <section class="panel stack dead-ends">
      <header>
        <h2>"Rescue a dead end"</h2>
        <p>"No clips lead from these to any other drawing."</p>
      </header>
      if studio.dead_ends.is_empty() { <p class="all-clear">"There are no dead ends."</p> }
      <ol>
        for dead_end in studio.dead_ends {
          <Rescue dead_end={dead_end} shown={@shown} on.point={@pointed = value}/>
        }
      </ol>
    </section>
    <Overview shown={@shown}/>
  </div>
}

fn link_on(card: Card?, ideas: [Idea]) -> Link? {
  match try card {
    :idea(at) => ideas.get(at).map(idea => Link { from: idea.from, to: idea.to })
    :rescue(from) => {
      if not studio.dead_ends.any(dead_end => dead_end.stance == from) { return none }
      best_rescue(from).map(rescue => Link { from, to: rescue.to })
    }
  }
}

fn best_rescue(stuck: Stance) -> advice.Rescue? {
  advice.rescues(studio.connections, studio.poses, stuck, 1).first()
}

fn why_no_ideas() -> Str {
  if studio.poses.size == 1 {
    return "Draw a second pose, and there will be something to connect."
  }

  "Every drawing already leads to every other. Time for a new pose!"
}

view Rescue(dead_end: DeadEnd, shown: Link?, on.point: Card?) {
  live best = best_rescue(dead_end.stance)

  if @best is some(rescue) {
    link = Link { from: dead_end.stance, to: rescue.to }
    way = if dead_end.is_both_ways { "either way" } else { "facing {link.from.facing.name}" }
    <Suggestion
      card={:rescue(link.from)}
      link={link}
      is_shown={shown == link}
      on.point={on.point(value)}
    >
      <b>"Opens {rescue.opens.with_noun("drawing", "drawings")}"</b>
      <small>"Stuck {way}"</small>
    </Suggestion>
  }
}

view Suggestion(card: Card, link: Link, is_shown: Bool, children: view(), on.point: Card?) {
  <li
    class="paper light"
    class.shown={is_shown}
    on.pointerenter={on.point(card)}
    on.pointerleave={on.point(none)}
    on.focusin={on.point(card)}
    on.focusout={on.point(none)}
  >
    <div class="link-ends">
      <End stance={link.from}/>
      <Icon name={icons.move_right} aria-label="to"/>
      <End stance={link.to}/>
    </div>
    <p class="worth">children()</p>
    <button
      class="small"
      aria-label="Add a clip from {studio.name_of(link.from.pose)} to {studio.name_of(link.to.pose)}"
      on.click={clip_editor.open_new(link.from, link.to)}
    >
      <Icon name={icons.pencil}/>"Add this clip"
    </button>
  </li>
}

view End(stance: Stance) {
  <figure>
    <Thumbnail stance={stance}/>
    <figcaption>
      <strong class="clipped">{studio.name_of(stance.pose)}</strong>
      <small>"facing {stance.facing.name}"</small>
    </figcaption>
  </figure>
}

view Overview(shown: Link?) {
  live known = studio.connections
  live promised = shown.map(link => @known.new_pairs(link.from, link.to)) else []

  <section class="panel stack overview">
    <header>
      <h2>"What leads where"</h2>
      <p class="score">
        "{@known.pair_count().with_commas()} of {@known.possible_pairs().with_commas()} pairs are connected."
      </p>
    </header>
    <ConnectionMap promised={@promised}/>
    <p class="legend blue">"The drawing in this row leads to the one in this column."</p>
    if shown is some(link) {
      <p class="legend red">
        "{studio.name_of(link.from.pose)} → {studio.name_of(link.to.pose)} would add {@promised.size}. That includes mirroring it, and reversing it may add more."
      </p>
    }
  </section>
}
