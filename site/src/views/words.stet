// How clips and routes are put into words.
import icons { Icon }
import ../art/film
import ../rules/beats { Beat }
import ../rules/clips { Move }
import ../rules/trail { Trail }
import ../state/studio

pub fn frames(count: Int) -> Text { count.with_noun("frame", "frames") }

pub fn loops_every(looping: Trail) -> Text { "Loops every {frames(film.cycle_length(looping))}" }

pub fn move_name(move: Move) -> Text {
  match (move.is_reversed, move.is_mirrored) {
    (false, false) => move.clip.name
    (true, false) => "{move.clip.name} (reversed)"
    (false, true) => "{move.clip.name} (mirrored)"
    (true, true) => "{move.clip.name} (reversed and mirrored)"
  }
}

pub fn beat_name(beat: Beat) -> Text { "{studio.name_of(beat.pose)} on {beat.frame}" }

pub fn route_name(route: Trail) -> Text { route.moves.map(move_name).join(" → ") }

// The same as `move_name` in less room.
pub view MoveName(move: Move) {
  <span class="move-name" data-tip={move_name(move)}>
    <span>{move.clip.name}</span>
    if move.is_reversed { <Icon name={icons.rewind} aria-label="reversed"/> }
    if move.is_mirrored {
      <Icon name={icons.flip_vertical_2} aria-label="mirrored"/>
    }
  </span>
}
