// What the page says after a change to the sketchbook. What it cost her shouldn't go unnoticed, so
// that's a warning, and stays for longer.
import widgets/toasts
import ../rules/sketchbook { Cost }
import ../rules/trail { Trail }

// She can see what she did to the trail, but not what that did to her beats.
internal fn changed_trail(cost: Cost) {
  if cost.missed_beats > 0 { warn(now_missed(cost)) }
}

internal fn held_until(pose_name: Str, frame: Int, cost: Cost) {
  clips = cost.lost_clips.with_noun("clip", "clips")
  tell("Took out {clips}, and held {pose_name} until frame {frame}.", cost)
}

internal fn saved_clip(name: Str, cost: Cost, trail: Trail) {
  tell_of_any_cut("Saved {name}.", cost, trail)
}

internal fn deleted_clip(name: Str, cost: Cost, trail: Trail) {
  tell_of_any_cut("Deleted {name}.", cost, trail)
}

internal fn deleted_pose(name: Str, clip_count: Int, beat_count: Int, cost: Cost, trail: Trail) {
  var done = "Deleted {name}"
  done += if clip_count == 0 { "." } else { " and its {clip_count.with_noun("clip", "clips")}." }
  if beat_count > 0 {
    done += " Its {beat_count.with_noun("beat", "beats")} went too."
  }

  tell_of_any_cut(done, cost, trail)
}

// Another tab has changed the sketchbook since this route or hold was offered.
internal fn no_longer_fits(offer: Str) {
  toasts.show("Your sketchbook has changed, so that {offer} no longer fits.", kind: :warning)
}

// A change to a pose or a clip takes clips off the trail only where it no longer joins up.
fn tell_of_any_cut(done: Str, cost: Cost, trail: Trail) {
  if cost.lost_clips == 0 { return tell(done, cost) }
  cut = "Your trail no longer joined up, so it now stops at frame {trail.frames()}."
  tell("{done} {cut}", cost, is_warning: true)
}

fn tell(done: Str, cost: Cost, is_warning: Bool = false) {
  if cost.missed_beats > 0 {
    warn("{done} {now_missed(cost)}")
  } else if is_warning {
    warn(done)
  } else {
    toasts.show(done)
  }
}

fn now_missed(cost: Cost) -> Text {
  "{cost.missed_beats.with_noun("beat is", "beats are")} now missed."
}

fn warn(message: Str) { toasts.show(message, kind: :warning, duration: 8s) }
