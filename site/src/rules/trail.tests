import random
import ./fixtures { as_drawn, clip, left, right }

test "a shared pose counts as one frame" {
  var trail = Trail(right(1))
  expect trail.frames() == 1
  expect trail.add(as_drawn(clip(1, right(1), right(2), 5))) and trail.frames() == 5
  expect trail.add(as_drawn(clip(2, right(2), right(1), 8))) and trail.frames() == 12
  expect trail.is_loop() and not trail.up_to(1).is_loop() and not trail.up_to(0).is_loop()
}

test "a clip is refused if it starts in another pose, or facing the other way" {
  var trail = Trail(right(1))
  expect not trail.add(as_drawn(clip(1, right(2), right(1), 5)))
  expect not trail.add(as_drawn(clip(2, left(1), right(2), 5)))
  expect trail == Trail(right(1))
}

test "a saved trail that breaks a rule isn't read" {
  var trail = Trail(right(1))
  trail.add(as_drawn(clip(1, right(1), right(1), 5)))
  saved = json.encode(trail)
  expect json.try_decode<Trail>(saved) == trail
  expect json.try_decode<Trail>(saved.replace(`"start":{"pose":1`, `"start":{"pose":2`)) is none
  expect json.try_decode<Trail>(saved.replace(`"is_reversed":false`, `"is_reversed":true`)) is none
}

// Out takes 5 frames and back takes 8.
fn round_trip(holds: [Size]) -> Trail {
  var trail = Trail(right(1))
  trail.add(as_drawn(clip(1, right(1), right(2), 5)))
  trail.add(as_drawn(clip(2, right(2), right(1), 8)))
  for position, frames in holds { expect trail.set_hold(position, frames) }
  trail
}

test "a hold makes the trail longer, and the later key frames later" {
  var trail = round_trip([2, 0, 3])
  expect trail.key_frames() == [1, 7, 14] and trail.frames() == 17 and trail.is_loop()
  expect trail.up_to(1).frames() == 7 and trail.up_to(0).frames() == 3
  expect not trail.up_to(0).is_loop() and not trail.set_hold(3, 1)
}

test "holds that meet add up, even past 999" {
  both = round_trip([1, 0, 999]).followed_by(round_trip([5, 2])) else panic("they join")
  expect [0, 1, 2, 3, 4].map(position => both.hold_at(Size(position))) == [1, 0, 1004, 2, 0]
  expect round_trip([]).followed_by(round_trip([0, 2]))?.key_frames() == [1, 5, 12, 16, 25]
}

test "a saved hold is read only if it's on a drawing, and isn't negative" {
  saved = json.encode(round_trip([0, 0, 1200]))
  expect json.try_decode<Trail>(saved) == round_trip([0, 0, 1200])
  expect json.try_decode<Trail>(saved.replace("1200", "-1")) is none
  expect json.try_decode<Trail>(saved.replace("1200", "0,1")) is none
}

// A trail through these stances, whose clips have 3, 4, 5… frames.
fn through(stances: [Stance]) -> Trail {
  var trail = Trail(stances[0])
  for i in 1..stances.size {
    trail.add(as_drawn(clip(i, stances[i - 1], stances[i], i + 2)))
  }

  trail
}

test "a drawing that's held until it returns takes in its own holds, and those between" {
  held = round_trip([2, 999, 3]).held_until_return(0) else panic("it returns")
  expect held.moves.is_empty() and held.holds == [1015] and held.frames() == 1016
  for position in 1..=3 { expect round_trip([]).held_until_return(position) is none }
}

test "a drawing isn't held until one that faces the other way, if a clip starts from that" {
  expect through([right(1), left(1), left(2)]).next_return(0) is none
  expect through([right(1), left(1), right(1), right(1)]).next_return(0) == 2
  expect through([right(1), left(1)]).held_until_return(0)?.end() == right(1)
}

// What each frame shows: a key drawing, or else a clip's id and how far through it is.
type Shown = key_drawing(Stance) | between(Int, Int)

fn plain_frames(trail: Trail) -> List<Shown> {
  var frames = List.filled(1 + trail.hold_at(0), Shown.key_drawing(trail.start))
  for i, move in trail.moves {
    for step in 2..move.clip.frames { frames.push(:between(move.clip.id, step)) }
    frames.grow_by(1 + trail.hold_at(i + 1), :key_drawing(move.end()))
  }

  frames
}

test "holding until a return stills just those frames" (seed: u64) {
  var dice = random.new(seed)
  stances = List.filled_by(1 + dice.below(9), _ => [right(1), left(1), right(2)][dice.below(3)])
  var trail = through(stances)
  for position in 0..dice.below(stances.size + 1) { trail.set_hold(position, dice.below(3)) }

  for position, stance in stances {
    returns = List.filled_by(stances.size, i => i).filter(i => {
      i > position
        and stances[i].pose == stance.pose
        and (stances[i] == stance or i == stances.size - 1)
    })

    expected = returns.first().map(later => {
      var frames = plain_frames(trail)
      first = plain_frames(trail.up_to(position)).size - 1
      frames[first..plain_frames(trail.up_to(later)).size].fill(:key_drawing(stance))
      frames
    })

    expect trail.held_until_return(position).map(plain_frames) == expected
  }
}
