import ./clips { Clip, all_moves }
import ./fixtures { Sketch, clip, clips_of, example_id, left, plain_ways, right, shuttle }
import ./samples

fn clip_ids(moves: [Move], goal: Goal, frames: RouteFrames, variation: u64 = 0) -> List<Int>? {
  route = try find_route(moves, Request { start: right(1), goal, frames }, variation: variation)
  route.moves.map(move => move.clip.id)
}

test "a route's joins are counted once" {
  expect clip_ids(shuttle, :anywhere, 5) == [1]
  expect clip_ids(shuttle, :anywhere, 8) == [1, 2]
  expect clip_ids(shuttle, :anywhere, 9) is none
  expect clip_ids(shuttle, :anywhere, 12) == [1, 2, 1]
}

test "a route of one frame stays where it is" {
  expect clip_ids([], :anywhere, 1) == [] and clip_ids(shuttle, :at(right(1)), 1) == []
  expect clip_ids(shuttle, :at(right(2)), 1) is none and clip_ids([], :anywhere, 2) is none
}

test "a route ends in the pose and the facing that were asked for" {
  expect clip_ids(shuttle, :at(right(2)), 12) == [1, 2, 1]
  expect clip_ids(shuttle, :at(right(1)), 12) is none
  expect clip_ids(shuttle, :at(left(2)), 12) is none
  expect clip_ids(shuttle, :either_way(2), 12) == [1, 2, 1]
  expect clip_ids(shuttle, :either_way(1), 12) is none
}

test "the nearest lengths are offered on each side" {
  request = Request { start: right(1), goal: :at(right(2)), frames: 9 }
  expect nearest_lengths(shuttle, request) == (some(5), some(12))
  expect nearest_lengths(shuttle, Request { ..request, frames: 4 }) == (none, some(5))
  expect nearest_lengths(shuttle, Request { ..request, frames: 1440 }).1 is none
  expect nearest_lengths(shuttle, Request { ..request, goal: :at(left(2)) }) == (none, none)
}

test "the nearest lengths can be far off, up to the longest route" {
  long = all_moves([clip(1, right(1), right(1), 720), clip(2, right(1), right(2), 2)])
  request = Request { start: right(1), goal: :at(right(2)), frames: 800 }
  expect nearest_lengths(long, request) == (some(721), some(1440))
}

test "variations differ, and none repeats a clip while another would do" {
  bounces = all_moves([1, 2, 3].map(id => clip(id, right(1), right(1), 3)))
  routes = List.filled_by(20, seed => clip_ids(bounces, :anywhere, 7, variation: u64(seed)) else [])
  expect routes.all(ids => ids.sorted() == [1, 2, 3])
  expect Set.of(routes).size > 3
}

test "the longest route can be made of the shortest clips" {
  blink = all_moves([clip(1, right(1), right(1), 2)])
  expect clip_ids(blink, :anywhere, max_route_frames)?.size == 1439
}

// Walks forward from the clips' own fields, and shares no code with the search.
fn ends_by_length(drawn: [Clip], most: Int) -> Set<(Int, Stance)> {
  var ends = Set.of([(1, right(1))])
  for frames in 1..most {
    for one in drawn {
      for (from, to) in plain_ways(one) {
        if ends.has((frames, from)) { ends.add((frames + one.frames - 1, to)) }
      }
    }
  }

  ends
}

test "a route is found just when a plain walk finds one" (sketches: List<Sketch>, variation: u64) {
  drawn = clips_of(sketches)
  ends = ends_by_length(drawn, 20)
  for frames in 1..=20 {
    for end in [right(1), left(2)] {
      found = clip_ids(all_moves(drawn), :at(end), frames, variation: variation)
      expect (found is not none) == ends.has((frames, end))
      if found is some(ids) {
        expect ids.sum(id => drawn[id].frames) - ids.size + 1 == frames
      }
    }
  }
}

test "in the example, holds reach Wave at every length from 6, where clips alone reach 44" {
  book = samples.example()
  moves = all_moves(book.clips.values())
  (start, goal) = (right(example_id("Stand")), Goal.either_way(example_id("Wave")))
  requests = List.filled_by(95, i => Request { start, goal, frames: i + 2 })
  expect requests.count(request => find_route(moves, request) is not none) == 44
  for request in requests {
    route = find_route(moves, Request { ..request, holdable: book.holdable_poses() })
    expect route?.frames() == if request.frames < 6 { none } else { some(Int(request.frames)) }
  }
}

test "the nearest lengths count on holds, if the request allows any" {
  request = Request { start: right(1), goal: :at(right(1)), frames: 9, holdable: [2] }
  expect nearest_lengths(shuttle, Request { ..request, holdable: [] }) == (some(8), some(15))
  expect nearest_lengths(shuttle, request) == (some(8), some(10))
  expect nearest_lengths(shuttle, Request { ..request, frames: 4 }) == (some(1), some(8))
}
