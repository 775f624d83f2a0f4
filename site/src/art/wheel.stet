// Lays out the current pose among those that it can reach.
import ../rules/clips { Move, Stance }
import ../rules/connections { leads_to_pose }
import ../rules/reach
import ../rules/trail { Trail }
import ../rules/walks
import ./figure { Point, toward }

// What can be reached from a stance, each as the route that leads there.
pub data Surroundings {
  here: Stance,
  // There's one for each way to play a clip from here.
  next: List<Trail>,
  // There's one for each other pose in reach, with the quickest first.
  farther: List<Trail>,
}

pub fn Surroundings.new(moves: [Move], here: Stance) -> Surroundings {
  claim result.here == here
  claim every route in result.next + result.farther {
    route.start == here and route.is_made_of(moves)
  }

  // Each clip that starts here is offered, and a pose is out of reach only if nothing leads to
  // it.
  claim every move in moves {
    move.start() != here or result.next.any(route => route.moves == [move])
  }

  claim every pose: Int { result.has(pose) == leads_to_pose(moves, here, pose) }

  var around = Surroundings { here, next: single_steps(moves, here), farther: [] }
  spec next = around.next
  quickest = reach.quickest_trails(moves, here)
  routes = quickest.values().sorted_by(trail => trail.frames())
  for at, route in routes {
    invariant around.here == here and around.next == next
    invariant every other in around.farther { routes.has(other) }
    invariant every done in routes[..at] { around.has(done.end().pose) }

    if not around.has(route.end().pose) { around.farther.push(route) }
  }

  proof walks.leads_to_itself(moves, here)
  prove every route in around.next + around.farther {
    walks.leads_to(moves, here, route.end())
  } by {
    walks.trail_leads(moves, route)
  }

  prove every end: Stance {
    if walks.leads_to(moves, here, end) { around.has(end.pose) }
  } by {
    prove routes.has(quickest[end])
  }

  around
}

fn single_steps(moves: [Move], here: Stance) -> List<Trail> {
  claim every route in result { route.start == here and route.is_made_of(moves) }
  claim every move in moves {
    move.start() != here or result.any(route => route.moves == [move])
  }

  var routes = List<Trail>()
  for move in moves {
    var route = Trail(here)
    if route.add(move) { routes.push(route) }
  }

  routes
}

pub fn Surroundings.has(self, pose: Int) -> Bool {
  pose == @here.pose
    or @next.any(route => route.end().pose == pose)
    or @farther.any(route => route.end().pose == pose)
}

pub type Ring = center | inner | outer

// `at` is in percent of the wheel's width and height. A card's `id` is its pose and a number
// that tells repeats apart, so a pose keeps its card, and glides, as the wheel changes.
pub data Card { key id: (Int, Int), route: Trail, ring: Ring, at: Point }

// The routes in `left_over` didn't fit on their rings. The `spare_spots` are on the inner ring.
pub data Wheel {
  cards: List<Card> = [],
  left_over: List<Trail> = [],
  spare_spots: List<Point> = [],
}

pub const middle = Point { x: 50.0, y: 50.0 }
const most_inner_cards = 8
const most_outer_cards = 12

// A narrow wheel has no room for an outer ring.
pub fn Wheel.new(around: Surroundings, is_narrow: Bool, spare_count: Size = 0) -> Wheel {
  require spare_count <= most_inner_cards

  inner_count = min(around.next.size, most_inner_cards - spare_count)
  outer_count = if is_narrow { 0 } else { min(around.farther.size, most_outer_cards) }

  var wheel = Wheel { left_over: around.next[inner_count..] + around.farther[outer_count..] }
  wheel.place(Trail(around.here), :center, middle)
  for i in 0..inner_count + spare_count {
    spot = inner_spot(i, inner_count + spare_count, is_narrow)
    if i < inner_count {
      wheel.place(around.next[i], :inner, spot)
    } else {
      wheel.spare_spots.push(spot)
    }
  }

  // Routes that begin alike sit side by side.
  outer = around.farther[..outer_count].sorted_by(route => route.moves.map(move => move.clip.id))
  for i, route in outer { wheel.place(route, :outer, outer_spot(i, outer_count)) }

  // A browser doesn't animate an element that has changed places with another.
  wheel.cards.sort_by(card => card.id)
  wheel
}

fn Wheel.place(edit self, route: Trail, ring: Ring, at: Point) {
  pose = route.end().pose
  id = (pose, Int(@cards.count(card => card.id.0 == pose)))
  @cards.push(Card { id, route, ring, at })
}

pub fn inner_radius(is_narrow: Bool) -> Point {
  Point { x: if is_narrow { 37.0 } else { 25.0 }, y: 36.0 }
}

// They go clockwise from the top.
fn inner_spot(index: Int, count: Int, is_narrow: Bool) -> Point {
  way = toward(180.0 - 360.0 * F64(index) / F64(count), 1.0)
  radius = inner_radius(is_narrow)
  middle + Point { x: way.x * radius.x, y: way.y * radius.y }
}

// They go down an arc on the right, and then down one on the left.
fn outer_spot(index: Int, count: Int) -> Point {
  on_right = count.ceil_div(2)
  (side, row, rows) = if index < on_right {
    (1.0, index, on_right)
  } else {
    (-1.0, index - on_right, count - on_right)
  }

  y = (F64(row) - F64(rows - 1) / 2.0) * min(98.0 / F64(rows), 22.0)
  middle + Point { x: side * (44.0 - y * y / 300.0), y }
}

// The spots that a route passes through on its way out from the middle.
pub fn Wheel.path_of(self, card: Card) -> List<Point> {
  var path: List<Point> = [middle]
  for i, move in card.route.moves {
    if i == card.route.moves.size - 1 { break }
    stop = @cards.first_where(other => other.route.moves.last() == move)
      else @cards.first_where(other => other.id == (move.end().pose, 0))
      else continue
    path.push(stop.at)
  }

  path + [card.at]
}
