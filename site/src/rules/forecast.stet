// What a suggested clip would connect. Every possible clip has to be tried, so the parts that they
// share are worked out just once.
import ./clips { Stance }
import ./connections {
  Connections, are_connected, could_play, is_new_pair, is_new_target, pose_leads_to,
}

part proofs/forecast

// Each of these lists has an item for each pose, in order.
pub type Forecast {
  // Whether the pose leads to this stance.
  arrives: Map<Stance, List<Bool>>,
  // What it would be connected to for the first time, if it led to this stance.
  gains: Map<Stance, List<List<Int>>>,
  // The same, if it led to this pose facing both ways.
  gains_both_ways: Map<Int, List<List<Int>>>,
}

pub fn Forecast.new(known: Connections) -> Forecast {
  claim result.is_for(known)

  var arrives = Map<Stance, List<Bool>>(), gains = Map<Stance, List<List<Int>>>()
  for at, stance in known.stances {
    invariant every done in known.stances[..at] { arrives.has(done) and gains.has(done) }
    invariant every done, flags in arrives { are_arrivals(known, done, flags) }
    invariant every done, rows in gains { are_gains(known, done, rows) }

    arrives[stance] = arrivals_at(known, stance)
    gains[stance] = gains_at(known, stance)
  }

  var gains_both_ways = Map<Int, List<List<Int>>>()
  for at, pose in known.poses {
    invariant every done in known.poses[..at] { gains_both_ways.has(done) }
    invariant every done, rows in gains_both_ways { are_pose_gains(known, done, rows) }

    gains_both_ways[pose] = gains_at_pose(known, pose)
  }

  Forecast { arrives, gains, gains_both_ways }
}

pub spec fn Forecast.is_for(self, known: Connections) -> Bool {
  every stance in known.stances {
    @arrives.get(stance) is some(arrives)
      and are_arrivals(known, stance, arrives)
      and @gains.get(stance) is some(gains)
      and are_gains(known, stance, gains)
      and @gains_both_ways.get(stance.pose) is some(both)
      and are_pose_gains(known, stance.pose, both)
  }
}

// A clip's effect has a row for each pose, of those that it would be connected to for the first
// time. The rows are borrowed, so this takes just one step for each pose.
pub fn Forecast.effect(self, known: Connections, from: Stance, to: Stance) -> List<[Int]> {
  proved require @is_for(known) and known.poses.has(from.pose) and known.poses.has(to.pose)
  claim is_effect(known, from, to, result)

  arrives = @arrives[from]
  arrives_mirrored = @arrives[from.mirrored()]
  plain = @gains[to]
  mirrored = @gains[to.mirrored()]
  both = @gains_both_ways[to.pose]
  plain_leads_on = known.leads(to, from.mirrored())
  mirrored_leads_on = known.leads(to.mirrored(), from)

  var rows = List<[Int]>()
  for at, source in known.poses {
    invariant rows.size == at
      and every i, done in known.poses[..at] { is_effect_row(known, from, to, done, rows[i]) }

    plays_plain = arrives[at] or arrives_mirrored[at] and mirrored_leads_on
    plays_mirrored = arrives_mirrored[at] or arrives[at] and plain_leads_on
    row: [Int] = match (plays_plain, plays_mirrored) {
      (true, true) => both[at]
      (true, false) => plain[at]
      (false, true) => mirrored[at]
      (false, false) => []
    }

    prove plays_plain == could_play(known.moves, source, from, to)
    prove plays_mirrored == could_play(known.moves, source, from.mirrored(), to.mirrored())
    proof row_by_ways_played(known, from, to, source, plain[at], mirrored[at], both[at])
    prove is_effect_row(known, from, to, source, row)
    rows.push(row)
  }

  rows
}

pub spec fn is_effect(known: Connections, from: Stance, to: Stance, rows: [[Int]]) -> Bool {
  rows.size == known.poses.size
    and every at, source in known.poses { is_effect_row(known, from, to, source, rows[at]) }
}

pub spec fn is_effect_row(
  known: Connections,
  from: Stance,
  to: Stance,
  source: Int,
  row: [Int],
) -> Bool {
  opaque

  row == known.poses.filter(target => is_new_pair(known.moves, from, to, source, target))
}

fn arrivals_at(known: Connections, stance: Stance) -> List<Bool> {
  claim are_arrivals(known, stance, result)

  known.poses.map(source => known.arrives(source, stance))
}

fn gains_at(known: Connections, stance: Stance) -> List<List<Int>> {
  proved require known.poses.has(stance.pose)
  claim are_gains(known, stance, result)

  known.poses.map(source => known.new_targets(source, stance))
}

fn gains_at_pose(known: Connections, pose: Int) -> List<List<Int>> {
  proved require known.poses.has(pose)
  claim are_pose_gains(known, pose, result)

  known.poses.map(source => known.new_onward(source, pose))
}
