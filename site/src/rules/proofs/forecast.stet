// The lemmas behind the claims in forecast.stet.
part of forecast

spec fn are_arrivals(known: Connections, stance: Stance, arrives: [Bool]) -> Bool {
  arrives.size == known.poses.size and every at, source in known.poses {
    arrives[at] == pose_leads_to(known.moves, source, stance)
  }
}

spec fn are_gains(known: Connections, stance: Stance, rows: [List<Int>]) -> Bool {
  rows.size == known.poses.size
    and every at, source in known.poses { is_gain(known, source, stance, rows[at]) }
}

spec fn is_gain(known: Connections, source: Int, stance: Stance, row: [Int]) -> Bool {
  opaque

  row == known.poses.filter(target => is_new_target(known.moves, source, stance, target))
}

spec fn are_pose_gains(known: Connections, pose: Int, rows: [List<Int>]) -> Bool {
  rows.size == known.poses.size
    and every at, source in known.poses { is_pose_gain(known, source, pose, rows[at]) }
}

spec fn is_pose_gain(known: Connections, source: Int, pose: Int, row: [Int]) -> Bool {
  opaque

  row == known.poses.filter(
    target => are_connected(known.moves, pose, target)
      and not are_connected(known.moves, source, target)
  )
}

// What a pose gains depends only on which ways round it can play the clip.
proof fn row_by_ways_played(
  known: Connections,
  from: Stance,
  to: Stance,
  source: Int,
  plain: [Int],
  mirrored: [Int],
  both: [Int],
) {
  spec plays_plain = could_play(known.moves, source, from, to)
  spec plays_mirrored = could_play(known.moves, source, from.mirrored(), to.mirrored())

  require is_gain(known, source, to, plain) and is_gain(known, source, to.mirrored(), mirrored)
  require is_pose_gain(known, source, to.pose, both)

  claim if plays_plain and plays_mirrored { is_effect_row(known, from, to, source, both) }
  claim if plays_plain and not plays_mirrored { is_effect_row(known, from, to, source, plain) }
  claim if plays_mirrored and not plays_plain { is_effect_row(known, from, to, source, mirrored) }
  claim if not plays_plain and not plays_mirrored { is_effect_row(known, from, to, source, []) }
}
