// The lemmas behind the claims in advice.stet.
part of advice

spec fn has_all_from(known: Connections, ideas: [Idea], from: Stance) -> Bool {
  every to in known.stances {
    known.gain(from, to) == 0 or any idea in ideas { idea.from == from and idea.to == to }
  }
}

spec fn has_all_from_pose(known: Connections, ideas: [Idea], pose: Int) -> Bool {
  has_all_from(known, ideas, Stance { pose, facing: :right })
    or has_all_from(known, ideas, Stance { pose, facing: :left })
}

proof fn effect_adds_up(known: Connections, from: Stance, to: Stance, rows: [[Int]]) {
  require is_effect(known, from, to, rows)
  claim rows.sum(row => row.size) == known.gain(from, to)
}

proof fn effects_compare(
  known: Connections,
  one: Idea,
  its_rows: [[Int]],
  other: Idea,
  other_rows: [[Int]],
) {
  require is_effect(known, one.from, one.to, its_rows)
  require is_effect(known, other.from, other.to, other_rows)
  claim (its_rows == other_rows) == has_effect_of(known, one, other.from, other.to)
  claim if its_rows == other_rows {
    known.gain(one.from, one.to) == known.gain(other.from, other.to)
  }

  if has_effect_of(known, one, other.from, other.to) {
    prove every at, source in known.poses { its_rows[at] == other_rows[at] } by {
      filter_same(
        known.poses,
        target => is_new_pair(known.moves, one.from, one.to, source, target),
        target => is_new_pair(known.moves, other.from, other.to, source, target),
      )
    }
  }

  effect_adds_up(known, one.from, one.to, its_rows)
}

// A clip and its mirror image connect the same pairs.
proof fn mirror_image_is_alike(
  known: Connections,
  ideas: [Idea],
  count: Int,
  from: Stance,
  to: Stance,
) {
  require leave_out_fairly(known, ideas, count, from.mirrored(), to.mirrored())
  claim leave_out_fairly(known, ideas, count, from, to)

  prove every source in known.poses {
    every target in known.poses {
      is_new_pair(known.moves, from, to, source, target)
        == is_new_pair(known.moves, from.mirrored(), to.mirrored(), source, target)
    }
  }

  prove known.gain(from, to) == known.gain(from.mirrored(), to.mirrored())
}

proof fn is_offered_or_outranked(
  known: Connections,
  ranked: [Idea],
  ideas: [Idea],
  count: Int,
  from: Stance,
  to: Stance,
) {
  require known.stances.has(to) and has_all_from_pose(known, ranked, from.pose)
  require every idea in ranked { leave_out_fairly(known, ideas, count, idea.from, idea.to) }
  claim leave_out_fairly(known, ideas, count, from, to)

  if not has_all_from(known, ranked, from) {
    prove has_all_from(known, ranked, from.mirrored()) and known.stances.has(to.mirrored())
    mirror_image_is_alike(known, ideas, count, from, to)
  }
}

proof fn direct_clip_gains(known: Connections, source: Int, target: Int) {
  require known.poses.has(source)
    and known.poses.has(target)
    and not are_connected(known.moves, source, target)

  spec from = Stance { pose: source, facing: :right }
  spec to = Stance { pose: target, facing: :right }
  claim known.gain(from, to) > 0

  walks.leads_to_itself(known.moves, to)
  prove known.poses.count(other => is_new_pair(known.moves, from, to, source, other)) > 0
}
