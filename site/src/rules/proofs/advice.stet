// The lemmas behind the claims in advice.stet.
part of advice

spec fn is_group(known: Connections, side: Side, group: Group) -> Bool {
  group.stances.size > 0 and every stance in group.stances {
    known.poses.has(stance.pose) and known.drawings_on(side, stance) == group.drawings
  }
}

spec fn are_groups(known: Connections, side: Side, groups: [Group]) -> Bool {
  groups.all(group => is_group(known, side, group)) and every stance in known.stances {
    groups.any(group => group.drawings == known.drawings_on(side, stance))
  }
}

spec fn gain_of_drawing(known: Connections, source: Int, to: Stance) -> Int {
  known.poses.count(target => is_new_target(known.moves, source, to, target))
}

spec fn gain_between(known: Connections, start: Group, end: Group) -> Int {
  if start.stances.first() is some(from) and end.stances.first() is some(to) {
    known.gain(from, to)
  } else {
    0
  }
}

// Whether these are the pairs of groups that connect anything, of those that have been tried.
spec fn are_candidates(
  known: Connections,
  starts: [Group],
  ends: [Group],
  found: [Candidate],
  is_tried: fn(Int, Int) -> Bool,
) -> Bool {
  invents_none = every one in found {
    one.start_at < starts.size
      and one.end_at < ends.size
      and one.new_pairs > 0
      and one.new_pairs == gain_between(known, starts[one.start_at], ends[one.end_at])
  }

  misses_none = every i, start in starts {
    every j, end in ends {
      if is_tried(i, j) and gain_between(known, start, end) != 0 {
        any one in found { one.start_at == i and one.end_at == j }
      }
    }
  }

  invents_none and misses_none
}

spec fn is_from(idea: Idea, candidate: Candidate, starts: [Group], ends: [Group]) -> Bool {
  idea.new_pairs == candidate.new_pairs
    and starts.get(candidate.start_at) is some(start)
    and start.stances.has(idea.from)
    and ends.get(candidate.end_at) is some(end)
    and end.stances.has(idea.to)
}

proof fn gain_by_sources(known: Connections, from: Stance, to: Stance) {
  claim known.gain(from, to)
    == known.drawings_on(:sources, from).sum(source => gain_of_drawing(known, source, to))

  prove every source in known.poses {
    known.poses.count(target => is_new_pair(known.moves, from, to, source, target))
      == if connections.pose_leads_to(known.moves, source, from) {
        gain_of_drawing(known, source, to)
      } else {
        0
      }
  }
}

// Two clips with the same sources and the same targets connect the same pairs.
proof fn stand_in(known: Connections, idea: Idea, from: Stance, to: Stance) {
  require known.drawings_on(:sources, idea.from) == known.drawings_on(:sources, from)
  require known.drawings_on(:targets, idea.to) == known.drawings_on(:targets, to)
  claim has_effect_of(known, idea, from, to)
    and known.gain(idea.from, idea.to) == known.gain(from, to)

  prove has_effect_of(known, idea, from, to)
  prove every source in known.poses {
    known.poses.count(target => is_new_pair(known.moves, idea.from, idea.to, source, target))
      == known.poses.count(target => is_new_pair(known.moves, from, to, source, target))
  }
}

proof fn is_offered_or_outranked(
  known: Connections,
  starts: [Group],
  ends: [Group],
  ranked: [Candidate],
  ideas: [Idea],
  count: Int,
  from: Stance,
  to: Stance,
) {
  require known.stances.has(from) and known.stances.has(to)
  require are_groups(known, :sources, starts) and are_groups(known, :targets, ends)
  require are_candidates(known, starts, ends, ranked, (_, _) => true)
  require every later in 0..ranked.size {
    every earlier in 0..later { ranked[earlier].new_pairs >= ranked[later].new_pairs }
  }

  require ideas.size == min(count, ranked.size)
  require every i, idea in ideas {
    is_true(known, idea) and is_from(idea, ranked[i], starts, ends)
  }

  claim leave_out_fairly(known, ideas, count, from, to)

  if starts.find_where(group => group.drawings == known.drawings_on(:sources, from)) is some(i)
      and ends.find_where(group => group.drawings == known.drawings_on(:targets, to)) is some(j) {
    stand_in(known, Idea { from, to, new_pairs: 0 }, starts[i].stances[0], ends[j].stances[0])
    if ranked.find_where(one => one.start_at == i and one.end_at == j) is some(rank)
        and rank < ideas.size {
      stand_in(known, ideas[rank], from, to)
    }
  }
}

proof fn direct_clip_gains(known: Connections, source: Int, target: Int) {
  require known.poses.has(source)
    and known.poses.has(target)
    and not are_connected(known.moves, source, target)

  spec from = Stance { pose: source, facing: :right }
  spec to = Stance { pose: target, facing: :right }
  claim known.gain(from, to) > 0

  walks.leads_to_itself(known.moves, to)
  prove known.poses.count(other => is_new_pair(known.moves, from, to, source, other)) > 0
}
