// The lemmas behind the claims in advice.stet.
part of advice

proof fn is_offered_or_outranked(
  known: Connections,
  ranked: [Idea],
  ideas: [Idea],
  count: Int,
  from: Stance,
  to: Stance,
) {
  claim leave_out_fairly(known, ideas, count, from, to)
}

proof fn direct_clip_gains(known: Connections, source: Int, target: Int) {
  require known.poses.has(source)
    and known.poses.has(target)
    and not are_connected(known.moves, source, target)

  spec from = Stance { pose: source, facing: :right }
  spec to = Stance { pose: target, facing: :right }
  claim known.gain(from, to) > 0

  walks.leads_to_itself(known.moves, to)
  prove known.poses.count(other => is_new_pair(known.moves, from, to, source, other)) > 0
}
