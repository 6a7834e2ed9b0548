// The tallies count traced sessions, and these show that they get the same figures as a count of
// the ticks. Each that calls itself is an induction, which takes off the last item.
part of true_counts

spec fn is_trace(traced: Traced, map: Prerequisites, held: Session) -> Bool {
  traced.topic == held.topic
    and every skill: SkillId { traced.roots.has(skill) == is_root(map, held.marks, skill) }
}

spec fn are_traces(traced: [Traced], map: Prerequisites, sessions: [Session]) -> Bool {
  traced.size == sessions.size
    and every i in 0..sessions.size { is_trace(traced[i], map, sessions[i]) }
}

pub proof fn counts_agree(map: Prerequisites, sessions: [Session], traced: [Traced]) {
  require are_traces(traced, map, sessions)
  claim traced.count(held => not held.roots.is_empty()) == with_any_root(map, sessions)
  claim every skill: SkillId {
    tally.helped_by(traced, skill) == with_root(map, sessions, skill)
  }

  if sessions.size > 0 {
    counts_agree(map, sessions[..sessions.size - 1], traced[..traced.size - 1])
  }
}

proof fn topic_agrees(map: Prerequisites, sessions: [Session], traced: [Traced], topic: SkillId) {
  require are_traces(traced, map, sessions)
  claim are_traces(
    traced.filter(held => held.topic == topic),
    map,
    sessions.filter(held => held.topic == topic),
  )

  if sessions.size > 0 {
    topic_agrees(map, sessions[..sessions.size - 1], traced[..traced.size - 1], topic)
  }
}

proof fn tally_agrees(map: Prerequisites, sessions: [Session], traced: [Traced], it: TopicTally) {
  require are_traces(traced, map, sessions) and tally.is_tally(it, traced)
  claim is_tally(it, map, sessions)

  counts_agree(map, sessions, traced)
}

pub proof fn topics_agree(
  map: Prerequisites,
  sessions: [Session],
  traced: [Traced],
  topics: [TopicTally],
) {
  require are_traces(traced, map, sessions)
  require every topic: SkillId {
    topics.count(it => it.topic == topic) == min(1, traced.count(held => held.topic == topic))
  }

  require every it in topics {
    tally.is_tally(it, traced.filter(held => held.topic == it.topic))
  }

  claim are_flows(topics, map, sessions)

  prove every topic: SkillId {
    traced.count(held => held.topic == topic) == sessions.count(held => held.topic == topic)
  } by {
    topic_agrees(map, sessions, traced, topic)
  }

  prove every it in topics {
    is_tally(it, map, sessions.filter(held => held.topic == it.topic))
  } by {
    topic_agrees(map, sessions, traced, it.topic)
    tally_agrees(
      map,
      sessions.filter(held => held.topic == it.topic),
      traced.filter(held => held.topic == it.topic),
      it,
    )
  }
}

proof fn reach_agrees(
  map: Prerequisites,
  sessions: [Session],
  traced: [Traced],
  ranked: [RootCount],
  ranking: [RankedRoot],
) {
  require are_traces(traced, map, sessions)
  require ranking.size == ranked.size
    and every i in 0..ranked.size { ranking[i].skill == ranked[i].skill }
  claim traced.count(held => tally.has_root_among(held, ranked))
    == with_root_among(map, sessions, ranking)

  if sessions.size > 0 {
    reach_agrees(map, sessions[..sessions.size - 1], traced[..traced.size - 1], ranked, ranking)
  }
}

proof fn same_skills(ranked: [RootCount], ranking: [RankedRoot]) {
  require ranking.size == ranked.size
    and every i in 0..ranked.size { ranking[i].skill == ranked[i].skill }
  claim every skill: SkillId {
    ranking.count(it => it.skill == skill) == ranked.count(it => it.skill == skill)
  }

  if ranked.size > 0 {
    same_skills(ranked[..ranked.size - 1], ranking[..ranking.size - 1])
  }
}

pub proof fn ranking_agrees(
  map: Prerequisites,
  sessions: [Session],
  traced: [Traced],
  ranked: [RootCount],
  ranking: [RankedRoot],
) {
  require are_traces(traced, map, sessions) and tally.is_ranking(ranked, traced)
  require ranking.size == ranked.size and every i in 0..ranked.size {
    ranking[i].skill == ranked[i].skill
      and ranking[i].sessions == ranked[i].sessions
      and ranking[i].reach == traced.count(held => tally.has_root_among(held, ranked[..=i]))
  }

  claim is_ranking(ranking, map, sessions)

  counts_agree(map, sessions, traced)
  same_skills(ranked, ranking)
  prove every place in 0..ranking.size {
    ranking[place].reach == with_root_among(map, sessions, ranking[..=place])
  } by {
    reach_agrees(map, sessions, traced, ranked[..=place], ranking[..=place])
  }
}

pub proof fn every_trouble_is_counted(map: Prerequisites, sessions: [Session]) {
  claim if chains.has_no_circle(map) { with_any_root(map, sessions) == with_shaky_skill(sessions) }

  if sessions.last() is some(last) and chains.has_no_circle(map) {
    prove every skill: SkillId {
      if last.marks.get(skill) == :shaky {
        any root: SkillId { is_root(map, last.marks, root) }
      }
    } by {
      session.no_trouble_is_lost(map, last.marks, skill)
    }

    every_trouble_is_counted(map, sessions[..sessions.size - 1])
  }
}
