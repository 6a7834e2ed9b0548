import ../share/prerequisites { SmallId }

fn traced(topic: SkillId, roots: [SkillId]) -> Traced {
  Traced { topic, day: time.date(Moment.epoch()), roots: Set.of(roots) }
}

fn pairs(ranked: [RootCount]) -> List<(SkillId, Int)> {
  ranked.map(root => (root.skill, root.sessions))
}

test "refreshers are ranked by sessions, and a tie goes to the skill that was listed first" {
  sessions = [traced(9, [3, 2]), traced(9, [3]), traced(8, [1]), traced(8, []), traced(8, [])]
  expect pairs(ranking(sessions)) == [(3, 2), (1, 1), (2, 1)]
  expect reach(sessions, ranking(sessions)) == [2, 3, 3]
  expect by_topic(sessions).map(it => (it.topic, it.sessions, it.with_gap))
    == [(9, 2, 2), (8, 3, 1)]
}

test "no sessions give no ranking" {
  expect ranking([]).is_empty() and by_topic([]).is_empty() and reach([], []).is_empty()
}

test "the flows and the reach match a plain count" (drawn: List<(SmallId, List<SmallId>)>) {
  sessions = drawn.map(((topic, roots)) => traced(topic, roots.map(id => SkillId(id))))
  (ranked, topics) = (ranking(sessions), by_topic(sessions))
  for root in ranked {
    flows_in = topics.flat_map(it => it.roots).filter(flow => flow.skill == root.skill)
    expect flows_in.sum(flow => flow.sessions) == root.sessions
  }

  for topic in topics {
    for flow in topic.roots {
      expect flow.sessions
        == sessions.count(it => it.topic == topic.topic and it.roots.has(flow.skill))
    }
  }

  for place, reached in reach(sessions, ranked) {
    expect reached == sessions.count(it => ranked[..=place].any(root => it.roots.has(root.skill)))
  }
}
