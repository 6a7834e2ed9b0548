// What each figure of an overview should be, counted straight from the sessions' ticks. It's for
// the claims in gaps.stet, and none of it runs.
part true_counts_lemmas

import ../share/chains
import ../share/curriculum { SkillId }
import ../share/prerequisites { Prerequisites }
import ../share/session { Session, is_root }
import ../share/totals { Overview, RankedRoot, RootCount, TopicTally }
import ./tally { Traced }

pub spec fn is_overview(sent: Overview, map: Prerequisites, sessions: [Session]) -> Bool {
  opaque

  sent.sessions == sessions.size
    and sent.with_gap == with_any_root(map, sessions)
    and are_flows(sent.topics, map, sessions)
    and is_ranking(sent.ranking, map, sessions)
}

// Each topic that has a session is listed once, with a flow to each of its sessions' roots.
spec fn are_flows(topics: [TopicTally], map: Prerequisites, sessions: [Session]) -> Bool {
  opaque

  has_each_once = every topic: SkillId {
    topics.count(it => it.topic == topic) == min(1, sessions.count(held => held.topic == topic))
  }

  has_each_once and every it in topics {
    is_tally(it, map, sessions.filter(held => held.topic == it.topic))
  }
}

spec fn is_tally(it: TopicTally, map: Prerequisites, on_topic: [Session]) -> Bool {
  opaque

  has_each_once = every skill: SkillId {
    it.roots.count(flow => flow.skill == skill) == min(1, with_root(map, on_topic, skill))
  }

  it.sessions == on_topic.size
    and it.with_gap == with_any_root(map, on_topic)
    and has_each_once
    and every flow in it.roots { flow.sessions == with_root(map, on_topic, flow.skill) }
}

// Each root is listed once, by the sessions that it would help and then by its id.
spec fn is_ranking(ranking: [RankedRoot], map: Prerequisites, sessions: [Session]) -> Bool {
  opaque

  has_each_once = every skill: SkillId {
    ranking.count(it => it.skill == skill) == min(1, with_root(map, sessions, skill))
  }

  has_right_counts = every place in 0..ranking.size {
    ranking[place].sessions == with_root(map, sessions, ranking[place].skill)
      and ranking[place].reach == with_root_among(map, sessions, ranking[..=place])
  }

  is_in_order = every j in 0..ranking.size {
    every i in 0..j {
      ranking[i].sessions > ranking[j].sessions
        or (ranking[i].sessions == ranking[j].sessions and ranking[i].skill < ranking[j].skill)
    }
  }

  has_each_once and has_right_counts and is_in_order
}

spec fn with_root(map: Prerequisites, sessions: [Session], skill: SkillId) -> Int {
  sessions.count(held => is_root(map, held.marks, skill))
}

spec fn with_any_root(map: Prerequisites, sessions: [Session]) -> Int {
  sessions.count(held => any skill: SkillId { is_root(map, held.marks, skill) })
}

spec fn with_root_among(map: Prerequisites, sessions: [Session], ranked: [RankedRoot]) -> Int {
  sessions.count(held => any it in ranked { is_root(map, held.marks, it.skill) })
}

pub spec fn with_shaky_skill(sessions: [Session]) -> Int {
  sessions.count(held => any skill: SkillId { held.marks.get(skill) == :shaky })
}
