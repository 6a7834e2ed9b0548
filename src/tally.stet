// Adding up sessions: which roots undermine which topics, and which refreshers would help the most.
import time
import ../share/curriculum { SkillId }
import ../share/prerequisites { Prerequisites }
import ../share/session { Session, is_root }
import ../share/totals { RootCount, TopicTally }

pub data Traced { topic: SkillId, day: time.Date, roots: Set<SkillId> }

pub fn trace(map: Prerequisites, sessions: [Session]) -> List<Traced> {
  claim result.size == sessions.size
  claim every i in 0..sessions.size {
    result[i].topic == sessions[i].topic and every skill: SkillId {
      result[i].roots.has(skill) == is_root(map, sessions[i].marks, skill)
    }
  }

  var traced = List<Traced>()
  for held in sessions {
    traced.push(Traced { topic: held.topic, day: held.day, roots: session.roots(map, held.marks) })
  }

  traced
}

// A refresher on a skill helps each session that has it as a root.
pub spec fn helped_by(sessions: [Traced], skill: SkillId) -> Int {
  sessions.count(held => held.roots.has(skill))
}

// Every root, with the one that would help the most sessions first. A tie goes to the skill that
// was listed first.
pub fn ranking(sessions: [Traced]) -> List<RootCount> {
  claim every root in result {
    root.sessions == helped_by(sessions, root.skill) and root.sessions > 0
  }

  claim every skill: SkillId {
    result.count(root => root.skill == skill) == min(1, helped_by(sessions, skill))
  }

  claim every j in 0..result.size {
    every i in 0..j { result[i].sessions >= result[j].sessions }
  }

  // The harm would be a count that's inflated by several paths to one root.
  claim every root in result { root.sessions <= sessions.size }

  var ranked = List<RootCount>()
  for skill in every_root(sessions) {
    ranked.push(RootCount { skill, sessions: sessions.count(held => held.roots.has(skill)) })
  }

  ranked.sort_by(root => (-root.sessions, root.skill))
  ranked
}

fn every_root(sessions: [Traced]) -> Set<SkillId> {
  claim every skill: SkillId { result.has(skill) == (helped_by(sessions, skill) > 0) }

  var found = Set<SkillId>()
  for held in sessions {
    for skill in held.roots { found.add(skill) }
  }

  found
}

// For each place in the ranking, how many sessions that refresher or a higher one would help. A
// session with several roots counts once.
pub fn reach(sessions: [Traced], ranked: [RootCount]) -> List<Int> {
  var unhelped = sessions.filter(held => not held.roots.is_empty())
  with_gap = unhelped.size
  var reached = List<Int>()
  for root in ranked {
    unhelped.retain(held => not held.roots.has(root.skill))
    reached.push(with_gap - unhelped.size)
  }

  reached
}

// The topic that has the most sessions with a gap comes first.
pub fn by_topic(sessions: [Traced]) -> List<TopicTally> {
  var groups = Map<SkillId, List<Traced>>()
  for held in sessions { groups.get_or_insert(held.topic, []).push(held) }

  tallies = groups.map((topic, group) => TopicTally {
    topic,
    sessions: group.size,
    with_gap: group.count(held => not held.roots.is_empty()),
    roots: ranking(group),
  })

  tallies.sorted_by(tally => (-tally.with_gap, tally.topic))
}
