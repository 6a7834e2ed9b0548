// Adding up sessions: which roots undermine which topics, and which refreshers would help the most.
import time
import ../share/curriculum { SkillId }
import ../share/prerequisites { Prerequisites }
import ../share/session { Session, Tracer, is_root }
import ../share/totals { RootCount, TopicTally }

pub data Traced { topic: SkillId, day: time.Date, roots: Set<SkillId> }

pub fn trace(map: Prerequisites, sessions: [Session]) -> List<Traced> {
  claim result.size == sessions.size
  claim every i in 0..sessions.size {
    result[i].topic == sessions[i].topic
      and result[i].day == sessions[i].day
      and every skill: SkillId {
        result[i].roots.has(skill) == is_root(map, sessions[i].marks, skill)
      }
  }

  tracer = Tracer(map)
  var traced = List<Traced>()
  for held in sessions {
    traced.push(Traced { topic: held.topic, day: held.day, roots: tracer.roots(held.marks) })
  }

  traced
}

// A refresher on a skill helps each session that has it as a root.
pub spec fn helped_by(sessions: [Traced], skill: SkillId) -> Int {
  sessions.count(held => held.roots.has(skill))
}

// `ranked` has every root once, with the one that would help the most sessions first. A tie goes to
// the skill that was listed first.
pub spec fn is_ranking(ranked: [RootCount], sessions: [Traced]) -> Bool {
  has_right_counts = every root in ranked {
    root.sessions == helped_by(sessions, root.skill) and root.sessions > 0
  }

  has_each_once = every skill: SkillId {
    ranked.count(root => root.skill == skill) == min(1, helped_by(sessions, skill))
  }

  is_in_order = every j in 0..ranked.size {
    every i in 0..j {
      ranked[i].sessions > ranked[j].sessions
        or (ranked[i].sessions == ranked[j].sessions and ranked[i].skill < ranked[j].skill)
    }
  }

  has_right_counts and has_each_once and is_in_order
}

pub fn ranking(sessions: [Traced]) -> List<RootCount> {
  claim is_ranking(result, sessions)

  // The harm would be a count that's inflated by several paths to one root.
  claim every root in result { root.sessions <= sessions.size }

  var ranked = List<RootCount>()
  for skill in every_root(sessions) {
    ranked.push(RootCount { skill, sessions: sessions.count(held => held.roots.has(skill)) })
  }

  ranked.sort_by(root => (-root.sessions, root.skill))
  ranked
}

fn every_root(sessions: [Traced]) -> Set<SkillId> {
  claim every skill: SkillId { result.has(skill) == (helped_by(sessions, skill) > 0) }

  var found = Set<SkillId>()
  for held in sessions {
    for skill in held.roots { found.add(skill) }
  }

  found
}

pub spec fn has_root_among(held: Traced, ranked: [RootCount]) -> Bool {
  any root in ranked { held.roots.has(root.skill) }
}

// For each place in the ranking, how many sessions that refresher or a higher one would help. A
// session with several roots counts once.
pub fn reach(sessions: [Traced], ranked: [RootCount]) -> List<Int> {
  claim result.size == ranked.size
  claim every place in 0..ranked.size {
    result[place] == sessions.count(held => has_root_among(held, ranked[..=place]))
  }

  var unhelped = sessions.filter(held => not held.roots.is_empty())
  with_gap = unhelped.size
  var reached = List<Int>()
  for done, root in ranked {
    invariant identical(unhelped, unhelped_by(sessions, ranked[..done]))
    invariant reached.size == done
    invariant every place in 0..done {
      reached[place] == sessions.count(held => has_root_among(held, ranked[..=place]))
    }

    proof after_one_more(sessions, ranked, done)
    unhelped.retain(held => not held.roots.has(root.skill))
    reached.push(with_gap - unhelped.size)
  }

  reached
}

spec fn unhelped_by(sessions: [Traced], ranked: [RootCount]) -> [Traced] {
  sessions.filter(held => not held.roots.is_empty() and not has_root_among(held, ranked))
}

// One step of `reach`, by induction on the sessions.
proof fn after_one_more(sessions: [Traced], ranked: [RootCount], done: Int) {
  require 0 <= done < ranked.size
  claim identical(
    unhelped_by(sessions, ranked[..done]).filter(held => not held.roots.has(ranked[done].skill)),
    unhelped_by(sessions, ranked[..=done]),
  )

  claim sessions.count(held => has_root_among(held, ranked[..=done]))
    == sessions.count(held => not held.roots.is_empty())
      - unhelped_by(sessions, ranked[..=done]).size

  if sessions.last() is some(last) {
    prove has_root_among(last, ranked[..=done])
      == (has_root_among(last, ranked[..done]) or last.roots.has(ranked[done].skill))
    after_one_more(sessions[..sessions.size - 1], ranked, done)
  }
}

// A topic's figures, and its flows to its roots, come from just its own sessions.
pub spec fn is_tally(tally: TopicTally, on_topic: [Traced]) -> Bool {
  opaque

  tally.sessions == on_topic.size
    and tally.with_gap == on_topic.count(held => not held.roots.is_empty())
    and is_ranking(tally.roots, on_topic)
}

fn tally_of(topic: SkillId, on_topic: [Traced]) -> TopicTally {
  claim result.topic == topic and is_tally(result, on_topic)

  TopicTally {
    topic,
    sessions: on_topic.size,
    with_gap: on_topic.count(held => not held.roots.is_empty()),
    roots: ranking(on_topic),
  }
}

// Each topic that has a session. The one that has the most sessions with a gap comes first.
pub fn by_topic(sessions: [Traced]) -> List<TopicTally> {
  claim every topic: SkillId {
    result.count(tally => tally.topic == topic)
      == min(1, sessions.count(held => held.topic == topic))
  }

  claim every tally in result {
    is_tally(tally, sessions.filter(held => held.topic == tally.topic))
  }

  claim every j in 0..result.size {
    every i in 0..j {
      result[i].with_gap > result[j].with_gap
        or (result[i].with_gap == result[j].with_gap and result[i].topic < result[j].topic)
    }
  }

  groups = sessions.group_by(held => held.topic)
  prove every topic: SkillId {
    groups.has(topic) == (sessions.count(held => held.topic == topic) > 0)
  }

  var tallies = List<TopicTally>()
  for topic, group in groups {
    invariant tallies.all_distinct(tally => tally.topic)
    invariant every tally in tallies { not _rest.has(tally.topic) }

    tallies.push(tally_of(topic, group))
  }

  tallies.sort_by(tally => (-tally.with_gap, tally.topic))
  tallies
}
