// What each figure of the plan should be, counted straight from the sessions' ticks. It's for the
// claims in plan.stet and forecast.stet, and none of it runs.
part true_plan_lemmas

import time { DayNumber }
import ../share/curriculum { SkillId }
import ../share/prerequisites { Prerequisites }
import ../share/session { Session, is_root }
import ./forecast { Figures, Outlook, Schedule, Suggestion }
import ./plan { Plan }
import ./state { Skills }

// `sessions` are those on the coming topics.
pub spec fn is_plan(
  sent: Plan,
  skills: Skills,
  schedule: Schedule,
  map: Prerequisites,
  sessions: [Session],
) -> Bool {
  opaque

  has_coming_topics = every id: SkillId {
    sent.topics.any(it => it.topic == id) == schedule.starts.has(id)
  }

  has_right_counts = every it in sent.refreshers {
    it.sessions == reached(schedule, map, sessions, it.skill, it.day.day_number())
  }

  suggests_each_once = every id: SkillId {
    sent.suggestions.count(it => it.skill == id)
      == if is_wanted(skills, schedule, map, sessions, id) { 1 } else { 0 }
  }

  are_figures(sent.total, schedule, map, sessions, none)
    and has_coming_topics
    and (every it in sent.topics { are_figures(it.figures, schedule, map, sessions, it.topic) })
    and has_right_counts
    and suggests_each_once
    and (every it in sent.suggestions { is_best(it, schedule, map, sessions) })
    and are_ranked(sent.suggestions)
}

pub spec fn are_ranked(suggestions: [Suggestion]) -> Bool {
  every j in 0..suggestions.size {
    every i in 0..j {
      (above, below) = (suggestions[i], suggestions[j])
      above.sessions > below.sessions
        or (above.sessions == below.sessions and above.skill <= below.skill)
    }
  }
}

// The schedule has the start of just the coming topics, and every saved refresher.
pub spec fn is_schedule(schedule: Schedule, skills: Skills, today: time.Date) -> Bool {
  every id: SkillId {
    identical(schedule.starts.get(id), coming_start(skills, today, id))
      and every day: DayNumber { is_booked(schedule, id, day) == is_saved(skills, id, day) }
  }
}

pub spec fn coming_start(skills: Skills, today: time.Date, id: SkillId) -> DayNumber? {
  skill = try skills.row(id)
  start = (try skill.start_day).day_number()
  if start <= today.day_number() or skill.is_retired or skill.details.strand != :calculus {
    return none
  }

  start
}

pub spec fn is_saved(skills: Skills, id: SkillId, day: DayNumber) -> Bool {
  skills.row(id) is some(skill) and skill.refresher_days.any(saved => saved.day_number() == day)
}

pub spec fn is_booked(schedule: Schedule, skill: SkillId, day: DayNumber) -> Bool {
  schedule.refreshers.get(skill) is some(days) and days.has(day)
}

spec fn is_in_time_for(schedule: Schedule, day: DayNumber, topic: SkillId) -> Bool {
  schedule.starts.get(topic) is some(start) and start - 28 <= day and day < start
}

pub spec fn is_refreshed(schedule: Schedule, skill: SkillId, topic: SkillId) -> Bool {
  opaque

  any day: DayNumber {
    is_booked(schedule, skill, day) and is_in_time_for(schedule, day, topic)
  }
}

spec fn has_gap(map: Prerequisites, held: Session) -> Bool {
  any skill: SkillId { is_root(map, held.marks, skill) }
}

spec fn is_helped(schedule: Schedule, map: Prerequisites, held: Session) -> Bool {
  any skill: SkillId {
    is_root(map, held.marks, skill) and is_refreshed(schedule, skill, held.topic)
  }
}

spec fn lacks(schedule: Schedule, map: Prerequisites, held: Session, skill: SkillId) -> Bool {
  is_root(map, held.marks, skill) and not is_refreshed(schedule, skill, held.topic)
}

spec fn is_covered(schedule: Schedule, map: Prerequisites, held: Session) -> Bool {
  has_gap(map, held) and every skill: SkillId { not lacks(schedule, map, held, skill) }
}

pub spec fn are_figures(
  sent: Figures,
  schedule: Schedule,
  map: Prerequisites,
  sessions: [Session],
  topic: SkillId?,
) -> Bool {
  opaque

  sent.sessions == sessions.count(held => is_on(held.topic, topic))
    and sent.with_gap == sessions.count(held => is_on(held.topic, topic) and has_gap(map, held))
    and sent.helped
      == sessions.count(held => is_on(held.topic, topic) and is_helped(schedule, map, held))
    and sent.covered
      == sessions.count(held => is_on(held.topic, topic) and is_covered(schedule, map, held))
}

// The total has no topic, and counts them all.
pub spec fn is_on(topic: SkillId, wanted: SkillId?) -> Bool { wanted is none or wanted == topic }

// The sessions that have this root, and a coming topic that the day is in time for.
pub spec fn reached(
  schedule: Schedule,
  map: Prerequisites,
  sessions: [Session],
  skill: SkillId,
  day: DayNumber,
) -> Int {
  sessions.count(held => {
    is_root(map, held.marks, skill) and is_in_time_for(schedule, day, held.topic)
  })
}

// Those of them that lack it.
pub spec fn newly_reached(
  schedule: Schedule,
  map: Prerequisites,
  sessions: [Session],
  skill: SkillId,
  day: DayNumber,
) -> Int {
  sessions.count(held => {
    lacks(schedule, map, held, skill) and is_in_time_for(schedule, day, held.topic)
  })
}

// The skill isn't retired, and some session lacks it.
pub spec fn is_wanted(
  skills: Skills,
  schedule: Schedule,
  map: Prerequisites,
  sessions: [Session],
  skill: SkillId,
) -> Bool {
  skills.row(skill)?.is_retired == false and is_lacking(schedule, map, sessions, skill)
}

pub spec fn is_lacking(
  schedule: Schedule,
  map: Prerequisites,
  sessions: [Session],
  skill: SkillId,
) -> Bool {
  opaque

  sessions.count(held => lacks(schedule, map, held, skill)) > 0
}

// A session lacks the skill, and its topic starts on the next day.
pub spec fn is_candidate(
  schedule: Schedule,
  map: Prerequisites,
  sessions: [Session],
  skill: SkillId,
  day: DayNumber,
) -> Bool {
  any held in sessions {
    lacks(schedule, map, held, skill)
      and schedule.starts.get(held.topic) is some(start)
      and start == day + 1
  }
}

// Its day is the candidate that's in time for the most sessions, or the earliest on a tie.
pub spec fn is_best(
  sent: Suggestion,
  schedule: Schedule,
  map: Prerequisites,
  sessions: [Session],
) -> Bool {
  opaque

  chosen = sent.day.day_number()
  is_candidate(schedule, map, sessions, sent.skill, chosen)
    and sent.sessions == newly_reached(schedule, map, sessions, sent.skill, chosen)
    and every day: DayNumber {
      rival = newly_reached(schedule, map, sessions, sent.skill, day)
      if is_candidate(schedule, map, sessions, sent.skill, day) {
        rival < sent.sessions or (rival == sent.sessions and chosen <= day)
      }
    }
}
