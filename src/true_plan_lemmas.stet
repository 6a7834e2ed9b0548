// The forecast counts outlooks, and these show that it gets the same figures as a count of the
// ticks. Each that calls itself is an induction, which takes off the last session.
part of true_plan

pub spec fn is_outlook(it: Outlook, schedule: Schedule, map: Prerequisites, held: Session) -> Bool {
  it.topic == held.topic
    and schedule.starts.get(held.topic) == it.start
    and (every skill: SkillId { it.roots.has(skill) == is_root(map, held.marks, skill) })
    and it.is_helped == is_helped(schedule, map, held)
    and it.is_covered == is_covered(schedule, map, held)
}

pub spec fn are_outlooks(
  coming: [Outlook],
  schedule: Schedule,
  map: Prerequisites,
  sessions: [Session],
) -> Bool {
  coming.size == sessions.size
    and every i in 0..sessions.size { is_outlook(coming[i], schedule, map, sessions[i]) }
}

pub proof fn figures_agree(
  coming: [Outlook],
  schedule: Schedule,
  map: Prerequisites,
  sessions: [Session],
  topic: SkillId?,
) {
  require are_outlooks(coming, schedule, map, sessions)
  claim coming.count(it => is_on(it.topic, topic))
    == sessions.count(held => is_on(held.topic, topic))
  claim coming.count(it => is_on(it.topic, topic) and not it.roots.is_empty())
    == sessions.count(held => is_on(held.topic, topic) and has_gap(map, held))
  claim coming.count(it => is_on(it.topic, topic) and it.is_helped)
    == sessions.count(held => is_on(held.topic, topic) and is_helped(schedule, map, held))
  claim coming.count(it => is_on(it.topic, topic) and it.is_covered)
    == sessions.count(held => is_on(held.topic, topic) and is_covered(schedule, map, held))

  if sessions.size > 0 {
    figures_agree(coming[..coming.size - 1], schedule, map, sessions[..sessions.size - 1], topic)
  }
}

pub spec fn needs_in(coming: [Outlook], skill: SkillId) -> [DayNumber] {
  coming.filter(it => it.roots.has(skill)).map(it => it.start)
}

pub spec fn unmet_in(needs: [DayNumber], schedule: Schedule, skill: SkillId) -> [DayNumber] {
  needs.filter(start => not schedule.has_in_time(skill, start))
}

pub proof fn needs_agree(
  coming: [Outlook],
  schedule: Schedule,
  map: Prerequisites,
  sessions: [Session],
  skill: SkillId,
  day: DayNumber,
) {
  require are_outlooks(coming, schedule, map, sessions)

  spec needs = needs_in(coming, skill)
  spec unmet = unmet_in(needs, schedule, skill)
  claim needs.count(start => forecast.is_in_time(day, start))
    == reached(schedule, map, sessions, skill, day)
  claim unmet.count(start => forecast.is_in_time(day, start))
    == newly_reached(schedule, map, sessions, skill, day)
  claim unmet.any(start => start == day + 1) == is_candidate(schedule, map, sessions, skill, day)
  claim unmet.size == sessions.count(held => lacks(schedule, map, held, skill))

  if sessions.last() is some(last) and coming.last() is some(it) {
    prove is_outlook(it, schedule, map, last)
    prove schedule.has_in_time(skill, it.start) == is_refreshed(schedule, skill, last.topic)
    prove needs
      == needs_in(coming[..coming.size - 1], skill)
        + if it.roots.has(skill) { [it.start] } else { [] }
    needs_agree(coming[..coming.size - 1], schedule, map, sessions[..sessions.size - 1], skill, day)
  }
}

pub proof fn best_agrees(
  coming: [Outlook],
  schedule: Schedule,
  map: Prerequisites,
  sessions: [Session],
  it: Suggestion,
) {
  spec unmet = unmet_in(needs_in(coming, it.skill), schedule, it.skill)

  require are_outlooks(coming, schedule, map, sessions)
  require forecast.is_best_day(unmet, it.day.day_number(), it.sessions)

  claim is_best(it, schedule, map, sessions)

  prove every day: DayNumber {
    forecast.met_by(unmet, day) == newly_reached(schedule, map, sessions, it.skill, day)
      and unmet.any(start => start == day + 1)
        == is_candidate(schedule, map, sessions, it.skill, day)
  } by {
    needs_agree(coming, schedule, map, sessions, it.skill, day)
  }
}
