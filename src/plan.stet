// The plan and its forecast, which everyone may see.
import time
import server/backend { Now, User }
import ../share/curriculum { SkillId, max_skills }
import ../share/prerequisites { Prerequisites }
import ../share/session { Session }
import ./access
import ./forecast { Figures, Outlook, Schedule, Suggestion }
import ./state { Skills, State }
import ./true_plan

pub data Start { topic: SkillId, day: time.Date }
pub data ComingTopic { topic: SkillId, start: time.Date, figures: Figures }

// One of a skill's refresher days. `sessions` have the skill as a root, and a coming topic that the
// day is in time for.
pub data Refresher { skill: SkillId, day: time.Date, sessions: Int }

// The suggestion for the most sessions comes first. Its ties and the other lists are in the order
// that the skills were added.
pub data Plan {
  today: time.Date,
  starts: List<Start>,
  refreshers: List<Refresher>,
  topics: List<ComingTopic>,
  total: Figures,
  suggestions: List<Suggestion>,
}

export query whole(_: User, now: Now, db: State) -> Plan {
  spec coming = forecast.schedule_of(db.skills, time.date(now))
  spec chosen = access.saved_sessions(db).filter(held => coming.starts.has(held.topic))
  claim succeeds and true_plan.is_plan(result, db.skills, coming, db.prerequisites(), chosen)

  today = time.date(now)
  schedule = forecast.schedule_of(db.skills, today)
  sessions = access.unsigned_sessions(db).filter(held => schedule.starts.has(held.topic))
  draw_up(db.skills, today, schedule, db.prerequisites(), sessions)
}

// This isn't given the reports, so it can't tell who filed one.
fn draw_up(
  skills: Skills,
  today: time.Date,
  schedule: Schedule,
  map: Prerequisites,
  sessions: [Session],
) -> Plan {
  proved require true_plan.is_schedule(schedule, skills, today)
  proved require sessions.all(held => schedule.starts.has(held.topic))
  claim true_plan.is_plan(result, skills, schedule, map, sessions)

  coming = forecast.outlooks(schedule, map, sessions)
  plan = Plan {
    today,
    starts: starts_of(skills),
    refreshers: refreshers_of(skills, coming),
    topics: coming_topics(schedule, coming),
    total: forecast.figures(coming, none),
    suggestions: suggestions(skills, schedule, coming),
  }

  proof true_plan.figures_agree(coming, schedule, map, sessions, none)
  prove every it in plan.topics {
    true_plan.are_figures(it.figures, schedule, map, sessions, it.topic)
  } by {
    true_plan.figures_agree(coming, schedule, map, sessions, it.topic)
  }

  prove every it in plan.refreshers {
    it.sessions == true_plan.reached(schedule, map, sessions, it.skill, it.day.day_number())
  } by {
    true_plan.needs_agree(coming, schedule, map, sessions, it.skill, it.day.day_number())
  }

  prove every id: SkillId {
    true_plan.is_lacking(schedule, map, sessions, id)
      == not true_plan.unmet_in(true_plan.needs_in(coming, id), schedule, id).is_empty()
  } by {
    true_plan.needs_agree(coming, schedule, map, sessions, id, 0)
  }

  prove every it in plan.suggestions { true_plan.is_best(it, schedule, map, sessions) } by {
    true_plan.best_agrees(coming, schedule, map, sessions, it)
  }

  plan
}

fn starts_of(skills: Skills) -> List<Start> {
  skills.all().to_list().filter_map(((topic, skill)) => Start { topic, day: try skill.start_day })
}

fn refreshers_of(skills: Skills, coming: [Outlook]) -> List<Refresher> {
  claim every it in result {
    it.sessions == forecast.met_by(true_plan.needs_in(coming, it.skill), it.day.day_number())
  }

  var found = List<Refresher>()
  for row in skills.all() {
    if row.value().refresher_days.is_empty() { continue }
    needs = forecast.needs_of(coming, row.key())
    for day in row.value().refresher_days {
      sessions = forecast.met_by(needs, day.day_number())
      found.push(Refresher { skill: row.key(), day, sessions })
    }
  }

  found
}

fn coming_topics(schedule: Schedule, coming: [Outlook]) -> List<ComingTopic> {
  claim every id: SkillId { result.any(it => it.topic == id) == schedule.starts.has(id) }
  claim every it in result { it.figures == forecast.figures(coming, it.topic) }

  var found = List<ComingTopic>()
  for topic, start in schedule.starts {
    figures = forecast.figures(coming, topic)
    found.push(ComingTopic { topic, start: time.Date.from_day_number(start), figures })
  }

  found
}

fn suggestions(skills: Skills, schedule: Schedule, coming: [Outlook]) -> List<Suggestion> {
  claim every id: SkillId {
    result.count(it => it.skill == id) == times_suggested(skills, schedule, coming, id)
  }

  claim every it in result {
    unmet = true_plan.unmet_in(true_plan.needs_in(coming, it.skill), schedule, it.skill)
    forecast.is_best_day(unmet, it.day.day_number(), it.sessions)
  }

  claim true_plan.are_ranked(result)

  var found = List<Suggestion>()
  for id in 1..max_skills + 1 {
    invariant every other: SkillId {
      found.count(it => it.skill == other)
        == if other < id { times_suggested(skills, schedule, coming, other) } else { 0 }
    }

    if skills.get(id)?.is_retired != false { continue }
    needs = forecast.needs_of(coming, id)
    if forecast.suggest(schedule, id, needs) is some(suggestion) { found.push(suggestion) }
  }

  found.sort_by(it => (-it.sessions, it.skill))
  found
}

spec fn times_suggested(skills: Skills, schedule: Schedule, coming: [Outlook], id: SkillId) -> Int {
  is_lacking = not true_plan.unmet_in(true_plan.needs_in(coming, id), schedule, id).is_empty()
  if is_lacking and skills.row(id)?.is_retired == false { 1 } else { 0 }
}
