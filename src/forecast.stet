// What the planned refreshers would do for the sessions that have been reported on the coming
// topics. Days are numbers here, since a busy plan compares a great many of them.
import time { DayNumber }
import ../share/curriculum { SkillId, is_topic, max_skills }
import ../share/prerequisites { Prerequisites }
import ../share/session { Session, Tracer }
import ./state { Skills }
import ./true_plan

pub fn is_in_time(day: DayNumber, start: DayNumber) -> Bool { 1 <= start - day <= 28 }

// When each coming topic starts, and each skill's refreshers.
pub data Schedule {
  starts: Map<SkillId, DayNumber> = Map(),
  refreshers: Map<SkillId, List<DayNumber>> = Map(),
}

pub fn schedule_of(skills: Skills, today: time.Date) -> Schedule {
  claim true_plan.is_schedule(result, skills, today)

  var schedule = Schedule {}
  for id in 1..max_skills + 1 {
    invariant every other: SkillId {
      schedule.starts.get(other)
        == if other < id { true_plan.coming_start(skills, today, other) } else { none }
    }

    invariant every other: SkillId {
      every day: DayNumber {
        true_plan.is_booked(schedule, other, day)
          == (other < id and true_plan.is_saved(skills, other, day))
      }
    }

    skill = skills.get(id) else continue
    schedule.refreshers[id] = skill.refresher_days.map(day => day.day_number())
    if is_topic(skill.details, skill.is_retired)
        and skill.start_day is some(start)
        and start.day_number() > today.day_number() {
      schedule.starts[id] = start.day_number()
    }
  }

  schedule
}

pub fn Schedule.has_in_time(self, skill: SkillId, start: DayNumber) -> Bool {
  claim every topic: SkillId {
    if @starts.get(topic) == start { result == true_plan.is_refreshed(self, skill, topic) }
  }

  @refreshers.get(skill) is some(days) and days.any(day => is_in_time(day, start))
}

// A session on a coming topic.
pub data Outlook {
  topic: SkillId,
  start: DayNumber,
  roots: Set<SkillId>,
  is_helped: Bool,
  is_covered: Bool,
}

pub fn outlooks(schedule: Schedule, map: Prerequisites, sessions: [Session]) -> List<Outlook> {
  require sessions.all(held => schedule.starts.has(held.topic))
  claim true_plan.are_outlooks(result, schedule, map, sessions)

  tracer = Tracer(map)
  sessions.map(held => outlook_of(schedule, tracer, held))
}

fn outlook_of(schedule: Schedule, tracer: Tracer, held: Session) -> Outlook {
  require schedule.starts.has(held.topic)
  claim true_plan.is_outlook(result, schedule, tracer.map, held)

  (start, roots) = (schedule.starts[held.topic], tracer.roots(held.marks))
  is_helped = roots.any(root => schedule.has_in_time(root, start))
  is_covered = is_helped and roots.all(root => schedule.has_in_time(root, start))
  Outlook { topic: held.topic, start, roots, is_helped, is_covered }
}

pub data Figures { sessions: Int = 0, with_gap: Int = 0, helped: Int = 0, covered: Int = 0 }

// With a `topic`, only the sessions on that are counted.
pub fn figures(coming: [Outlook], topic: SkillId?) -> Figures {
  claim result.sessions == coming.count(it => true_plan.is_on(it.topic, topic))
  claim result.with_gap
    == coming.count(it => true_plan.is_on(it.topic, topic) and not it.roots.is_empty())
  claim result.helped == coming.count(it => true_plan.is_on(it.topic, topic) and it.is_helped)
  claim result.covered == coming.count(it => true_plan.is_on(it.topic, topic) and it.is_covered)

  var counted = Figures {}
  for held in coming {
    if topic is not none and topic != held.topic { continue }
    counted.sessions += 1
    if not held.roots.is_empty() { counted.with_gap += 1 }
    if held.is_helped { counted.helped += 1 }
    if held.is_covered { counted.covered += 1 }
  }

  counted
}

// For each session that has this root, the day that its topic starts.
pub fn needs_of(coming: [Outlook], skill: SkillId) -> List<DayNumber> {
  claim identical(result, true_plan.needs_in(coming, skill))

  var needs = List<DayNumber>()
  for held in coming {
    if held.roots.has(skill) { needs.push(held.start) }
  }

  needs
}

pub fn met_by(needs: [DayNumber], day: DayNumber) -> Int {
  needs.count(start => is_in_time(day, start))
}

// `sessions` lack the skill, and have a topic that the day is in time for.
pub data Suggestion { skill: SkillId, day: time.Date, sessions: Int }

// It's none unless some session lacks the skill.
pub fn suggest(schedule: Schedule, skill: SkillId, needs: [DayNumber]) -> Suggestion? {
  spec lacking = true_plan.unmet_in(needs, schedule, skill)
  claim (result is none) == lacking.is_empty()
  claim if result is some(found) {
    found.skill == skill and is_best_day(lacking, found.day.day_number(), found.sessions)
  }

  unmet = needs.filter(start => not schedule.has_in_time(skill, start))
  start = try Set.of(unmet).keys().min_by(start => (-met_by(unmet, start - 1), start))
  Suggestion {
    skill,
    day: time.Date.from_day_number(start - 1),
    sessions: met_by(unmet, start - 1),
  }
}

pub spec fn is_best_day(unmet: [DayNumber], day: DayNumber, sessions: Int) -> Bool {
  unmet.any(start => start == day + 1)
    and sessions == met_by(unmet, day)
    and every rival: DayNumber {
      if unmet.any(start => start == rival + 1) {
        met_by(unmet, rival) < sessions or (met_by(unmet, rival) == sessions and day <= rival)
      }
    }
}
