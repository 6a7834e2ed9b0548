// What the planned refreshers would do for the sessions that have been reported on the coming
// topics. Days are numbers here, since a busy plan compares a great many of them.
import time { DayNumber }
import ../share/curriculum { SkillId }
import ../share/prerequisites { Prerequisites }
import ../share/session { Session, Tracer }
import ./state { State }

fn is_in_time(day: DayNumber, start: DayNumber) -> Bool { 1 <= start - day <= 28 }

// When each coming topic starts, and each skill's refreshers.
pub data Schedule {
  starts: Map<SkillId, DayNumber> = Map(),
  refreshers: Map<SkillId, List<DayNumber>> = Map(),
}

pub fn schedule_of(db: State, today: time.Date) -> Schedule {
  var schedule = Schedule {}
  for row in db.skills.all() {
    skill = row.value()
    schedule.refreshers[row.key()] = skill.refresher_days.map(day => day.day_number())
    is_topic = skill.details.strand == :calculus and not skill.is_retired
    if is_topic and skill.start_day is some(start) and start.day_number() > today.day_number() {
      schedule.starts[row.key()] = start.day_number()
    }
  }

  schedule
}

fn Schedule.has_in_time(self, skill: SkillId, start: DayNumber) -> Bool {
  @refreshers.get(skill) is some(days) and days.any(day => is_in_time(day, start))
}

// A session on a coming topic.
pub data Outlook {
  topic: SkillId,
  start: DayNumber,
  roots: Set<SkillId>,
  is_helped: Bool,
  is_covered: Bool,
}

pub fn outlooks(schedule: Schedule, map: Prerequisites, sessions: [Session]) -> List<Outlook> {
  tracer = Tracer(map)
  var found = List<Outlook>()
  for held in sessions {
    start = schedule.starts.get(held.topic) else continue
    roots = tracer.roots(held.marks)
    is_helped = roots.any(root => schedule.has_in_time(root, start))
    is_covered = is_helped and roots.all(root => schedule.has_in_time(root, start))
    found.push(Outlook { topic: held.topic, start, roots, is_helped, is_covered })
  }

  found
}

pub data Figures { sessions: Int = 0, with_gap: Int = 0, helped: Int = 0, covered: Int = 0 }

// With a `topic`, only the sessions on that are counted.
pub fn figures(coming: [Outlook], topic: SkillId?) -> Figures {
  var counted = Figures {}
  for held in coming {
    if topic is not none and topic != held.topic { continue }
    counted.sessions += 1
    if not held.roots.is_empty() { counted.with_gap += 1 }
    if held.is_helped { counted.helped += 1 }
    if held.is_covered { counted.covered += 1 }
  }

  counted
}

// For each session that has this root, the day that its topic starts.
pub fn needs_of(coming: [Outlook], skill: SkillId) -> List<DayNumber> {
  var needs = List<DayNumber>()
  for held in coming {
    if held.roots.has(skill) { needs.push(held.start) }
  }

  needs
}

pub fn met_by(needs: [DayNumber], day: DayNumber) -> Int {
  needs.count(start => is_in_time(day, start))
}

// `sessions` lack the skill, and have a topic that the day is in time for.
pub data Suggestion { skill: SkillId, day: time.Date, sessions: Int }

// It's none unless some session lacks the skill.
pub fn suggest(schedule: Schedule, skill: SkillId, needs: [DayNumber]) -> Suggestion? {
  unmet = needs.filter(start => not schedule.has_in_time(skill, start))
  var best: (DayNumber, Int)? = none
  for start in Set.of(unmet) {
    day = DayNumber.of(start - 1) else panic("a coming topic starts after today")
    sessions = met_by(unmet, day)
    if best is some((best_day, most))
        and (most > sessions or (most == sessions and best_day < day)) {
      continue
    }

    best = (day, sessions)
  }

  best.map(((day, sessions)) => Suggestion { skill, day: time.Date.from_day_number(day), sessions })
}
