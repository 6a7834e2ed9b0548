// The plan and its forecast, which everyone may see.
import time
import server/backend { Now, User }
import ../share/curriculum { SkillId }
import ./access
import ./forecast { Figures, Suggestion }
import ./state { State }

pub data Start { topic: SkillId, day: time.Date }
pub data ComingTopic { topic: SkillId, start: time.Date, figures: Figures }

// `sessions` have the skill as a root, and a coming topic that the day is in time for.
pub data Booking { skill: SkillId, day: time.Date, sessions: Int }

// The suggestion for the most sessions comes first. Its ties and the other lists are in the order
// that the skills were added.
pub data Plan {
  today: time.Date,
  starts: List<Start> = [],
  refreshers: List<Booking> = [],
  topics: List<ComingTopic> = [],
  total: Figures,
  suggestions: List<Suggestion> = [],
}

export query whole(_: User, now: Now, db: State) -> Plan {
  today = time.date(now)
  schedule = forecast.schedule_of(db, today)
  coming = forecast.outlooks(schedule, db.prerequisites(), access.unsigned_sessions(db))

  var plan = Plan { today, total: forecast.figures(coming, none) }
  for row in db.skills.all() {
    (id, skill) = (row.key(), row.value())
    if skill.start_day is some(day) {
      plan.starts.push(Start { topic: id, day })
      if schedule.starts.has(id) {
        plan.topics.push(ComingTopic {
          topic: id,
          start: day,
          figures: forecast.figures(coming, id),
        })
      }
    }

    needs = forecast.needs_of(coming, id)
    for day in skill.refresher_days {
      sessions = forecast.met_by(needs, day.day_number())
      plan.refreshers.push(Booking { skill: id, day, sessions })
    }

    if not skill.is_retired and forecast.suggest(schedule, id, needs) is some(suggestion) {
      plan.suggestions.push(suggestion)
    }
  }

  plan.suggestions.sort_by(it => (-it.sessions, it.skill))
  plan
}
