// The plan, which everyone may see.
import time
import server/backend { Now, User }
import ../share/curriculum { SkillId }
import ./state { State }

pub data Start { topic: SkillId, day: time.Date }
pub data Booking { skill: SkillId, day: time.Date }

// The starts and the refreshers are in the order that their skills were added.
pub data Plan { today: time.Date, starts: List<Start>, refreshers: List<Booking> }

export query whole(_: User, now: Now, db: State) -> Plan {
  var starts = List<Start>(), refreshers = List<Booking>()
  for row in db.skills.all() {
    if row.value().start_day is some(day) { starts.push(Start { topic: row.key(), day }) }
    for day in row.value().refresher_days { refreshers.push(Booking { skill: row.key(), day }) }
  }

  Plan { today: time.date(now), starts, refreshers }
}
