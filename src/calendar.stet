// The days of the plan, which only a lead changes. A day may have passed, so that a lead can record
// what has been taught.
import calls { Edit }
import time
import server/backend { Now, Staff }
import ../share/curriculum { SkillId, max_refresher_days }
import ../share/names { contained }
import ./access
import ./state { Skill, State }

// None clears it.
export mutation set_start(
  _: Staff,
  now: Now,
  edit db: State,
  id: SkillId,
  day: Edit<time.Date?>,
) -> time.Date? {
  saved = access.skill(db, id)
  start_day = day.over(
    saved.start_day,
    message: "Someone else has changed that start day, so nothing was saved.",
  )
  if start_day is some(chosen) and start_day != saved.start_day {
    if saved.details.strand != :calculus {
      fail calls.invalid(
        "“{contained(saved.details.name)}” isn't a calculus topic, so it has no start day."
      )
    }

    check_new_day(saved, chosen, now)
  }

  db.skills.put(id, Skill { ..saved, start_day })
  start_day
}

export mutation add_refresher(_: Staff, now: Now, edit db: State, id: SkillId, day: time.Date) {
  db.skills.put(id, with_refresher(access.skill(db, id), day, now))
}

export mutation move_refresher(
  _: Staff,
  now: Now,
  edit db: State,
  id: SkillId,
  old_day: time.Date,
  day: time.Date,
) {
  without = without_refresher(access.skill(db, id), old_day)
  if day != old_day { db.skills.put(id, with_refresher(without, day, now)) }
}

export mutation cancel_refresher(_: Staff, edit db: State, id: SkillId, day: time.Date) {
  db.skills.put(id, without_refresher(access.skill(db, id), day))
}

fn with_refresher(skill: Skill, day: time.Date, now: Moment) -> Skill {
  check_new_day(skill, day, now)
  if skill.refresher_days.has(day) {
    fail calls.invalid("“{contained(skill.details.name)}” already has a refresher on that day.")
  }

  if skill.refresher_days.size >= max_refresher_days {
    fail calls.invalid("A skill can have up to {max_refresher_days} refreshers. Cancel one first.")
  }

  Skill { ..skill, refresher_days: (skill.refresher_days + [day]).sorted() }
}

// A refresher is known by its day, so one that has gone was changed after the lead saw it.
fn without_refresher(skill: Skill, day: time.Date) -> Skill {
  if not skill.refresher_days.has(day) {
    fail calls.invalid(
      "Someone else has moved or cancelled that refresher, so nothing was changed."
    )
  }

  Skill { ..skill, refresher_days: skill.refresher_days.filter(other => other != day) }
}

fn check_new_day(skill: Skill, day: time.Date, now: Moment) {
  if skill.is_retired {
    fail calls.invalid(
      "“{contained(skill.details.name)}” is retired, so it can't be given a new day."
    )
  }

  if time.days_between(time.date(now), day).abs() > 366 {
    fail calls.invalid("Choose a day within a year of today.")
  }
}
