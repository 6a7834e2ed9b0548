// The day of a skill's refresher, and whether its root has been rarer since.
import calls { Edit }
import time
import server/backend { Now, Staff, User }
import ../share/curriculum { SkillId }
import ./access
import ./evidence { Share }
import ./state { State }
import ./tally

// The day may have passed, so that a lead can record one that has been taught. None cancels it.
export mutation schedule(
  _: Staff,
  now: Now,
  edit db: State,
  id: SkillId,
  day: Edit<time.Date?>,
) -> time.Date? {
  saved = access.skill(db, id)
  refresher_day = day.over(saved.refresher_day)
  if refresher_day is some(chosen)
      and refresher_day != saved.refresher_day
      and (chosen.day_number() - time.date(now).day_number()).abs() > 366 {
    fail calls.invalid("Choose a day within a year of today.")
  }

  db.skills.put(id, state.Skill { ..saved, refresher_day })
  refresher_day
}

// The four weeks on each side of the refresher. Its own day is in neither.
pub data Effect { before: Share, after: Share }

const days_compared = 28

// It's none until the refresher has sessions on both sides of it.
export query effect(_: User, db: State, id: SkillId) -> Effect? {
  refresher_day = try access.skill(db, id).refresher_day
  (map, sessions) = (db.prerequisites(), access.unsigned_sessions(db))
  earlier = sessions.filter(held => is_soon_after(held.day, refresher_day))
  later = sessions.filter(held => is_soon_after(refresher_day, held.day))
  if earlier.is_empty() or later.is_empty() { return none }

  Effect {
    before: evidence.share_of(tally.trace(map, earlier), id),
    after: evidence.share_of(tally.trace(map, later), id),
  }
}

fn is_soon_after(first: time.Date, second: time.Date) -> Bool {
  1 <= second.day_number() - first.day_number() <= days_compared
}
