// Whether a skill's root has been rarer since each of its refreshers.
import time
import server/backend { User }
import ../share/curriculum { SkillId }
import ./access
import ./evidence { Share }
import ./state { State }
import ./tally

// The four weeks on each side of a refresher. Its own day is in neither.
pub data Effect { key day: time.Date, before: Share, after: Share }

const days_compared = 28

// The earliest refresher comes first.
export query effects(_: User, db: State, id: SkillId) -> List<Effect> {
  days = access.skill(db, id).refresher_days
  if days.is_empty() { return [] }

  traced = tally.trace(db.prerequisites(), access.unsigned_sessions(db))
  days.map(day => Effect {
    day,
    before: evidence.share_of(traced.filter(held => is_soon_after(held.day, day)), id),
    after: evidence.share_of(traced.filter(held => is_soon_after(day, held.day)), id),
  })
}

fn is_soon_after(first: time.Date, second: time.Date) -> Bool {
  1 <= second.day_number() - first.day_number() <= days_compared
}
