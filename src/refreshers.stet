// The query behind "Did it help?", which did_it_help.stet works out. A call's address has its
// file's name, so moving this would break open pages. Refreshers are added and moved in
// calendar.stet.
import server/backend { User }
import ../share/curriculum { SkillId }
import ./access
import ./did_it_help { Effect, judge, no_share_changed }
import ./state { State }

// The earliest refresher comes first.
export query effects(_: User, db: State, id: SkillId) -> List<Effect> {
  // The harm would be a change that only comes from which topics were taught.
  claim if succeeds {
    every effect in result {
      if no_share_changed(db.prerequisites(), access.saved_sessions(db), id, effect.day) {
        effect.before == effect.after
      }
    }
  }

  days = access.skill(db, id).refresher_days
  if days.is_empty() { return [] }
  judge(db.prerequisites(), access.unsigned_sessions(db), id, days)
}
