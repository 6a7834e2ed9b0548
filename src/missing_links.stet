// Links that the reports suggest and the map doesn't have.
import time
import server/backend { Now, Staff }
import ../share/curriculum { SkillId }
import ../share/period { Period }
import ../share/session { Tracer }
import ./access
import ./state { State }

// In this many sessions on the topic, the skill was shaky.
pub data MissingLink { topic: SkillId, skill: SkillId, sessions: Int }

// One session may be one unusual student.
const least_sessions = 2
const most_listed = 6

// Looks at the last 12 weeks, and gives the best supported first.
export query list(_: Staff, now: Now, db: State) -> List<MissingLink> {
  var counts = Map<(SkillId, SkillId), Int>()
  for held in access.unsigned_sessions(db) {
    if not Period.term.has(held.day, time.date(now)) { continue }
    for skill in session.with_mark(held.marks, :shaky) {
      counts.get_or_insert((held.topic, skill), 0) += 1
    }
  }

  tracer = Tracer(db.prerequisites())
  var found = counts.map(((topic, skill), sessions) => MissingLink { topic, skill, sessions })
  found.retain(link => {
    link.sessions >= least_sessions
      and not tracer.is_beneath(link.skill, link.topic)
      and not tracer.is_beneath(link.topic, link.skill)  // That link would close a circle.
      and not access.skill(db, link.topic).is_retired
      and not access.skill(db, link.skill).is_retired
  })

  found.sort_by(link => (-link.sessions, link.topic, link.skill))
  found.truncate(most_listed)
  found
}
