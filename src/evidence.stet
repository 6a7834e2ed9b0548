// What the last 12 weeks' reports say about one skill.
import time
import server/backend { Now, User }
import ../share/curriculum { SkillId }
import ../share/period { Period }
import ./access
import ./state { State }
import ./tally { Traced }

// The skill was a root in `rooted` of these `sessions`.
pub data Share { rooted: Int, sessions: Int }

pub data Week { key first_day: time.Date, share: Share }
pub data Undermined { key topic: SkillId, sessions: Int }

pub data Evidence {
  shaky: Int,
  solid: Int,
  overall: Share,
  weeks: List<Week>,         // The oldest comes first.
  topics: List<Undermined>,  // The one that it undermines most comes first.
}

const week_count = Period.term.weeks else panic("a term has an end")

export query about(_: User, now: Now, db: State, id: SkillId) -> Evidence {
  today = time.date(now)
  recent = access.unsigned_sessions(db).filter(held => Period.term.has(held.day, today))
  traced = tally.trace(db.prerequisites(), recent)

  Evidence {
    shaky: recent.count(held => held.marks.get(id) == :shaky),
    solid: recent.count(held => held.marks.get(id) == :solid),
    overall: share_of(traced, id),
    weeks: List.filled_by(week_count, weeks_ago => week(traced, id, today, weeks_ago)).reversed(),
    topics: tally.by_topic(traced.filter(held => held.roots.has(id)))
      .map(it => Undermined { topic: it.topic, sessions: it.sessions }),
  }
}

pub fn share_of(sessions: [Traced], id: SkillId) -> Share {
  Share { rooted: sessions.count(held => held.roots.has(id)), sessions: sessions.size }
}

fn week(sessions: [Traced], id: SkillId, today: time.Date, weeks_ago: Int) -> Week {
  Week {
    first_day: today.plus_days(-7 * weeks_ago - 6) else panic("that's a recent day"),
    share: share_of(sessions.filter(held => period.weeks_ago(held.day, today) == weeks_ago), id),
  }
}
