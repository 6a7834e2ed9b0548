// The totals on the first screen, for everyone's reports or for one person's.
import time
import server/backend { Now, User }
import ../share/curriculum { SkillId }
import ../share/period { Period }
import ../share/prerequisites { Prerequisites }
import ../share/session { Session }
import ../share/totals { Overview, RankedRoot }
import ./access
import ./saved_links
import ./state { State }
import ./tally
import ./true_counts

// With a `topic`, only the sessions on that are counted. This doesn't read the user, so the server
// runs it once for all the screens that follow it.
export query overview(_: User, now: Now, db: State, period: Period, topic: SkillId?) -> Overview {
  spec chosen = within(access.saved_sessions(db), now, period, topic)

  claim succeeds and true_counts.is_overview(result, db.prerequisites(), chosen)

  // The harm would be a student's trouble that's counted as no gap.
  claim if succeeds and saved_links.have_no_circle(db) {
    result.with_gap == true_counts.with_shaky_skill(chosen)
  }

  count(db, access.unsigned_sessions(db), now, period, topic)
}

pub data PersonsOverview { person_id: Text, overview: Overview }

// The same, for just the reports that one person filed. It's none if nobody is chosen.
export query of_person(
  user: User,
  now: Now,
  db: State,
  period: Period,
  topic: SkillId?,
  filed_by: Text?,
) -> PersonsOverview? {
  claim succeeds == (filed_by is not some(id) or access.may_choose(user, id))
  claim if succeeds { result?.person_id == filed_by }
  claim if succeeds and result is some(sent) {
    chosen = within(access.saved_sessions_of(db, sent.person_id), now, period, topic)
    true_counts.is_overview(sent.overview, db.prerequisites(), chosen)
      and if saved_links.have_no_circle(db) {
        sent.overview.with_gap == true_counts.with_shaky_skill(chosen)
      }
  }

  person_id = try filed_by
  sessions = access.sessions_of(db, user, person_id)
  PersonsOverview { person_id, overview: count(db, sessions, now, period, topic) }
}

spec fn within(sessions: [Session], now: Moment, period: Period, topic: SkillId?) -> [Session] {
  sessions.filter(held => {
    period.has(held.day, time.date(now)) and (topic is none or topic == held.topic)
  })
}

fn count(db: State, sessions: [Session], now: Moment, period: Period, topic: SkillId?) -> Overview {
  spec chosen = within(sessions, now, period, topic)
  claim true_counts.is_overview(result, db.prerequisites(), chosen)
  claim if saved_links.have_no_circle(db) {
    result.with_gap == true_counts.with_shaky_skill(chosen)
  }

  today = time.date(now)
  counted =
    sessions.filter(held => period.has(held.day, today) and (topic is none or topic == held.topic))
  map = db.prerequisites()
  proof saved_links.agree_on_circles(db, map)
  proof true_counts.every_trouble_is_counted(map, counted)
  add_up(map, counted)
}

fn add_up(map: Prerequisites, sessions: [Session]) -> Overview {
  claim true_counts.is_overview(result, map, sessions)

  traced = tally.trace(map, sessions)
  ranked = tally.ranking(traced)
  reach = tally.reach(traced, ranked)
  topics = tally.by_topic(traced)
  ranking = List.filled_by(ranked.size, i => RankedRoot {
    skill: ranked[i].skill,
    sessions: ranked[i].sessions,
    reach: reach[i],
  })

  proof true_counts.counts_agree(map, sessions, traced)
  proof true_counts.topics_agree(map, sessions, traced, topics)
  proof true_counts.ranking_agrees(map, sessions, traced, ranked, ranking)
  Overview {
    sessions: traced.size,
    with_gap: traced.count(held => not held.roots.is_empty()),
    topics,
    ranking,
  }
}
