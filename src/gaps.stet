// The totals on the first screen, which everyone may see.
import time
import server/backend { Now, User }
import ../share/curriculum { SkillId }
import ../share/period { Period }
import ../share/prerequisites { Prerequisites }
import ../share/session { Session }
import ../share/totals { Overview, Refresher }
import ./access
import ./saved_links
import ./state { State }
import ./tally
import ./true_counts

// With a `topic`, only the sessions on that are counted.
export query overview(_: User, now: Now, db: State, period: Period, topic: SkillId?) -> Overview {
  spec chosen = access.saved_sessions(db).filter(held => {
    period.has(held.day, time.date(now)) and (topic is none or topic == held.topic)
  })

  claim succeeds and true_counts.is_overview(result, db.prerequisites(), chosen)

  // The harm would be a student's trouble that's counted as no gap.
  claim if succeeds and saved_links.have_no_circle(db) {
    result.with_gap == true_counts.with_shaky_skill(chosen)
  }

  today = time.date(now)
  counted = access.unsigned_sessions(db)
    .filter(held => period.has(held.day, today) and (topic is none or topic == held.topic))
  map = db.prerequisites()
  proof saved_links.agree_on_circles(db, map)
  proof true_counts.every_trouble_is_counted(map, counted)
  add_up(map, counted)
}

fn add_up(map: Prerequisites, sessions: [Session]) -> Overview {
  claim true_counts.is_overview(result, map, sessions)

  traced = tally.trace(map, sessions)
  ranked = tally.ranking(traced)
  reach = tally.reach(traced, ranked)
  topics = tally.by_topic(traced)
  ranking = List.filled_by(ranked.size, i => Refresher {
    skill: ranked[i].skill,
    sessions: ranked[i].sessions,
    reach: reach[i],
  })

  proof true_counts.counts_agree(map, sessions, traced)
  proof true_counts.topics_agree(map, sessions, traced, topics)
  proof true_counts.ranking_agrees(map, sessions, traced, ranked, ranking)
  Overview {
    sessions: traced.size,
    with_gap: traced.count(held => not held.roots.is_empty()),
    topics,
    ranking,
  }
}
