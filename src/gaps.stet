// The totals on the first screen, which everyone may see.
import time
import server/backend { Now, User }
import ../share/curriculum { SkillId }
import ../share/period { Period }
import ../share/totals { Overview, Refresher }
import ./access
import ./state { State }
import ./tally

// With a `topic`, only the sessions on that are counted.
export query overview(_: User, now: Now, db: State, period: Period, topic: SkillId?) -> Overview {
  today = time.date(now)
  counted = access.unsigned_sessions(db)
    .filter(held => period.has(held.day, today) and (topic is none or topic == held.topic))
  traced = tally.trace(db.prerequisites(), counted)
  ranked = tally.ranking(traced)
  reach = tally.reach(traced, ranked)

  Overview {
    sessions: traced.size,
    with_gap: traced.count(held => not held.roots.is_empty()),
    topics: tally.by_topic(traced),
    ranking: List.filled_by(ranked.size, i => Refresher {
      skill: ranked[i].skill,
      sessions: ranked[i].sessions,
      reach: reach[i],
    }),
  }
}
