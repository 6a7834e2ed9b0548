// The totals on the first screen, which everyone may see.
import time
import server/backend { Now, User }
import ../share/curriculum { SkillId }
import ../share/period { Period }
import ./access
import ./state { State }
import ./tally { TopicTally }

// `reach` is how many sessions this refresher or a higher one would help.
pub data Refresher { key skill: SkillId, sessions: Int, reach: Int }

pub data Overview {
  sessions: Int,
  with_gap: Int,
  topics: List<TopicTally>,
  ranking: List<Refresher>,
}

// With a `topic`, only the sessions on that are counted.
export query overview(_: User, now: Now, db: State, period: Period, topic: SkillId?) -> Overview {
  today = time.date(now)
  counted = access.unsigned_sessions(db)
    .filter(held => period.has(held.day, today) and (topic is none or topic == held.topic))
  traced = tally.trace(db.prerequisites(), counted)
  ranked = tally.ranking(traced)
  reach = tally.reach(traced, ranked)

  Overview {
    sessions: traced.size,
    with_gap: traced.count(held => not held.roots.is_empty()),
    topics: tally.by_topic(traced),
    ranking: List.filled_by(ranked.size, i => Refresher {
      skill: ranked[i].skill,
      sessions: ranked[i].sessions,
      reach: reach[i],
    }),
  }
}
