// Whether a skill's root has been rarer since each of its refreshers. Topics differ in how often
// they have a root, so each is only compared with itself.
part true_effects

import time
import ../share/curriculum { SkillId, least_sessions_compared }
import ../share/prerequisites { Prerequisites }
import ../share/session { Session, is_root }
import ./evidence { Share }
import ./tally { Traced }

// Of the sessions after a refresher, `compared` are on topics that have enough on each side, and
// the rest are `left_out`. `after` is the share of those compared that have the root, and `before`
// is what it would be if each topic had kept its earlier share.
pub data Effect {
  key day: time.Date,
  compared: Int,
  left_out: Int,
  before: Millionths,
  after: Millionths,
}

// A weighted share isn't a whole number of sessions, so both of these count millionths of one.
pub data Millionths { rooted: Int, sessions: Int }

const million = 1_000_000

const days_before = 366
const days_after = 28

pub fn judge(
  map: Prerequisites,
  sessions: [Session],
  id: SkillId,
  days: [time.Date],
) -> List<Effect> {
  claim every effect in result {
    if no_share_changed(map, sessions, id, effect.day) { effect.before == effect.after }
  }

  traced = tally.trace(map, sessions)
  topics = traced.group_by(held => held.topic)
  var found = List<Effect>()
  for day in days {
    invariant every effect in found {
      if no_share_changed(map, sessions, id, effect.day) { effect.before == effect.after }
    }

    var each_topic = List<Sides>()
    for topic, on_topic in topics {
      invariant if no_share_changed(map, sessions, id, day) { each_topic.all(is_steady) }

      proof share_agrees(map, sessions, traced, topic, id, day, -days_before, -1)
      proof share_agrees(map, sessions, traced, topic, id, day, 1, days_after)
      each_topic.push(sides(on_topic, id, day))
    }

    found.push(compare(day, each_topic))
  }

  found
}

// One topic's sessions on each side of a refresher.
data Sides { earlier: Share, later: Share }

fn sides(on_topic: [Traced], id: SkillId, day: time.Date) -> Sides {
  Sides {
    earlier: share_within(on_topic, id, day, -days_before, -1),
    later: share_within(on_topic, id, day, 1, days_after),
  }
}

// The sessions that were from `first` to `last` days after `day`.
fn share_within(sessions: [Traced], id: SkillId, day: time.Date, first: Int, last: Int) -> Share {
  claim result.sessions == sessions.count(held => is_within(held.day, day, first, last))
  claim result.rooted
    == sessions.count(held => is_within(held.day, day, first, last) and held.roots.has(id))

  var share = Share { rooted: 0, sessions: 0 }
  for held in sessions {
    if first <= time.days_between(day, held.day) <= last {
      share.sessions += 1
      if held.roots.has(id) { share.rooted += 1 }
    }
  }

  share
}

fn compare(day: time.Date, topics: [Sides]) -> Effect {
  claim result.day == day and if topics.all(is_steady) { result.before == result.after }

  var compared = 0, left_out = 0, before = 0, after = 0
  for topic in topics {
    invariant if topics.all(is_steady) { before == after }

    if min(topic.earlier.sessions, topic.later.sessions) < least_sessions_compared {
      left_out += topic.later.sessions
    } else {
      compared += topic.later.sessions
      before += expected_millionths(topic)
      after += topic.later.rooted * million
    }
  }

  Effect {
    day,
    compared,
    left_out,
    before: Millionths { rooted: before, sessions: compared * million },
    after: Millionths { rooted: after, sessions: compared * million },
  }
}

// How many of the later sessions would have the root, at the earlier share. It's rounded up, so
// that a total of exactly half a percent is rounded up on the page, as it would be for `after`.
fn expected_millionths(topic: Sides) -> Int {
  require topic.earlier.sessions > 0
  claim if have_one_share(topic.earlier, topic.later) { result == topic.later.rooted * million }

  (topic.earlier.rooted * topic.later.sessions * million).ceil_div(topic.earlier.sessions)
}
