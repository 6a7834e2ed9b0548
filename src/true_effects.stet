// What the claims about "Did it help?" mean, counted straight from the ticks. None of it runs.
part of did_it_help

// Each topic with five sessions on each side has the root in the same share of both.
pub spec fn no_share_changed(
  map: Prerequisites,
  sessions: [Session],
  id: SkillId,
  day: time.Date,
) -> Bool {
  every topic: SkillId { is_steady(true_sides(map, sessions, topic, id, day)) }
}

spec fn is_steady(topic: Sides) -> Bool {
  topic.earlier.sessions < 5
    or topic.later.sessions < 5
    or have_one_share(topic.earlier, topic.later)
}

spec fn have_one_share(a: Share, b: Share) -> Bool {
  a.rooted * b.sessions == b.rooted * a.sessions
}

spec fn is_within(held_on: time.Date, day: time.Date, first: Int, last: Int) -> Bool {
  day.day_number() + first <= held_on.day_number() <= day.day_number() + last
}

spec fn true_sides(
  map: Prerequisites,
  sessions: [Session],
  topic: SkillId,
  id: SkillId,
  day: time.Date,
) -> Sides {
  on_topic = sessions.filter(held => held.topic == topic)
  Sides {
    earlier: true_share(map, on_topic, id, day, -366, -1),
    later: true_share(map, on_topic, id, day, 1, 28),
  }
}

spec fn true_share(
  map: Prerequisites,
  sessions: [Session],
  id: SkillId,
  day: time.Date,
  first: Int,
  last: Int,
) -> Share {
  Share {
    rooted: sessions.count(
      held => is_within(held.day, day, first, last) and is_root(map, held.marks, id)
    ),
    sessions: sessions.count(held => is_within(held.day, day, first, last)),
  }
}

// By induction on the sessions.
proof fn share_agrees(
  map: Prerequisites,
  sessions: [Session],
  traced: [Traced],
  topic: SkillId,
  id: SkillId,
  day: time.Date,
  first: Int,
  last: Int,
) {
  require traced.size == sessions.size and every i in 0..sessions.size {
    traced[i].topic == sessions[i].topic
      and traced[i].day == sessions[i].day
      and traced[i].roots.has(id) == is_root(map, sessions[i].marks, id)
  }

  spec on_topic = traced.filter(held => held.topic == topic)
  spec share = true_share(map, sessions.filter(held => held.topic == topic), id, day, first, last)
  claim share.sessions == on_topic.count(held => is_within(held.day, day, first, last))
  claim share.rooted
    == on_topic.count(held => is_within(held.day, day, first, last) and held.roots.has(id))

  if sessions.size > 0 {
    share_agrees(
      map,
      sessions[..sessions.size - 1],
      traced[..traced.size - 1],
      topic,
      id,
      day,
      first,
      last,
    )
  }
}
