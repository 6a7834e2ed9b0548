// What "beneath" and "circle" mean in the claims, and the lemmas about them. None of this runs.
import ./curriculum { SkillId }
import ./prerequisites { Prerequisites }

pub spec data Chain { skills: [SkillId] }

// The chain has at least one link, and each skill in it builds directly on the next.
pub spec fn leads(map: Prerequisites, chain: [SkillId], upper: SkillId, lower: SkillId) -> Bool {
  chain.size >= 2
    and chain[0] == upper
    and chain[chain.size - 1] == lower
    and every i in 1..chain.size { map.of(chain[i - 1]).has(chain[i]) }
}

// `lower` is beneath `upper`.
pub spec fn rests_on(map: Prerequisites, upper: SkillId, lower: SkillId) -> Bool {
  opaque

  any chain: Chain { leads(map, chain.skills, upper, lower) }
}

pub spec fn has_no_circle(map: Prerequisites) -> Bool {
  every skill: SkillId { not rests_on(map, skill, skill) }
}

// `after` has the links of `before`, one from `skill` to `prerequisite`, and no others.
pub spec fn adds_link(
  before: Prerequisites,
  after: Prerequisites,
  skill: SkillId,
  prerequisite: SkillId,
) -> Bool {
  every upper: SkillId {
    every lower: SkillId {
      after.of(upper).has(lower)
        == (before.of(upper).has(lower) or (upper == skill and lower == prerequisite))
    }
  }
}

pub proof fn shown_by(map: Prerequisites, chain: Chain, upper: SkillId, lower: SkillId) {
  require leads(map, chain.skills, upper, lower)
  claim rests_on(map, upper, lower)
}

pub proof fn one_link_further(map: Prerequisites, top: SkillId, upper: SkillId, lower: SkillId) {
  require upper == top or rests_on(map, top, upper)
  require map.of(upper).has(lower)
  claim rests_on(map, top, lower)

  if upper == top { shown_by(map, Chain { skills: [top, lower] }, top, lower) }
  prove every chain: Chain {
    if leads(map, chain.skills, top, upper) { rests_on(map, top, lower) }
  } by {
    shown_by(map, Chain { skills: chain.skills + [lower] }, top, lower)
  }
}

// If no link leads out of a set, no chain does.
pub proof fn none_escapes(map: Prerequisites, top: SkillId, found: Set<SkillId>) {
  require every upper: SkillId {
    if upper == top or found.has(upper) {
      every lower in map.of(upper) { found.has(lower) }
    }
  }

  claim every lower: SkillId {
    if rests_on(map, top, lower) { found.has(lower) }
  }

  prove every lower: SkillId {
    every chain: Chain {
      if leads(map, chain.skills, top, lower) { found.has(lower) }
    }
  } by {
    stays_inside(map, top, found, chain.skills, lower)
  }
}

proof fn stays_inside(
  map: Prerequisites,
  top: SkillId,
  found: Set<SkillId>,
  chain: [SkillId],
  end: SkillId,
) {
  require every upper: SkillId {
    if upper == top or found.has(upper) {
      every lower in map.of(upper) { found.has(lower) }
    }
  }

  require leads(map, chain, top, end)
  claim found.has(end)

  if chain.size > 2 {
    stays_inside(map, top, found, chain[..chain.size - 1], chain[chain.size - 2])
  }
}

pub proof fn is_transitive(map: Prerequisites, top: SkillId, middle: SkillId, bottom: SkillId) {
  require rests_on(map, top, middle) and rests_on(map, middle, bottom)
  claim rests_on(map, top, bottom)

  prove every chain: Chain {
    if leads(map, chain.skills, middle, bottom) { rests_on(map, top, bottom) }
  } by {
    follows_chain(map, top, middle, bottom, chain.skills)
  }
}

proof fn follows_chain(
  map: Prerequisites,
  top: SkillId,
  middle: SkillId,
  bottom: SkillId,
  chain: [SkillId],
) {
  require rests_on(map, top, middle) and leads(map, chain, middle, bottom)
  claim rests_on(map, top, bottom)

  last_but_one = chain[chain.size - 2]
  if chain.size > 2 {
    follows_chain(map, top, middle, last_but_one, chain[..chain.size - 1])
  }

  one_link_further(map, top, last_but_one, bottom)
}

spec fn is_or_rests_on(map: Prerequisites, upper: SkillId, lower: SkillId) -> Bool {
  upper == lower or rests_on(map, upper, lower)
}

// A circle through the new link would need a way back up from `prerequisite` to `skill`.
pub proof fn link_makes_no_circle(
  before: Prerequisites,
  after: Prerequisites,
  skill: SkillId,
  prerequisite: SkillId,
) {
  require adds_link(before, after, skill, prerequisite)
  require skill != prerequisite and not rests_on(before, prerequisite, skill)
  claim if has_no_circle(before) { has_no_circle(after) }

  prove every top: SkillId {
    if rests_on(after, top, top) { rests_on(before, top, top) }
  } by {
    prove every chain: Chain {
      if leads(after, chain.skills, top, top) { rests_on(before, top, top) }
    } by {
      is_old_or_uses_link(before, after, skill, prerequisite, chain.skills, top, top)
      if rests_on(before, prerequisite, top) and rests_on(before, top, skill) {
        is_transitive(before, prerequisite, top, skill)
      }
    }
  }
}

proof fn is_old_or_uses_link(
  before: Prerequisites,
  after: Prerequisites,
  skill: SkillId,
  prerequisite: SkillId,
  chain: [SkillId],
  top: SkillId,
  bottom: SkillId,
) {
  require adds_link(before, after, skill, prerequisite) and leads(after, chain, top, bottom)
  claim rests_on(before, top, bottom)
    or (is_or_rests_on(before, top, skill) and is_or_rests_on(before, prerequisite, bottom))

  upper = chain[chain.size - 2]
  if chain.size > 2 {
    is_old_or_uses_link(before, after, skill, prerequisite, chain[..chain.size - 1], top, upper)
  }

  if before.of(upper).has(bottom) {
    if is_or_rests_on(before, top, upper) { one_link_further(before, top, upper, bottom) }
    if is_or_rests_on(before, prerequisite, upper) {
      one_link_further(before, prerequisite, upper, bottom)
    }
  }
}

// How many of the skills with ids up to `last` are beneath this one.
pub spec fn count_beneath(map: Prerequisites, skill: SkillId, last: SkillId) -> Int {
  claim result >= 0

  earlier = if last > 1 { count_beneath(map, skill, last - 1) } else { 0 }
  if rests_on(map, skill, last) { earlier + 1 } else { earlier }
}

// Each step down leaves fewer skills beneath, so no descent goes on forever.
pub proof fn has_fewer_beneath(map: Prerequisites, upper: SkillId, lower: SkillId, last: SkillId) {
  require rests_on(map, upper, lower) and not rests_on(map, lower, lower)
  claim count_beneath(map, lower, last) <= count_beneath(map, upper, last)
  claim if lower <= last {
    count_beneath(map, lower, last) < count_beneath(map, upper, last)
  }

  if last > 1 { has_fewer_beneath(map, upper, lower, last - 1) }
  if rests_on(map, lower, last) { is_transitive(map, upper, lower, last) }
}
