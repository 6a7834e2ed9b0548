// What the saved rows say about links and circles, for the claims, and the lemma that ties that to
// the map that the code works with. None of this runs.
import ../share/chains { Chain }
import ../share/curriculum { SkillId }
import ../share/prerequisites { Prerequisites }
import ./state { State }

// The row of `upper` says that it builds directly on `lower`.
pub spec fn has_link(db: State, upper: SkillId, lower: SkillId) -> Bool {
  db.skills.row(upper) is some(skill) and skill.builds_on.has(lower)
}

// `map` has every saved link, and no others.
pub spec fn match_map(db: State, map: Prerequisites) -> Bool {
  every upper: SkillId {
    every lower: SkillId { map.of(upper).has(lower) == has_link(db, upper, lower) }
  }
}

// Each skill's row links it to the next, and the last is the first again.
pub spec fn is_circle(db: State, chain: [SkillId]) -> Bool {
  chain.size >= 2
    and chain[0] == chain[chain.size - 1]
    and every i in 1..chain.size { has_link(db, chain[i - 1], chain[i]) }
}

// This reads the rows themselves, so that it shares no mistake with `State.prerequisites`.
pub spec fn have_no_circle(db: State) -> Bool {
  every chain: Chain { not is_circle(db, chain.skills) }
}

pub proof fn new_state_has_no_circle() { claim have_no_circle(State {}) }

pub proof fn agree_on_circles(db: State, map: Prerequisites) {
  require match_map(db, map)
  claim have_no_circle(db) == chains.has_no_circle(map)

  prove every chain: Chain {
    if is_circle(db, chain.skills) { not chains.has_no_circle(map) }
  } by {
    chains.shown_by(map, chain, chain.skills[0], chain.skills[0])
  }

  prove every skill: SkillId {
    every chain: Chain {
      if chains.leads(map, chain.skills, skill, skill) { is_circle(db, chain.skills) }
    }
  }
}
