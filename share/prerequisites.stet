// Which skills build on which. The server checks links and traces reports with this, and the page
// uses the same code to show a report's roots while it's being ticked.
import ./chains
import ./curriculum { SkillId }

pub data Prerequisites { builds_on: Map<SkillId, List<SkillId>> = Map() }

// The skills that this one is linked to directly.
pub fn Prerequisites.of(self, skill: SkillId) -> [SkillId] {
  // The code and the claims both call this, so only this claim would notice a mistake in it.
  claim every lower: SkillId {
    result.has(lower) == (@builds_on.get(skill) is some(direct) and direct.has(lower))
  }

  if @builds_on.get(skill) is some(direct) { direct } else { [] }
}

// Every skill that's beneath this one, however far down.
pub fn Prerequisites.beneath(self, skill: SkillId) -> Set<SkillId> {
  claim every lower: SkillId { result.has(lower) == chains.rests_on(self, skill, lower) }

  // The invariants say that all that's found is beneath, and that a skill which is no longer
  // waiting has had all its links followed.
  var found = Set<SkillId>(), waiting: List<SkillId> = [skill]
  while waiting.pop() is some(upper) {
    invariant every lower in found { chains.rests_on(self, skill, lower) }
    invariant every next in waiting { next == skill or found.has(next) }
    invariant every seen: SkillId {
      if (seen == skill or found.has(seen)) and not waiting.has(seen) {
        every lower in @of(seen) { found.has(lower) }
      }
    }

    for done, lower in @of(upper) {
      invariant every i in 0..done { found.has(@of(upper)[i]) }
      invariant every seen in found { chains.rests_on(self, skill, seen) }
      invariant every next in waiting { next == skill or found.has(next) }
      invariant every seen: SkillId {
        if (seen == skill or found.has(seen)) and seen != upper and not waiting.has(seen) {
          every next in @of(seen) { found.has(next) }
        }
      }

      proof chains.one_link_further(self, skill, upper, lower)
      if not found.has(lower) {
        found.add(lower)
        waiting.push(lower)
      }
    }
  }

  proof chains.none_escapes(self, skill, found)
  found
}

// Each skill in it would build on the next, and the last is the first again.
pub data Circle { skills: List<SkillId> }

// Has `skill` build on `prerequisite`, unless that would close a circle.
pub fn Prerequisites.link(edit self, skill: SkillId, prerequisite: SkillId) fails Circle {
  claim fails == (skill == prerequisite or chains.rests_on(old self, prerequisite, skill))
  claim if succeeds { chains.adds_link(old self, self, skill, prerequisite) }
  claim if fails { identical(self, old self) }

  // This is the harm that the refusal is for.
  claim if chains.has_no_circle(old self) { chains.has_no_circle(self) }

  if skill == prerequisite { fail Circle { skills: [skill, skill] } }
  if @beneath(prerequisite).has(skill) {
    fail Circle { skills: [skill] + @shortest_chain(prerequisite, skill) }
  }

  if not @of(skill).has(prerequisite) { @builds_on.get_or_insert(skill, []).push(prerequisite) }
  proof chains.link_makes_no_circle(old self, self, skill, prerequisite)
}

// One of the shortest ways down from `upper` to `lower`, with both ends, or [] if there's none.
pub fn Prerequisites.shortest_chain(self, upper: SkillId, lower: SkillId) -> List<SkillId> {
  var seen = Set.of([upper]), waiting = Deque<List<SkillId>>()
  waiting.push_back([upper])
  while waiting.pop_front() is some(chain) {
    for next in @of(chain[chain.size - 1]) {
      if next == lower { return chain + [next] }
      if seen.has(next) { continue }
      seen.add(next)
      waiting.push_back(chain + [next])
    }
  }

  []
}
