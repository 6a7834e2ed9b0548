// What a tutor reports of a session, and how that's traced to its roots.
import bitset { BitSet }
import time
import ./chains
import ./curriculum { SkillId, max_skills }
import ./prerequisites { Prerequisites }

pub table Mark | label: Str {
  shaky        | "Shaky"
  solid        | "Solid"
}

// A skill has at most one mark. Nothing here is text, so there's nowhere to name a student.
pub data Session { topic: SkillId, day: time.Date, marks: Map<SkillId, Mark> = Map() }

// The skills that have this mark.
pub fn with_mark(marks: Map<SkillId, Mark>, wanted: Mark) -> Set<SkillId> {
  claim every skill: SkillId { result.has(skill) == (marks.get(skill) == wanted) }

  var found = Set<SkillId>()
  for skill, mark in marks {
    if mark == wanted { found.add(skill) }
  }

  found
}

// Knows what's beneath every skill, so that tracing a session takes one quick step for each tick,
// however deep the map is.
pub type Tracer { pub readonly map: Prerequisites, beneath: List<BitSet> }
  claim @beneath.size == max_skills
  claim every upper: SkillId {
    every lower: Int {
      @beneath[upper - 1].has(lower)
        == (1 <= lower <= max_skills and chains.rests_on(@map, upper, lower))
    }
  }

pub fn Tracer.new(map: Prerequisites) -> Tracer {
  claim identical(result.map, map)

  Tracer { map, beneath: List.filled_by(max_skills, i => bits_of(map.beneath(i + 1))) }
}

pub fn Tracer.is_beneath(self, lower: SkillId, upper: SkillId) -> Bool {
  claim result == chains.rests_on(@map, upper, lower)

  @beneath[upper - 1].has(lower)
}

// The deepest shaky skills. They're a set, so each is there once, however many paths lead to it.
pub fn Tracer.roots(self, marks: Map<SkillId, Mark>) -> Set<SkillId> {
  claim every skill: SkillId { result.has(skill) == is_root(@map, marks, skill) }

  shaky = with_mark(marks, :shaky)
  shaky_bits = bits_of(shaky)
  var found = Set<SkillId>()
  for skill in shaky {
    if not @beneath[skill - 1].has_any(shaky_bits) { found.add(skill) }
  }

  found
}

fn bits_of(skills: Set<SkillId>) -> BitSet {
  claim every n: Int { result.has(n) == (1 <= n <= max_skills and skills.has(n)) }

  var bits = BitSet()
  for skill in skills { bits.add(skill) }
  bits
}

// The rule, in the brief's words: it's shaky, and the session has no shaky skill beneath it.
pub spec fn is_root(map: Prerequisites, marks: Map<SkillId, Mark>, skill: SkillId) -> Bool {
  marks.get(skill) == :shaky and every lower: SkillId {
    if chains.rests_on(map, skill, lower) { marks.get(lower) != :shaky }
  }
}

// The harm would be a student's trouble that no refresher is credited with. So every shaky skill is
// a root or has one beneath it.
pub proof fn no_trouble_is_lost(map: Prerequisites, marks: Map<SkillId, Mark>, skill: SkillId) {
  require chains.has_no_circle(map) and marks.get(skill) == :shaky
  claim any root: SkillId {
    is_root(map, marks, root) and (root == skill or chains.rests_on(map, skill, root))
  }

  decreases chains.count_beneath(map, skill, max_skills)

  prove every lower: SkillId {
    if chains.rests_on(map, skill, lower) and marks.get(lower) == :shaky {
      any root: SkillId {
        is_root(map, marks, root) and chains.rests_on(map, skill, root)
      }
    }
  } by {
    chains.has_fewer_beneath(map, skill, lower, max_skills)
    no_trouble_is_lost(map, marks, lower)
    prove every root: SkillId {
      if chains.rests_on(map, lower, root) { chains.rests_on(map, skill, root) }
    } by {
      chains.is_transitive(map, skill, lower, root)
    }
  }
}
