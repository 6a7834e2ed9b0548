import ./prerequisites { SmallId, has_way_down, map_of }

fn marks_of(shaky: [SkillId], solid: [SkillId] = []) -> Map<SkillId, Mark> {
  var marks = Map.of(shaky, skill => (skill, Mark.shaky))
  for skill in solid { marks[skill] = :solid }
  marks
}

test "a root that two paths lead to is found once" {
  diamond = map_of([(1, 2), (1, 3), (2, 4), (3, 4)])
  expect Tracer(diamond).roots(marks_of([1, 2, 3, 4])) == Set.of<SkillId>([4])
  expect Tracer(diamond).roots(marks_of([1, 2, 3], solid: [4])) == Set.of<SkillId>([2, 3])
}

test "a skill that's solid or unticked doesn't hide a shaky one beneath it" {
  ladder = map_of([(1, 2), (2, 3)])
  expect Tracer(ladder).roots(marks_of([1, 3])) == Set.of<SkillId>([3])
  expect Tracer(ladder).roots(marks_of([1, 3], solid: [2])) == Set.of<SkillId>([3])
}

test "a session with nothing shaky has no roots" {
  expect Tracer(map_of([(1, 2)])).roots(marks_of([], solid: [1, 2])).is_empty()
}

test "the roots match a plain search" (
  links: List<(SmallId, SmallId)>,
  shaky: List<SmallId>,
  skill: SmallId,
) {
  map = map_of(links)
  is_deepest = shaky.has(skill) and not shaky.any(other => has_way_down(map, skill, other))
  expect Tracer(map).roots(Map.of(shaky, id => (SkillId(id), Mark.shaky))).has(skill) == is_deepest
}
