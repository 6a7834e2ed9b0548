pub type SmallId = Int where 1 <= it <= 6

// Adds each link that's accepted.
pub fn map_of(links: [(SmallId, SmallId)]) -> Prerequisites {
  var map = Prerequisites {}
  for (skill, prerequisite) in links {
    map.link(skill, prerequisite) catch _ {}
  }

  map
}

// A slow and obvious search, which only ends if the map has no circle.
pub fn has_way_down(map: Prerequisites, upper: SkillId, lower: SkillId) -> Bool {
  map.of(upper).any(next => next == lower or has_way_down(map, next, lower))
}

test "a refusal names the shortest circle that the link would close" {
  var map = map_of([(1, 2), (2, 3), (3, 4), (2, 4)])
  expect map.link(4, 1) fails Circle { skills: [4, 1, 2, 4] }
  expect map.link(3, 3) fails Circle { skills: [3, 3] }
  expect map.of(4).is_empty()
}

test "a link that's added twice is there once" { expect map_of([(1, 2), (1, 2)]).of(1) == [2] }

test "what's beneath a skill matches a plain search" (
  links: List<(SmallId, SmallId)>,
  upper: SmallId,
  lower: SmallId,
) {
  map = map_of(links)
  expect map.beneath(upper).has(lower) == has_way_down(map, upper, lower)

  chain = map.shortest_chain(upper, lower)
  expect chain.is_empty() != has_way_down(map, upper, lower)
  if not chain.is_empty() { expect chain.first() == upper and chain.last() == lower }
  for i in 1..chain.size { expect map.of(chain[i - 1]).has(chain[i]) }
}
