type SmallId = Int where 1 <= it <= 8

test "each skill has a place of its own, below all that build on it" (
  links: List<(SmallId, SmallId)>,
) {
  var map = Prerequisites {}
  for (skill, prerequisite) in links {
    map.link(skill, prerequisite) catch _ {}
  }

  skills = List.filled_by(8, i => SkillId(i + 1))
  places = lay_out(map, skills).places

  for skill in skills {
    expect map.of(skill).all(lower => places[lower].row > places[skill].row)
    expect places.count((_, place) => place == places[skill]) == 1
  }
}

// At full zoom, a phone shows a row of 16 boxes at their own size.
test "a map of any size has no row of over 16 skills, and each is still below all that build on it" (
  count: SkillId,
  links: List<(SkillId, SkillId)>,
) {
  var map = Prerequisites {}
  for (skill, prerequisite) in links {
    map.link(skill % count + 1, prerequisite % count + 1) catch _ {}
  }

  skills = List.filled_by(count, i => SkillId(i + 1))
  layout = lay_out(map, skills)
  rows = skills.group_by(skill => layout.places[skill].row)

  expect rows.size == layout.rows and rows.all((_, row) => row.size <= layout.widest_row)
  expect layout.widest_row <= 16
  for skill in skills {
    expect map.of(skill).all(lower => layout.places[lower].row > layout.places[skill].row)
  }
}

test "linked skills are moved so that their lines don't cross" {
  var map = Prerequisites {}
  map.link(1, 4)
  map.link(2, 3)
  places = lay_out(map, [1, 2, 3, 4]).places
  expect places[1].across == places[4].across and places[2].across == places[3].across
}

test "a long name is broken near its middle" {
  expect label_lines("Product and quotient rules", 18) == ["Product and", "quotient rules"]
  expect label_lines("Unit circle", 18) == ["Unit circle"]
}
