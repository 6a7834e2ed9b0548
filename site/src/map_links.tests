type SmallId = Int where 1 <= it <= 40

test "in any map, a link crosses each row beside its boxes, and in a lane of its own" (
  pairs: List<(SmallId, SmallId)>,
) {
  var map = Prerequisites {}
  for (skill, prerequisite) in pairs {
    map.link(skill, prerequisite) catch _ {}
  }

  layout = map_layout.lay_out(map, List.filled_by(40, i => SkillId(i + 1)))
  width = 160.0 * F64(layout.widest_row)
  links = route(map, layout, width)
  expect links.size == map.builds_on.values().sum(lower => lower.size)

  var lanes = List<(Int, F64)>()
  for link in links {
    (top, bottom) = (layout.places[link.upper], layout.places[link.lower])
    expect link.top_row == top.row and link.xs.size == bottom.row - top.row + 1
    expect link.xs.first() == top.across * width and link.xs.last() == bottom.across * width
    for step in 1..link.xs.size - 1 {
      (row, x) = (top.row + step, link.xs[step])
      expect 0.0 <= x <= width and not lanes.has((row, x))
      expect layout.places.all((_, it) => it.row != row or (it.across * width - x).abs() > 76.0)
      lanes.push((row, x))
    }
  }
}
