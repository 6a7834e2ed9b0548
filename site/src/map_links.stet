// The way that each link takes through the drawing of the map. One that passed behind a box would
// seem to end there, so it only crosses a row in a gap, and only goes sideways between two rows.
import ../../share/curriculum { SkillId }
import ../../share/prerequisites { Prerequisites }
import ./map_layout { MapLayout }

pub const box_width = 140.0
pub const box_height = 46.0
pub const row_height = 100.0

// How far a link keeps from a box, and from another link in its gap, if there's room.
const clearance = 24.0
const lane_width = 9.0

// `xs` says where the link is in each row, from that of `upper` down to that of `lower`.
pub data Link { upper: SkillId, lower: SkillId, top_row: Int, xs: List<F64> }

pub fn route(map: Prerequisites, layout: MapLayout, width: F64) -> List<Link> {
  var links = List<Link>()
  for upper, top in layout.places {
    for lower in map.of(upper) {
      bottom = layout.places[lower]
      xs = [top.across * width] + List.filled(bottom.row - top.row, bottom.across * width)
      links.push(Link { upper, lower, top_row: top.row, xs })
    }
  }

  for row in 0..layout.rows {
    cross_row(edit links, row, layout.places.count((_, place) => place.row == row), width)
  }

  links
}

// Gives each link that crosses this row a lane of its own, in the gap that's nearest to a straight
// line from where it has got to. The boxes are evenly spread, and there's a gap at each end too.
fn cross_row(edit links: List<Link>, row: Int, boxes: Int, width: F64) {
  pitch = width / F64(boxes)
  var gaps = List.filled(boxes + 1, List<(F64, Int)>())
  for number, link in links {
    (step, last) = (row - link.top_row, link.xs.size - 1)
    if not (0 < step < last) { continue }
    x = link.xs[step - 1] + (link.xs[last] - link.xs[step - 1]) / F64(last - step + 1)
    gaps[(x / pitch).round().to_int_clamped(0, boxes)].push((x, number))
  }

  to_a_box = (pitch - box_width) / 2.0
  half_gap = max(to_a_box / 3.0, to_a_box - clearance)
  for gap in 0..=boxes {
    gaps[gap].sort_with((a, b) => a.0 < b.0)
    middle = F64(gap) * pitch
    (left, right) = (max(0.0, middle - half_gap), min(width, middle + half_gap))
    spacing = min(lane_width, (right - left) / F64(max(1, gaps[gap].size)))
    var first_free = left
    for lane, (wanted, number) in gaps[gap] {
      last_free = right - spacing * F64(gaps[gap].size - 1 - lane)
      x = min(max(wanted, first_free), last_free)
      edit link = links[number]
      link.xs[row - link.top_row] = x
      first_free = x + spacing
    }
  }
}

pub fn middle_of_row(row: Int) -> F64 { (F64(row) + 0.5) * row_height }

// An SVG path from the bottom of one box to the top of the other.
pub fn Link.path(self) -> Text {
  var path = "M{@xs[0]} {middle_of_row(@top_row) + box_height / 2.0}"
  for step in 1..@xs.size {
    (from, to, y) = (@xs[step - 1], @xs[step], middle_of_row(@top_row + step))
    bend = y - row_height / 2.0
    path.add(" C{from} {bend} {to} {bend} {to} {y - box_height / 2.0}")
    if step < @xs.size - 1 { path.add(" L{to} {y + box_height / 2.0}") }
  }

  path
}
