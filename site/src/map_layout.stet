// Where each skill goes in the drawing of the map. Each is in a lower row than all that build on
// it.
import ../../share/curriculum { SkillId }
import ../../share/prerequisites { Prerequisites }

// The middle of a skill's box, as a share of the drawing's width, and its row from the top.
pub data Place { across: F64, row: Int }

pub data MapLayout { places: Map<SkillId, Place>, rows: Int, widest_row: Int }

// How many times the rows are reordered to bring linked skills closer.
const sweeps = 6

// The drawing shrinks to fit the screen, so a longer row couldn't be read even at full zoom.
const most_in_a_row = 16

pub fn lay_out(map: Prerequisites, skills: [SkillId]) -> MapLayout {
  var rows = in_rows(map, skills), places = Map<SkillId, Place>()
  for number, row in rows { spread(edit places, row, number) }

  neighbors = Map.of(
    skills,
    skill => (skill, map.of(skill) + skills.filter(other => map.of(other).has(skill))),
  )
  for _ in 0..sweeps {
    for number in 0..rows.size {
      rows[number].sort_by(skill => pull_on(places, neighbors[skill]))
      spread(edit places, rows[number], number)
    }
  }

  MapLayout { places, rows: rows.size, widest_row: rows.map(row => row.size).max() else 0 }
}

// The bottom rows have the skills that build on nothing, and the others are laid on those below.
fn in_rows(map: Prerequisites, skills: [SkillId]) -> List<List<SkillId>> {
  var rows = List<List<SkillId>>(), left = Set.of(skills)
  while not left.is_empty() {
    ready =
      skills.filter(skill => left.has(skill) and not map.of(skill).any(lower => left.has(lower)))
    if ready.is_empty() { panic("the server refuses circles") }
    for skill in ready { _ = left.swap_remove(skill) }
    for row in ready.chunks(most_in_a_row) { rows.push(row) }
  }

  rows.reversed()
}

fn spread(edit places: Map<SkillId, Place>, row: [SkillId], number: Int) {
  for i, skill in row {
    places[skill] = Place { across: (F64(i) + 0.5) / F64(row.size), row: number }
  }
}

// The average position of a skill's neighbors, in thousandths of the width.
fn pull_on(places: Map<SkillId, Place>, neighbors: [SkillId]) -> Int {
  if neighbors.is_empty() { return 1000 }  // A skill with no links goes at the end of its row.
  positions = neighbors.map(id => places[id].across)
  (1000.0 * positions.sum() / F64(positions.size)).to_int_clamped(0, 1000)
}

// SVG doesn't wrap text. This breaks a name at the space that's nearest to its middle.
pub fn label_lines(name: Str, fits: Int) -> List<Text> {
  words = name.words().list()
  if name.char_count() <= fits or words.size < 2 { return [name] }

  splits = List.filled_by(words.size - 1, i => (words[..=i].join(" "), words[i + 1..].join(" ")))
  (first, second) =
    splits.min_by(((a, b)) => max(a.char_count(), b.char_count())) else return [name]
  [first, second]
}
