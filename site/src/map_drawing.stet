// The map as a picture, with the foundations at the bottom.
import extra/zoomable { Zoomable }
import ../../share/curriculum { SkillId }
import ../../share/totals { RankedRoot }
import ../../src/skills { Skill }
import ./figures
import ./map_layout { Place }
import ./map_links { box_height, box_width, row_height }
import ./skill_parts { StrandLegend, prerequisites_of }

const column_width = 160.0
const least_width = 1100.0
const letters_in_a_line = 18

// `ranking` says how often each skill has been a root.
pub view MapDrawing(all_skills: [Skill], ranking: [RankedRoot]) {
  var focus: SkillId? = none
  live map = prerequisites_of(all_skills)
  live layout = map_layout.lay_out(@map, all_skills.map(skill => skill.id))
  live width = max(least_width, F64(@layout.widest_row) * column_width)
  live links = map_links.route(@map, @layout, @width)

  // The skill that the pointer or the keyboard is on, and all that's beneath it.
  live lit: List<SkillId> = if @focus is some(id) { [id] + @map.beneath(id).keys() } else { [] }

  <Zoomable label="The skill map">
    <svg
      viewBox="0 0 {@width} {F64(@layout.rows) * row_height}"
      class.has-focus={@focus is not none}
    >
      for link in @links key (link.upper, link.lower) {
        <path class.lit={@lit.has(link.upper)} d={link.path()}/>
      }
      for skill in all_skills {
        <SkillBox
          skill={skill}
          middle={middle_of(@layout.places[skill.id], @width)}
          root_of={ranking.first_where(it => it.skill == skill.id)?.sessions else 0}
          is_lit={@lit.has(skill.id)}
          on.attend={@focus = if value { skill.id } else { none }}
        />
      }
    </svg>
  </Zoomable>
  <StrandLegend/>
}

// `on.attend` says whether the pointer or the keyboard is now on the box.
view SkillBox(skill: Skill, middle: (F64, F64), root_of: Int, is_lit: Bool, on.attend: Bool) {
  live lines = map_layout.label_lines(skill.details.name, letters_in_a_line)

  // A link is only an SVG link inside an SVG element of the same view.
  <g
    transform="translate({middle.0} {middle.1})"
    class="box strand-{skill.details.strand.name}"
    class.lit={is_lit}
    class.retired={skill.is_retired}
    on.pointerenter={on.attend(true)}
    on.pointerleave={on.attend(false)}
    on.focusin={on.attend(true)}
    on.focusout={on.attend(false)}
  >
    <a href="/skills/{skill.id}" aria-label={skill.details.name}>
      <rect
        x={-box_width / 2.0}
        y={-box_height / 2.0}
        width={box_width}
        height={box_height}
        rx="8"
      />
      for i, text in @lines key i {
        // A line that's still too long is squeezed into the box.
        <text
          y={i * 15 - (@lines.size - 1) * 15 / 2}
          textLength={if text.char_count() > letters_in_a_line + 2 { box_width - 10.0 }}
          lengthAdjust="spacingAndGlyphs"
        >
          {text}
        </text>
      }
      if root_of > 0 {
        <g
          class="count"
          transform="translate({box_width / 2.0 - 10.0} {-box_height / 2.0})"
          data-tip="A root in {figures.sessions(root_of)}"
        >
          <rect x="-16" y="-9" width="32" height="18" rx="9"/>
          <text>"{root_of}"</text>
        </g>
      }
    </a>
  </g>
}

fn middle_of(place: Place, width: F64) -> (F64, F64) {
  (place.across * width, map_links.middle_of_row(place.row))
}
