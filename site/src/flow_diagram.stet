// The flows from calculus topics to their roots. Only the ribbons are SVG, and they stretch to fit,
// so the labels stay readable at any width.
import ../../share/curriculum { SkillId }
import ../../share/totals { Overview }
import ../../src/skills { Skill }
import ./figures
import ./flow_highlight { highlight }
import ./flow_layout { Bar, Flows, Side }
import ./skill_parts { StrandLegend, find_skill, name_of }

pub view FlowDiagram(overview: Overview, all_skills: [Skill], topic_address: fn(SkillId) -> Href) {
  live flows = flow_layout.lay_out(overview)
  live lit = highlight(@flows)

  <div class="flow-headings"><span>"Topic"</span><span>"Root"</span></div>
  <div class="flows" class.has-focus={@lit.is_showing} style.height="{@flows.height}px">
    <Column
      side={:topics}
      flows={@flows}
      lit={@lit}
      all_skills={all_skills}
      address_of={topic_address}
      total_of={id => topic_total(overview, id)}
    />
    <Ribbons flows={@flows} lit={@lit} all_skills={all_skills}/>
    <Column
      side={:roots}
      flows={@flows}
      lit={@lit}
      all_skills={all_skills}
      address_of={id => "/skills/{id}"}
      total_of={id => root_total(overview, id)}
    />
  </div>
  <StrandLegend/>
}

fn topic_total(overview: Overview, id: SkillId) -> Text? {
  tally = try overview.topics.first_where(it => it.topic == id)
  "{tally.with_gap} of {tally.sessions} had a gap"
}

fn root_total(overview: Overview, id: SkillId) -> Text? {
  figures.sessions((try overview.ranking.first_where(it => it.skill == id)).sessions)
}

// Beneath a skill's name is its total, or else what it shares with the bar that's lit across from
// it.
view Column(
  side: Side,
  flows: Flows,
  lit: highlight,
  all_skills: [Skill],
  address_of: fn(SkillId) -> Href,
  total_of: fn(SkillId) -> Text?,
) {
  <ol class={side.name} aria-label={side.label}>
    for bar in flows.bars(side) key bar.skill() {
      shared = lit.sessions_at(side, bar)

      <li
        class="strand-{color_of(bar, all_skills)}"
        class.lit={shared > 0}
        style.top="{bar.top}px"
        style.height="{bar.height}px"
        on.pointerenter={lit.attend(side, bar, true)}
        on.pointerleave={lit.attend(side, bar, false)}
        on.focusin={lit.attend(side, bar, true)}
        on.focusout={lit.attend(side, bar, false)}
      >
        <div>
          if bar.skill() is some(id) and total_of(id) is some(total) {
            <a href={address_of(id)}>{name_of(all_skills, id)}</a>
            <small>
              if shared > 0 and lit.gives_figures_to(side) {
                "{shared} {side.shared_words}"
              } else {
                {total}
              }
            </small>
          } else {
            <span>"{bar.skills.size} other {side.name}"</span>
          }
        </div>
      </li>
    }
  </ol>
}

view Ribbons(flows: Flows, lit: highlight, all_skills: [Skill]) {
  <svg
    viewBox="0 0 100 {flows.height}"
    preserveAspectRatio="none"
    role="img"
    aria-label="Flows from topics to roots"
  >
    for i, ribbon in flows.ribbons key i {
      (topic, root) = (flows.bar_of(ribbon, :topics), flows.bar_of(ribbon, :roots))

      <path
        class="strand-{color_of(root, all_skills)}"
        class.lit={lit.has(ribbon)}
        d={ribbon.outline()}
        data-tip="{title_of(topic, all_skills)} → {title_of(root, all_skills)}: {ribbon.count}"
      />
    }
  </svg>
}

fn color_of(bar: Bar, all_skills: [Skill]) -> Literal {
  if bar.skill() is some(id) and find_skill(all_skills, id) is some(skill) {
    skill.details.strand.name
  } else {
    "mixed"
  }
}

fn title_of(bar: Bar, all_skills: [Skill]) -> Text {
  if bar.skill() is some(id) { name_of(all_skills, id) } else { "Others" }
}
