// The flows from calculus topics to their roots. Only the ribbons are SVG, and they stretch to fit,
// so the labels stay readable at any width.
import ../../share/curriculum { SkillId }
import ../../share/period { Period }
import ../../share/totals { Overview }
import ../../src/skills { Skill }
import ./figures
import ./flow_layout { Bar, Flows, Ribbon }
import ./skill_parts { StrandLegend, name_of, strand_of }

// The bar that the pointer or the keyboard is on. It goes by its skill, since bars change places,
// and the bar that stands for several has none.
type Focus = nothing | topic(SkillId?) | root(SkillId?)

fn Focus.is_on(self, flows: Flows, ribbon: Ribbon) -> Bool {
  self == :topic(flows.topics[ribbon.topic].skill())
    or self == :root(flows.roots[ribbon.root].skill())
}

pub view FlowDiagram(overview: Overview, all_skills: [Skill], period: Period, filed_by: Text?) {
  var focus = Focus.nothing
  live flows = flow_layout.lay_out(overview)
  live lit = @flows.ribbons.filter(ribbon => @focus.is_on(@flows, ribbon))

  // A bar that stands for several skills gets no figures, since it may count a session twice.
  live is_on_one_topic = @focus is :topic(some(_))
  live is_on_one_root = @focus is :root(some(_))

  // The pointer may leave one bar after the keyboard has come to another.
  fn attend(bar: Focus, is_on: Bool) {
    if is_on { @focus = bar } else if @focus == bar { @focus = :nothing }
  }

  // A bar that's removed isn't told that it was left.
  task forget_removed_bar {
    run while @focus is not :nothing and @lit.is_empty()

    @focus = :nothing
  }

  <div class="flow-headings"><span>"Topic"</span><span>"Root"</span></div>
  <div class="flows" class.has-focus={not @lit.is_empty()} style.height="{@flows.height}px">
    <ol class="topics" aria-label="Topics">
      for i, bar in @flows.topics key bar.skill() {
        shared = @lit.filter(ribbon => ribbon.topic == i).sum(ribbon => ribbon.count)

        <BarItem
          bar={bar}
          all_skills={all_skills}
          is_lit={shared > 0}
          on.attend={attend(:topic(bar.skill()), value)}
        >
          if bar.skills is [id]
              and overview.topics.first_where(it => it.topic == id) is some(tally) {
            <a
              href={
                if filed_by is some(person_id) {
                  "/?topic={id}&period={period.name}&filed_by={person_id}"
                } else {
                  "/?topic={id}&period={period.name}"
                }
              }
            >
              {name_of(all_skills, id)}
            </a>
            <small>
              if @is_on_one_root and shared > 0 {
                "{shared} with this root"
              } else {
                "{tally.with_gap} of {tally.sessions} had a gap"
              }
            </small>
          } else {
            <span>"{bar.skills.size} other topics"</span>
          }
        </BarItem>
      }
    </ol>
    <Ribbons flows={@flows} focus={@focus} all_skills={all_skills}/>
    <ol class="roots" aria-label="Roots">
      for i, bar in @flows.roots key bar.skill() {
        shared = @lit.filter(ribbon => ribbon.root == i).sum(ribbon => ribbon.count)

        <BarItem
          bar={bar}
          all_skills={all_skills}
          is_lit={shared > 0}
          on.attend={attend(:root(bar.skill()), value)}
        >
          if bar.skills is [id] and overview.ranking.get(i) is some(refresher) {
            <a href="/skills/{id}">{name_of(all_skills, id)}</a>
            <small>
              if @is_on_one_topic and shared > 0 {
                "{shared} on this topic"
              } else {
                {figures.sessions(refresher.sessions)}
              }
            </small>
          } else {
            <span>"{bar.skills.size} other roots"</span>
          }
        </BarItem>
      }
    </ol>
  </div>
  <StrandLegend/>
}

// `on.attend` says whether the pointer or the keyboard is now on the bar.
view BarItem(bar: Bar, all_skills: [Skill], is_lit: Bool, on.attend: Bool, children: view()) {
  <li
    class="strand-{color_of(bar, all_skills)}"
    class.lit={is_lit}
    style.top="{bar.top}px"
    style.height="{bar.height}px"
    on.pointerenter={on.attend(true)}
    on.pointerleave={on.attend(false)}
    on.focusin={on.attend(true)}
    on.focusout={on.attend(false)}
  >
    <div>children()</div>
  </li>
}

view Ribbons(flows: Flows, focus: Focus, all_skills: [Skill]) {
  <svg
    viewBox="0 0 100 {flows.height}"
    preserveAspectRatio="none"
    role="img"
    aria-label="Flows from topics to roots"
  >
    for i, ribbon in flows.ribbons key i {
      (topic, root) = (flows.topics[ribbon.topic], flows.roots[ribbon.root])

      <path
        class="strand-{color_of(root, all_skills)}"
        class.lit={focus.is_on(flows, ribbon)}
        d={ribbon.outline()}
        data-tip="{title_of(topic, all_skills)} → {title_of(root, all_skills)}: {ribbon.count}"
      />
    }
  </svg>
}

fn color_of(bar: Bar, all_skills: [Skill]) -> Literal {
  if bar.skills is [id] and strand_of(all_skills, id) is some(strand) {
    strand.name
  } else {
    "mixed"
  }
}

fn title_of(bar: Bar, all_skills: [Skill]) -> Text {
  if bar.skills is [id] { name_of(all_skills, id) } else { "Others" }
}
