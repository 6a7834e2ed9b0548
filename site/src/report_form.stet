// The fields of a report, which a new one and a correction share.
import editing { Draft }
import ../../share/curriculum { SkillId, Strand }
import ../../share/names { contained }
import ../../share/session { Mark, Session, Tracer }
import ../../src/skills { Skill }
import ./layout { AskBeforeLeaving }
import ./skill_parts { SkillPicker, StrandName, is_topic, prerequisites_of }
import ./trace { Trace }

// The form round them has to have this id.
pub const report_form_id = "report"

// `saved` is the report that's being corrected. Its topic and the skills that it ticks stay on
// offer, even if they've been retired. `children` are the form's buttons.
pub view ReportFields(
  edit draft: Draft<Session>,
  saved: Session? = none,
  all_skills: [Skill],
  children: view(),
) {
  live marks = @draft.marks.value() else Map<SkillId, Mark>()

  // The ticks aren't in fields, so Stet can't put them back after a reload or a link.
  <AskBeforeLeaving form_id={report_form_id}/>
  <div class="report">
    <div class="report-steps">
      <TopicChoices draft={edit @draft} saved={saved} all_skills={all_skills}/>
      if @draft.topic.value() is some(topic) {
        <Checklist
          topic={topic}
          saved={saved}
          all_skills={all_skills}
          marks={@marks}
          on.change={@draft.marks.set(value)}
        />
      }
    </div>
    <aside class="card stack">
      <h2>"Where it leads"</h2>
      if @draft.topic.value() is some(topic) {
        <Trace topic={topic} marks={@marks} all_skills={all_skills}/>
      } else {
        <p class="muted">"Choose the topic, and the skills beneath it will be listed."</p>
      }
      <div>
        <label>"Day of the session" <input type="date" value={edit @draft.day} required/></label>
      </div>
      children()
    </aside>
  </div>
}

view TopicChoices(edit draft: Draft<Session>, saved: Session?, all_skills: [Skill]) {
  live topics = all_skills.filter(skill => {
    is_topic(skill) or @draft.topic.value() == skill.id or saved?.topic == skill.id
  })

  // A topic can't be ticked, so its tick waits here until another topic is chosen.
  var set_aside: (SkillId, Mark)? = none

  fn set_tick_aside(topic: SkillId) {
    var marks = @draft.marks.value() else Map<SkillId, Mark>()
    if @set_aside is some((skill, mark)) and not marks.has(skill) { marks[skill] = mark }
    @set_aside = marks.swap_remove(topic).map(mark => (topic, mark))
    @draft.marks.set(marks)
  }

  <fieldset>
    <legend><h2>"What were you teaching?"</h2></legend>
    // Enter would file the report before anything is ticked.
    <div class="topics" on.keydown.enter={event.prevent_default()}>
      for topic in @topics {
        <label>
          <input
            type="radio"
            name="topic"
            value={topic.id}
            checked={edit @draft.topic}
            required
            on.change={set_tick_aside(topic.id)}
          />
          {topic.details.name}
        </label>
      }
    </div>
  </fieldset>
}

fn with_change(take marks: Map<SkillId, Mark>, skill: SkillId, mark: Mark?) -> Map<SkillId, Mark> {
  if mark is some(given) { marks[skill] = given } else { _ = marks.swap_remove(skill) }
  marks
}

// Lists what's beneath the topic, and any other skill that has been ticked.
view Checklist(
  topic: SkillId,
  saved: Session?,
  all_skills: [Skill],
  marks: Map<SkillId, Mark>,
  on.change: Map<SkillId, Mark>,
) {
  live tracer = Tracer(prerequisites_of(all_skills))
  live roots = @tracer.roots(marks)
  live listed = all_skills.filter(skill => {
    marks.has(skill.id)
      or (saved is some(held) and held.marks.has(skill.id) and skill.id != topic)
      or (@tracer.is_beneath(skill.id, topic) and not skill.is_retired)
  })

  live others = all_skills.filter(
    skill => skill.id != topic and not skill.is_retired and not @listed.has(skill)
  )

  <div class="stack">
    <hgroup>
      <h2>"Which earlier skills did you see?"</h2>
      <p>"Tick what was shaky or solid, and leave the rest."</p>
    </hgroup>
    for strand in Strand.all if @listed.any(skill => skill.details.strand == strand) {
      <div class="strand-group">
        <h3><StrandName strand={strand}/></h3>
        <ul class="list">
          // Later skills tend to build on earlier ones, so the list reads downward.
          for skill in @listed.reversed() if skill.details.strand == strand {
            <SkillRow
              skill={skill}
              mark={marks.get(skill.id)}
              is_root={@roots.has(skill.id)}
              on.mark={on.change(with_change(marks, skill.id, value))}
            />
          }
        </ul>
      </div>
    }
    // With no match to pick, Enter would file the report.
    <div class="stack" on.keydown.enter={event.prevent_default()}>
      <SkillPicker
        label="Add another shaky skill"
        choices={@others}
        on.pick={on.change(with_change(marks, value, :shaky))}
      />
    </div>
  </div>
}

// Pressing the mark that a skill has takes it off.
view SkillRow(skill: Skill, mark: Mark?, is_root: Bool, on.mark: Mark?) {
  live name = contained(skill.details.name)

  <li class="skill-row">
    <div>
      <span class="skill-name">{@name}</span>
      if is_root { " " <span class="badge danger">"Root"</span> }
      <small>{skill.details.quick_check}</small>
    </div>
    <div class="marks">
      for choice in Mark.all {
        <button
          type="button"
          class="small mark-{choice.name}"
          aria-label="{@name} was {choice.name}"
          aria-pressed={mark == choice}
          on.click={on.mark(if mark == choice { none } else { choice })}
        >
          {choice.label}
        </button>
      }
    </div>
  </li>
}
