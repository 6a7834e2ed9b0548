// The plan's starts and refreshers, day by day.
import locale
import time
import ../../share/curriculum { SkillId }
import ../../src/plan { Plan }
import ../../src/skills { Skill }
import ./skill_parts { RetiredMark, SkillLink, with_ids }

data Entry { day: time.Date, skill: SkillId, is_start: Bool }

fn entries_of(planned: Plan) -> List<Entry> {
  starts = planned.starts.map(it => Entry { day: it.day, skill: it.topic, is_start: true })
  refreshers = planned.refreshers.map(it => Entry { day: it.day, skill: it.skill, is_start: false })
  (starts + refreshers).sorted_by(entry => entry.day.day_number())
}

pub view PlanCalendar(planned: Plan, all_skills: [Skill]) {
  live entries = entries_of(planned)
  live past_count = @entries.partition_point(entry => entry.day < planned.today)

  if @past_count > 0 {
    <details id="past">
      <summary>"Past ({@past_count.with_commas()})"</summary>
      <Agenda entries={@entries[..@past_count]} all_skills={all_skills}/>
    </details>
  }
  if @past_count == @entries.size {
    <p class="muted">"Nothing is planned for today or later."</p>
  }
  <div id="ahead"><Agenda entries={@entries[@past_count..]} all_skills={all_skills}/></div>
}

// There can be 100 refreshers for each of 500 skills, so only the rows in view are drawn.
view Agenda(entries: [Entry], all_skills: [Skill]) {
  <ul class="list agenda">
    for i, entry in entries key (entry.day, entry.skill, entry.is_start) row_height 48 {
      <li class.same-day={i > 0 and entries[i - 1].day == entry.day}>
        <time datetime="{entry.day}">{locale.date(entry.day)}</time>
        if with_ids(all_skills, [entry.skill]) is [skill] {
          <div class="entry">
            <SkillLink skill={skill}/>
            if entry.is_start { " " <b>"starts"</b> } else { " refresher" }
            <RetiredMark skill={skill}/>
            if entry.is_start and skill.details.strand != :calculus {
              " " <span class="badge">"No longer a topic"</span>
            }
          </div>
        }
      </li>
    }
  </ul>
}
