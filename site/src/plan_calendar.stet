// The plan's starts and refreshers, day by day.
import calls { Edit }
import locale
import time
import widgets/dialog
import ../../share/curriculum { SkillId }
import ../../share/names { contained }
import ../../src/calendar
import ../../src/plan { Plan }
import ../../src/skills { Skill }
import ./figures
import ./skill_parts { RetiredMark, SkillLink, is_topic, with_ids }

pub data Entry { day: time.Date, skill: SkillId, is_start: Bool, sessions: Int = 0 }

fn entries_of(planned: Plan) -> List<Entry> {
  starts = planned.starts.map(it => Entry { day: it.day, skill: it.topic, is_start: true })
  refreshers = planned.refreshers.map(it => Entry {
    day: it.day,
    skill: it.skill,
    is_start: false,
    sessions: it.sessions,
  })

  (starts + refreshers).sorted_by(entry => entry.day.day_number())
}

pub view PlanCalendar(planned: Plan, all_skills: [Skill], is_lead: Bool, on.move: Entry) {
  live entries = entries_of(planned)
  live past_count = @entries.partition_point(entry => entry.day < planned.today)

  if @past_count == @entries.size {
    <p class="muted">"Nothing is planned for today or later."</p>
  }
  <div id="ahead">
    <Agenda
      entries={@entries[@past_count..]}
      all_skills={all_skills}
      is_lead={is_lead}
      on.move={on.move(value)}
    />
  </div>
  if @past_count > 0 {
    <details id="past">
      <summary>"Past ({@past_count.with_commas()})"</summary>
      <Agenda
        entries={@entries[..@past_count]}
        all_skills={all_skills}
        is_lead={is_lead}
        on.move={on.move(value)}
      />
    </details>
  }
}

// There can be 100 refreshers for each of 500 skills, so only the rows in view are drawn.
view Agenda(entries: [Entry], all_skills: [Skill], is_lead: Bool, on.move: Entry) {
  <ul class="list agenda">
    for i, entry in entries key (entry.day, entry.skill, entry.is_start) row_height 48 {
      <li class.same-day={i > 0 and entries[i - 1].day == entry.day}>
        <time datetime="{entry.day}">{locale.date(entry.day)}</time>
        if with_ids(all_skills, [entry.skill]) is [skill] {
          <EntryName entry={entry} skill={skill}/>
          if not entry.is_start {
            <span class="reach muted">{figures.sessions(entry.sessions)}</span>
          }
          if is_lead {
            <Controls entry={entry} skill={skill} on.move={on.move(entry)}/>
          }
        }
      </li>
    }
  </ul>
}

view EntryName(entry: Entry, skill: Skill) {
  <div class="entry">
    <SkillLink skill={skill}/>
    if entry.is_start { " " <b>"starts"</b> } else { " refresher" }
    <RetiredMark skill={skill}/>
    if entry.is_start and skill.details.strand != :calculus {
      " " <span class="badge">"No longer a topic"</span>
    }
  </div>
}

view Controls(entry: Entry, skill: Skill, on.move) {
  live kind = if entry.is_start { "start" } else { "refresher" }
  live what = "the {@kind} of {contained(skill.details.name)} on {locale.date(entry.day)}"
  live removal = if entry.is_start { "Clear" } else { "Cancel" }
  live can_move = if entry.is_start { is_topic(skill) } else { not skill.is_retired }

  <span class="row controls">
    if @can_move {
      <button class="ghost small" aria-label="Move {@what}" on.click={on.move()}>"Move"</button>
    }
    <button
      class="ghost small"
      aria-label="{@removal} {@what}"
      on.click={
        if await dialog.confirm(
          "{@removal} {@what}?",
          accept: "{@removal} it",
          decline: "Keep it",
        ) {
          await remove(entry)
        }
      }
    >
      {@removal}
    </button>
  </span>
}

// This sends the day that the lead saw, so it's refused if another has changed that since.
fn remove(entry: Entry) {
  if entry.is_start {
    _ = await Server.calendar.set_start(entry.skill, Edit.of(some(entry.day), none))
  } else {
    await Server.calendar.cancel_refresher(entry.skill, entry.day)
  }
}
