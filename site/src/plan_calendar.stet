// The plan's starts and refreshers, day by day.
import calls { Edit }
import locale
import time
import widgets/dialog
import ../../share/curriculum { SkillId }
import ../../share/names { contained }
import ../../src/calendar
import ../../src/plan { Plan }
import ../../src/skills { Skill }
import ./figures
import ./skill_parts { RetiredMark, SkillLink, find_skill, is_topic }

// A row of the calendar.
pub data Entry { day: time.Date, skill: SkillId, kind: EntryKind }
pub type EntryKind = start | refresher(sessions: Int)

// The sort is stable, so a day's starts come before its refreshers.
fn entries_of(planned: Plan) -> List<Entry> {
  starts = planned.starts.map(it => Entry { day: it.day, skill: it.topic, kind: :start })
  refreshers = planned.refreshers.map(it => {
    Entry { day: it.day, skill: it.skill, kind: :refresher(it.sessions) }
  })

  (starts + refreshers).sorted_by(entry => entry.day.day_number())
}

// This leaves out a refresher's sessions, so that its row keeps the focus when they change.
fn Entry.key(self) -> (time.Date, SkillId, Bool) { (@day, @skill, @kind is :start) }

pub view PlanCalendar(planned: Plan, all_skills: [Skill], is_lead: Bool, on.move: Entry) {
  live entries = entries_of(planned)
  live past_count = @entries.partition_point(entry => entry.day < planned.today)

  if @past_count == @entries.size {
    <p class="muted">"Nothing is planned for today or later."</p>
  }
  <div id="ahead">
    <Agenda
      entries={@entries[@past_count..]}
      all_skills={all_skills}
      is_lead={is_lead}
      on.move={on.move(value)}
    />
  </div>
  if @past_count > 0 {
    <details id="past">
      <summary>"Past ({@past_count.with_commas()})"</summary>
      <Agenda
        entries={@entries[..@past_count]}
        all_skills={all_skills}
        is_lead={is_lead}
        on.move={on.move(value)}
      />
    </details>
  }
}

// There can be 100 refreshers for each of 500 skills, so only the rows in view are drawn.
view Agenda(entries: [Entry], all_skills: [Skill], is_lead: Bool, on.move: Entry) {
  <ul class="list agenda">
    for i, entry in entries key entry.key() row_height 48 {
      <li class.same-day={i > 0 and entries[i - 1].day == entry.day}>
        <time datetime="{entry.day}">{locale.date(entry.day)}</time>
        if find_skill(all_skills, entry.skill) is some(skill) {
          match entry.kind {
            :start => <StartRow
              topic={skill}
              day={entry.day}
              is_lead={is_lead}
              on.move={on.move(entry)}
            />
            :refresher(sessions) => <RefresherRow
              skill={skill}
              day={entry.day}
              sessions={sessions}
              is_lead={is_lead}
              on.move={on.move(entry)}
            />
          }
        }
      </li>
    }
  </ul>
}

view StartRow(topic: Skill, day: time.Date, is_lead: Bool, on.move) {
  <div class="entry">
    <SkillLink skill={topic}/> " " <b>"starts"</b>
    <RetiredMark skill={topic}/>
    if topic.details.strand != :calculus { " " <span class="badge">"No longer a topic"</span> }
  </div>
  if is_lead {
    <Controls
      what="the start of {contained(topic.details.name)} on {locale.date(day)}"
      can_move={is_topic(topic)}
      removal="Clear"
      on.move={on.move()}
      on.remove={_ = await Server.calendar.set_start(topic.id, Edit.of(some(day), none))}
    />
  }
}

view RefresherRow(skill: Skill, day: time.Date, sessions: Int, is_lead: Bool, on.move) {
  <div class="entry">
    <SkillLink skill={skill}/> " refresher"
    <RetiredMark skill={skill}/>
  </div>
  <span class="reach muted">{figures.sessions(sessions)}</span>
  if is_lead {
    <Controls
      what="the refresher of {contained(skill.details.name)} on {locale.date(day)}"
      can_move={not skill.is_retired}
      removal="Cancel"
      on.move={on.move()}
      on.remove={await Server.calendar.cancel_refresher(skill.id, day)}
    />
  }
}

// `on.remove` sends the day that the lead saw, so it's refused if another has changed that since.
view Controls(what: Str, can_move: Bool, removal: Str, on.move, on.remove) {
  <span class="row controls">
    if can_move {
      <button class="ghost small" aria-label="Move {what}" on.click={on.move()}>"Move"</button>
    }
    <button
      class="ghost small"
      aria-label="{removal} {what}"
      on.click={
        if await dialog.confirm("{removal} {what}?", accept: "{removal} it", decline: "Keep it") {
          await on.remove()
        }
      }
    >
      {removal}
    </button>
  </span>
}
