// The lead's forms for the days of the plan.
import editing { Draft }
import locale
import time
import ../../share/curriculum { SkillId }
import ../../src/calendar
import ../../src/plan { Plan }
import ../../src/skills { Skill }
import ./layout { Field, FormDialog }
import ./plan_calendar { Entry }
import ./skill_parts { name_of }

// What the lead is choosing a day for: a row's Move, or a skill that was picked in the header. The
// screen keeps this, and not the row, so that the dialog stays open if another lead moves that row.
pub type Choosing = move(Entry) | set_start(topic: SkillId) | add_refresher(skill: SkillId)

const form_id = "day"

pub view DayDialog(choosing: Choosing, planned: Plan, all_skills: [Skill], on.close) {
  match choosing {
    :set_start(skill) | :move(Entry { skill, kind: :start, .. }) => {
      saved = planned.starts.first_where(it => it.topic == skill)?.day
      title = "Start of {name_of(all_skills, skill)}"

      <FormDialog title={title} form_id={form_id} on.close={on.close()}>
        <StartForm topic={skill} saved={saved} on.close={on.close()}/>
      </FormDialog>
    }
    :add_refresher(skill) => {
      title = "New refresher of {name_of(all_skills, skill)}"

      <FormDialog title={title} form_id={form_id} on.close={on.close()}>
        <RefresherForm skill={skill} old_day={none} on.close={on.close()}/>
      </FormDialog>
    }
    :move(Entry { skill, day, kind: :refresher(_) }) => {
      title = "Move the {locale.date(day)} refresher of {name_of(all_skills, skill)}"

      <FormDialog title={title} form_id={form_id} on.close={on.close()}>
        <RefresherForm skill={skill} old_day={day} on.close={on.close()}/>
      </FormDialog>
    }
  }
}

view StartForm(topic: SkillId, saved: time.Date?, on.close) {
  var draft = Draft.of(saved)

  <form
    id={form_id}
    edits={edit @draft}
    key={topic}
    on.submit={
      await Server.calendar.set_start(topic, form)
      await on.close()
    }
  >
    <Field label="Day" type="date" value={edit @draft} required autofocus/>
    <Buttons on.close={on.close()}/>
  </form>
}

view RefresherForm(skill: SkillId, old_day: time.Date?, on.close) {
  // allow(unchecked-edit): a move sends the old day, and is refused if that has gone
  <form
    id={form_id}
    key={(skill, old_day)}
    on.submit={
      if old_day is some(from) {
        await Server.calendar.move_refresher(skill, from, form)
      } else {
        await Server.calendar.add_refresher(skill, form)
      }

      await on.close()
    }
  >
    <Field label="Day" type="date" name="day" value={old_day} required autofocus/>
    <Buttons on.close={on.close()}/>
  </form>
}

// "Cancel" would read as cancelling the refresher.
view Buttons(on.close) {
  <footer>
    <button type="button" on.click={on.close()}>"Close"</button>
    <button class="primary">"Save"</button>
  </footer>
}
