// A skill's refreshers: what they cover, when they are, and how sessions have gone since.
import locale
import widgets/toasts
import ../../share/curriculum { least_sessions_compared }
import ../../src/calendar
import ../../src/did_it_help { Effect }
import ../../src/skills { Skill }
import ./figures { percent }
import ./layout { Field }
import ./skill_parts { Written }

pub view RefresherPanel(skill: Skill, effects: [Effect], is_lead: Bool) {
  <div class="columns">
    <section class="stack">
      <h2>"Refresher lesson"</h2>
      <Written text={skill.details.lesson} instead="The lead hasn't said what it should cover."/>
      if is_lead and not skill.is_retired { <DayForm skill={skill}/> }
      if is_lead and not effects.is_empty() {
        <p><a href="/plan">"Move or cancel a day in the plan"</a></p>
      }
    </section>
    if not effects.is_empty() {
      <section class="stack">
        <hgroup>
          <h2>"Did it help?"</h2>
          <p>
            "How often this was a root in the four weeks after each refresher, and in the year before it for the same mix of topics."
          </p>
        </hgroup>
        <ul class="list" id="effects">
          for effect in effects { <li><Verdict effect={effect}/></li> }
        </ul>
      </section>
    }
  </div>
}

view Verdict(effect: Effect) {
  <div class="verdict">
    <p><span class="badge primary">"Set for {locale.date(effect.day)}"</span></p>
    if effect.compared == 0 {
      <p class="basis">
        <b>"Can't tell yet."</b>
        " No topic has {least_sessions_compared} sessions on each side of it"
        if effect.left_out == 0 {
          ", since none has been reported for the four weeks after."
        } else {
          ", which leaves out {later_sessions(effect.left_out)}."
        }
      </p>
    } else {
      <dl class="row effect">
        for (label, share) in [("Before", effect.before), ("After", effect.after)] key label {
          <div>
            <dt class="muted">{label}</dt>
            <dd class="figure">{percent(share.rooted, share.sessions)}</dd>
          </div>
        }
      </dl>
      <p class="basis muted">
        "{later_sessions(effect.compared)} compared, and {effect.left_out.with_commas()} left out"
        if effect.left_out == 0 {
          "."
        } else {
          " on topics with fewer than {least_sessions_compared} before or after."
        }
      </p>
    }
  </div>
}

fn later_sessions(count: Int) -> Text { count.with_noun("later session", "later sessions") }

view DayForm(skill: Skill) {
  <form
    class="row day-form"
    key={skill.id}
    on.submit={
      await Server.calendar.add_refresher(skill.id, form)
      form.reset()
      toasts.show("The refresher's day is saved.", kind: :success)
    }
  >
    <Field label="Day of the refresher" type="date" name="day" required/>
    <button>"Add day"</button>
  </form>
}
