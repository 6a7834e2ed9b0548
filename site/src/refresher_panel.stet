// A skill's refreshers: what they cover, when they are, and how sessions have gone since.
import locale
import widgets/toasts
import ../../src/calendar
import ../../src/refreshers { Effect }
import ../../src/skills { Skill }
import ./figures { percent }
import ./layout { Field }
import ./skill_parts { Written }

pub view RefresherPanel(skill: Skill, effects: [Effect], is_lead: Bool) {
  <div class="columns">
    <section class="stack">
      <h2>"Refresher lesson"</h2>
      <Written text={skill.details.lesson} instead="The lead hasn't said what it should cover."/>
      if is_lead and not skill.is_retired { <DayForm skill={skill}/> }
    </section>
    if not effects.is_empty() {
      <section class="stack">
        <hgroup>
          <h2>"Did it help?"</h2>
          <p>"How often this was a root, in the four weeks on each side of the refresher."</p>
        </hgroup>
        <ul class="list" id="effects">
          for effect in effects { <li><Verdict effect={effect}/></li> }
        </ul>
      </section>
    }
  </div>
}

view Verdict(effect: Effect) {
  <div class="verdict">
    <p><span class="badge primary">"Set for {locale.date(effect.day)}"</span></p>
    if effect.before.sessions > 0 and effect.after.sessions > 0 {
      <dl class="row effect">
        for (label, share) in [("Before", effect.before), ("After", effect.after)] key label {
          <div>
            <dt class="muted">{label}</dt>
            <dd class="figure">{percent(share.rooted, share.sessions)}</dd>
            <dd class="muted">"{share.rooted} of {figures.sessions(share.sessions)}"</dd>
          </div>
        }
      </dl>
    }
  </div>
}

view DayForm(skill: Skill) {
  <form
    class="row day-form"
    key={skill.id}
    on.submit={
      await Server.calendar.add_refresher(skill.id, form)
      form.reset()
      toasts.show("The refresher's day is saved.", kind: :success)
    }
  >
    <Field label="Day of the refresher" type="date" name="day" required/>
    <button>"Add day"</button>
  </form>
}
