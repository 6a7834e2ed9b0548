// A skill's refresher: what it covers, when it is, and how sessions have gone since.
import editing { Draft }
import locale
import widgets/toasts
import ../../src/refreshers { Effect }
import ../../src/skills { Skill }
import ./figures { percent }
import ./layout { Field }
import ./skill_parts { Written }

pub view RefresherPanel(skill: Skill, effect: Effect?, is_lead: Bool) {
  <div class="columns">
    <section class="stack">
      <h2>"Refresher lesson"</h2>
      <Written text={skill.details.lesson} instead="The lead hasn't said what it should cover."/>
      if is_lead {
        <DayForm skill={skill}/>
      } else if skill.refresher_day is some(day) {
        <p><span class="badge primary">"Set for {locale.date(day)}"</span></p>
      }
    </section>
    if effect is some(found) {
      <section class="stack">
        <hgroup>
          <h2>"Did it help?"</h2>
          <p>"How often this was a root, in the four weeks on each side of the refresher."</p>
        </hgroup>
        <dl class="row effect">
          for (label, share) in [("Before", found.before), ("After", found.after)] key label {
            <div>
              <dt class="muted">{label}</dt>
              <dd class="figure">{percent(share.rooted, share.sessions)}</dd>
              <dd class="muted">"{share.rooted} of {figures.sessions(share.sessions)}"</dd>
            </div>
          }
        </dl>
      </section>
    }
  </div>
}

view DayForm(skill: Skill) {
  var draft = Draft.of(skill.refresher_day)

  <form
    class="row day-form"
    edits={edit @draft}
    key={skill.id}
    on.submit={
      await Server.refreshers.schedule(skill.id, form)
      toasts.show("The refresher's day is saved.", kind: :success)
    }
  >
    <Field label="Day of the refresher" type="date" value={edit @draft}/>
    <button>"Save date"</button>
  </form>
}
