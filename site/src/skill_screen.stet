// One skill, and its place in the map.
import icons { Icon }
import ../../share/curriculum { SkillId }
import ../../src/account
import ../../src/evidence
import ../../src/refreshers
import ../../src/skills { Skill }
import ./layout { Shell }
import ./refresher_panel { RefresherPanel }
import ./skill_evidence { SkillEvidence }
import ./skill_forms { EditSkillDialog }
import ./skill_parts { SkillLink, SkillPicker, StrandName, Written, with_ids }

view SkillScreen(id: SkillId) at "/skills/{id}" in Shell {
  live skill = await Server.skills.one(id)
  live all_skills = await Server.skills.list()
  live found = await Server.evidence.about(id)
  live effects = await Server.refreshers.effects(id)
  live is_lead = await Server.account.is_lead()

  <title>{@skill.details.name}</title>
  <header>
    <hgroup>
      <h1>{@skill.details.name}</h1>
      <p class="row">
        <StrandName strand={@skill.details.strand}/>
        if @skill.details.strand is :calculus {
          <a href="/?topic={id}">"See the gaps beneath it"</a>
        }
      </p>
    </hgroup>
    if @is_lead { <LeadButtons skill={@skill}/> }
  </header>
  if @skill.is_retired {
    <p class="alert warning">
      "This skill is retired. It isn't offered for new reports, but earlier ones still count."
    </p>
  }
  <SkillEvidence strand={@skill.details.strand} found={@found} all_skills={@all_skills}/>
  <RefresherPanel skill={@skill} effects={@effects} is_lead={@is_lead}/>
  <div class="columns">
    <section class="stack">
      <h2>"Builds on"</h2>
      <PrerequisiteList skill={@skill} all_skills={@all_skills} is_lead={@is_lead}/>
    </section>
    <section class="stack">
      <h2>"Needed for"</h2>
      <DependentList dependents={@all_skills.filter(other => other.builds_on.has(id))}/>
    </section>
    <section class="stack">
      <h2>"Quick check"</h2>
      <Written text={@skill.details.quick_check} instead="There's no question for it yet."/>
    </section>
  </div>
}

view LeadButtons(skill: Skill) {
  var is_editing = false

  <div class="row">
    <button
      class="ghost"
      on.click={await Server.skills.set_retired(skill.id, not skill.is_retired)}
    >
      if skill.is_retired { "Bring back" } else { "Retire" }
    </button>
    <button on.click={@is_editing = true}><Icon name={icons.pencil}/>"Edit"</button>
  </div>
  if @is_editing {
    <EditSkillDialog skill={skill} on.close={@is_editing = false}/>
  }
}

view PrerequisiteList(skill: Skill, all_skills: [Skill], is_lead: Bool) {
  var refusal = ""

  // A skill that would close a circle is offered too, since the refusal shows which link is in the
  // way.
  live choices = all_skills.filter(other => {
    other.id != skill.id and not other.is_retired and not skill.builds_on.has(other.id)
  })

  action link(prerequisite: SkillId) {
    queue if running

    @refusal = ""
    await Server.skills.link(skill.id, prerequisite) catch error { @refusal = error.message }
  }

  if skill.builds_on.is_empty() { <p class="muted">"Nothing is beneath this skill."</p> }
  <ul class="list" id="builds-on">
    for lower in with_ids(all_skills, skill.builds_on) {
      <li>
        <div><SkillLink skill={lower}/></div>
        if is_lead {
          <button
            class="ghost icon small"
            aria-label="Unlink {lower.details.name}"
            on.click={
              @refusal = ""
              await Server.skills.unlink(skill.id, lower.id)
            }
          >
            <Icon name={icons.x}/>
          </button>
        }
      </li>
    }
  </ul>
  if is_lead {
    <SkillPicker label="Add a prerequisite" choices={@choices} on.pick={link(value)}/>
  }
  if not @refusal.is_empty() { <p class="alert danger" role="alert">{@refusal}</p> }
}

view DependentList(dependents: [Skill]) {
  if dependents.is_empty() { <p class="muted">"Nothing builds on this skill."</p> }
  <ul class="list" id="needed-for">
    for upper in dependents { <li><div><SkillLink skill={upper}/></div></li> }
  </ul>
}
