// Every skill, and where a lead adds one.
import icons { Icon }
import router
import ../../src/account
import ../../src/gaps
import ../../src/skills
import ./layout { Shell }
import ./map_drawing { MapDrawing }
import ./skill_forms { NewSkillDialog }
import ./skill_parts { EmptyMap, SkillPicker }

view MapScreen() at "/skills" in Shell {
  live all_skills = await Server.skills.list()
  live overview = await Server.gaps.overview(:term, none)
  live is_lead = await Server.account.is_lead()
  var is_adding = false

  <title>"Skills"</title>
  <header>
    <hgroup>
      <h1>"The skill map"</h1>
      <p>
        "Each skill sits above those it builds on. A number is how often it was a root in the last 12 weeks."
      </p>
    </hgroup>
    <div class="row filters">
      if not @all_skills.is_empty() {
        <SkillPicker
          label="Find a skill"
          choices={@all_skills}
          on.pick={router.push("/skills/{value}")}
        />
      }
      if @is_lead {
        <button class="primary" on.click={@is_adding = true}>
          <Icon name={icons.plus}/>"New skill"
        </button>
      }
    </div>
  </header>
  if @all_skills.is_empty() {
    <EmptyMap/>
  } else {
    <MapDrawing all_skills={@all_skills} ranking={@overview.ranking}/>
  }
  if @is_adding { <NewSkillDialog on.close={@is_adding = false}/> }
}
