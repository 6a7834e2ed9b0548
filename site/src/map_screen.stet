// Every skill, and where a lead adds one.
import icons { Icon }
import ../../src/account
import ../../src/skills
import ./layout { Shell }
import ./skill_forms { NewSkillDialog }
import ./skill_parts { EmptyMap }

view MapScreen() at "/skills" in Shell {
  live all_skills = await Server.skills.list()
  live is_lead = await Server.account.is_lead()
  var is_adding = false

  <title>"Skills"</title>
  <header>
    <hgroup><h1>"Skills"</h1><p>"What calculus builds on."</p></hgroup>
    if @is_lead {
      <button class="primary" on.click={@is_adding = true}>
        <Icon name={icons.plus}/>"New skill"
      </button>
    }
  </header>
  if @all_skills.is_empty() { <EmptyMap/> }
  <ul class="list">
    for skill in @all_skills {
      <li><a href="/skills/{skill.id}">{skill.details.name}</a></li>
    }
  </ul>
  if @is_adding { <NewSkillDialog on.close={@is_adding = false}/> }
}
