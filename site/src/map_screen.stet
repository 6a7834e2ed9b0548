// Every skill, and where a lead adds one.
import icons { Icon }
import router
import ../../share/curriculum { Strand }
import ../../src/account
import ../../src/gaps
import ../../src/missing_links
import ../../src/skills { Skill }
import ./figures
import ./layout { Shell }
import ./map_drawing { MapDrawing }
import ./skill_forms { NewSkillDialog }
import ./skill_parts { EmptyMap, RetiredMark, SkillLink, SkillPicker, name_of }

view MapScreen() at "/skills" in Shell {
  live all_skills = await Server.skills.list()
  live overview = await Server.gaps.overview(:term, none)
  live is_lead = await Server.account.is_lead()
  var is_adding = false

  <title>"Skills"</title>
  <header>
    <hgroup>
      <h1>"The skill map"</h1>
      <p>
        "Each skill sits above those it builds on. A number is how often it was a root in the last 12 weeks."
      </p>
    </hgroup>
    <div class="row filters">
      if not @all_skills.is_empty() {
        <SkillPicker
          label="Find a skill"
          choices={@all_skills}
          on.pick={router.push("/skills/{value}")}
        />
      }
      if @is_lead {
        <button class="primary" on.click={@is_adding = true}>
          <Icon name={icons.plus}/>"New skill"
        </button>
      }
    </div>
  </header>
  if @all_skills.is_empty() {
    <EmptyMap/>
  } else {
    <MapDrawing all_skills={@all_skills} ranking={@overview.ranking}/>
    if @is_lead { <MissingLinks all_skills={@all_skills}/> }
    <SkillIndex all_skills={@all_skills}/>
  }
  if @is_adding { <NewSkillDialog on.close={@is_adding = false}/> }
}

view MissingLinks(all_skills: [Skill]) {
  live suggested = Server.missing_links.list()

  if @suggested is some(links) and not links.is_empty() {
    <section class="stack">
      <hgroup>
        <h2>"Links that may be missing"</h2>
        <p>
          "Tutors keep finding these skills shaky, but the map doesn't have them beneath the topic."
        </p>
      </hgroup>
      <ul class="list">
        for link in links key (link.topic, link.skill) {
          (topic, skill) = (name_of(all_skills, link.topic), name_of(all_skills, link.skill))

          <li>
            <div class="missing-link">
              <b>{skill}</b>
              " was shaky in {figures.sessions(link.sessions)} on "
              <b>{topic}</b> "."
            </div>
            <button
              class="small"
              aria-label="Put {skill} beneath {topic}"
              on.click={await Server.skills.link(link.topic, link.skill)}
            >
              "Put it beneath"
            </button>
          </li>
        }
      </ul>
    </section>
  }
}

// On a phone, or in a large map, this is easier to read than the drawing.
view SkillIndex(all_skills: [Skill]) {
  <section class="stack">
    <h2>"By strand"</h2>
    <div class="skill-index">
      for strand in Strand.all if all_skills.any(skill => skill.details.strand == strand) {
        <div>
          <h3>{strand.label}</h3>
          for skill in all_skills if skill.details.strand == strand {
            <p>
              <SkillLink skill={skill}/>
              <RetiredMark skill={skill}/>
            </p>
          }
        </div>
      }
    </div>
  </section>
}
