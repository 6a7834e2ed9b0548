// How the screens find, name and pick skills.
import icons { Icon }
import text_search
import widgets/combobox
import ../../share/curriculum { SkillId, Strand }
import ../../share/names { contained }
import ../../share/prerequisites { Prerequisites }
import ../../src/account
import ../../src/skills { Skill }
import ../../src/starter_map

pub fn prerequisites_of(all_skills: [Skill]) -> Prerequisites {
  Prerequisites { builds_on: Map.of(all_skills, skill => (skill.id, skill.builds_on)) }
}

pub fn is_topic(skill: Skill) -> Bool { curriculum.is_topic(skill.details, skill.is_retired) }

// It may be missing, since the list can be a moment behind another query that has a new skill in
// it.
pub fn find_skill(all_skills: [Skill], id: SkillId) -> read Skill? {
  all_skills.first_where(skill => skill.id == id)
}

// The skills that have these ids, in the same order.
pub fn with_ids(all_skills: [Skill], ids: [SkillId]) -> List<Skill> {
  ids.filter_map(id => find_skill(all_skills, id))
}

// The name is ready to go among other words.
pub fn name_of(all_skills: [Skill], id: SkillId) -> Text {
  contained(find_skill(all_skills, id)?.details.name else "…")
}

pub view StrandName(strand: Strand) {
  <span class="dotted strand-{strand.name}"><span class="dot"></span>{strand.label}</span>
}

pub view StrandLegend() {
  <p class="row legend muted">
    for strand in Strand.all { <StrandName strand={strand}/> }
  </p>
}

pub view SkillLink(skill: Skill) {
  <a class="dotted strand-{skill.details.strand.name}" href="/skills/{skill.id}">
    <span class="dot"></span>
    {skill.details.name}
  </a>
}

// Follows a skill's name, and draws nothing unless it's retired.
pub view RetiredMark(skill: Skill) {
  if skill.is_retired { " " <span class="badge">"Retired"</span> }
}

// A field that finds one of `choices` as its name is typed, and is then cleared for the next.
pub view SkillPicker(label: Str, choices: [Skill], on.pick: SkillId) {
  var typed = ""
  live matches = choices.filter(skill => text_search.contains(skill.details.name, @typed))

  <combobox.Combobox
    aria-label={label}
    placeholder="{label}…"
    data-never-store=""
    mode={:auto_highlight}
    text={@typed}
    options={@matches}
    on.input={@typed = value}
    on.pick={
      @typed = ""
      on.pick(value.id)
    }
  >
    view row(skill) {
      <span class="dotted strand-{skill.details.strand.name}">
        <span class="dot"></span>
        {skill.details.name}
      </span>
    }
  </combobox.Combobox>
}

// What a screen shows until the map has skills.
pub view EmptyMap() {
  live is_lead = Server.account.is_lead()

  <div class="empty">
    <Icon name={icons.network}/>
    <h2>"There are no skills yet"</h2>
    if @is_lead == true {
      <p>
        "Start from a map of first-year calculus and what it builds on, and change it as you like. Or add your own, under Skills."
      </p>
      <button class="primary" on.click={await Server.starter_map.load()}>
        "Load the starter map"
      </button>
    } else {
      <p>"Your curriculum lead will list them, and you can then report sessions."</p>
    }
  </div>
}

// Something that the lead may have left blank.
pub view Written(text: Str, instead: Str) {
  if text.is_blank() {
    <p class="muted">{instead}</p>
  } else {
    <p style.white-space="pre-line">{text}</p>
  }
}
