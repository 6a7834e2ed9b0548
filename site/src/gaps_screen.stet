// The first screen, which shows what undermines the most sessions and what to teach about it.
import icons { Icon }
import ../../share/curriculum { SkillId }
import ../../share/names { contained }
import ../../share/period { Period }
import ../../share/totals { Overview }
import ../../src/filers { Filer }
import ../../src/gaps
import ../../src/skills { Skill }
import ./figures { percent }
import ./flow_diagram { FlowDiagram }
import ./layout { Shell }
import ./ranking { Ranking }
import ./skill_parts { EmptyMap, RetiredMark, find_skill, is_topic, name_of }

view GapsScreen(
  edit period: Period = :term,
  edit topic: SkillId? = none,
  edit filed_by: Text? = none,
) at "/" in Shell {
  // An awaited query can't be skipped, so both of these are always made. They're separate so that
  // the server can count everyone's once for all the open screens, and with nobody chosen,
  // `of_person` answers none without counting.
  live everyones = await Server.gaps.overview(@period, @topic)
  live persons = await Server.gaps.of_person(@period, @topic, @filed_by)
  live people = await Server.filers.list(@filed_by)
  live all_skills = await Server.skills.list()
  live overview = @persons?.overview else @everyones

  <title>"Gaps"</title>
  <header>
    <hgroup class="gaps-heading">
      <h1>"What's beneath the trouble"</h1>
      <WhoseReports person_id={@persons?.person_id} people={@people}/>
    </hgroup>
    if not @all_skills.is_empty() {
      <Filters
        period={edit @period}
        topic={edit @topic}
        filed_by={edit @filed_by}
        all_skills={@all_skills}
        people={@people}
      />
    }
  </header>
  if @all_skills.is_empty() {
    <EmptyMap/>
  } else if @overview.with_gap == 0 {
    <NoGaps sessions={@overview.sessions} is_one_person={@persons is not none}/>
  } else {
    <Headlines overview={@overview} all_skills={@all_skills}/>
    <section class="stack">
      <hgroup>
        <h2>"From topics to roots"</h2>
        <p>
          "A ribbon's width is its number of sessions. A session with two roots is in two ribbons."
        </p>
      </hgroup>
      <FlowDiagram
        overview={@overview}
        all_skills={@all_skills}
        topic_address={id => address_for(id, @period, @filed_by)}
      />
    </section>
    <section class="stack">
      <hgroup>
        <h2>"Refreshers that would help the most"</h2>
        <p>"A refresher helps a session if its skill is one of that session's roots."</p>
      </hgroup>
      <Ranking overview={@overview} all_skills={@all_skills}/>
    </section>
  }
}

// This screen on another topic, with the other two choices kept.
fn address_for(topic: SkillId, period: Period, filed_by: Text?) -> Href {
  person_id = filed_by else return "/?topic={topic}&period={period.name}"
  "/?topic={topic}&period={period.name}&filed_by={person_id}"
}

// The id comes with the figures, so this doesn't name a new choice while the last one's are
// showing.
view WhoseReports(person_id: Text?, people: [Filer]) {
  <p>
    "Every report"
    if people.first_where(it => person_id == it.id) is some(person) {
      " filed by {label_of(person)}"
    }
    ", traced down to its deepest shaky skills."
  </p>
}

// People may share a name.
fn label_of(person: Filer) -> Text { "{contained(person.name)} ({person.email})" }

view Filters(
  edit period: Period,
  edit topic: SkillId?,
  edit filed_by: Text?,
  all_skills: [Skill],
  people: [Filer],
) {
  <div class="row filters">
    <select aria-label="Topic" value={edit @topic}>
      <option value="">"Every topic"</option>
      for skill in all_skills if is_topic(skill) or @topic == skill.id {
        <option value={skill.id}>{skill.details.name}</option>
      }
    </select>
    <select aria-label="Period" value={edit @period}>
      for choice in Period.all { <option value={choice.name}>{choice.label}</option> }
    </select>
    <select aria-label="Filed by" value={edit @filed_by}>
      <option value="">"Everyone"</option>
      for person in people { <option value={person.id}>{label_of(person)}</option> }
    </select>
  </div>
}

view NoGaps(sessions: Int, is_one_person: Bool) {
  <div class="empty">
    <Icon name={icons.waypoints}/>
    if sessions == 0 {
      <h2>"No sessions to trace"</h2>
      <p>
        "None has been reported"
        if is_one_person { " by this person" }
        " for these topics and dates."
      </p>
    } else {
      <h2>"No gaps found"</h2>
      <p>"Nothing was shaky in {figures.sessions(sessions)}."</p>
    }
    <a class="button primary" href="/report">"Report a session"</a>
  </div>
}

view Headlines(overview: Overview, all_skills: [Skill]) {
  live top_three = overview.ranking[..min(3, overview.ranking.size)]

  <dl class="stats">
    <div>
      <dt>"Sessions with a gap"</dt>
      <dd>{overview.with_gap.with_commas()}</dd>
      <dd>
        "{percent(overview.with_gap, overview.sessions)} of {overview.sessions.with_commas()} reported"
      </dd>
    </div>
    if overview.ranking.first() is some(first) {
      tied = overview.ranking.count(other => other.sessions == first.sessions) - 1

      <div>
        <dt>"Most common root"</dt>
        <dd class="root-name">
          {name_of(all_skills, first.skill)}
          if find_skill(all_skills, first.skill) is some(skill) { <RetiredMark skill={skill}/> }
        </dd>
        <dd>
          "Beneath {figures.sessions(first.sessions)}"
          if tied > 0 { ", tied with {tied.with_noun("other", "others")}" }
        </dd>
      </div>
    }
    if @top_three.size > 1 and @top_three.last() is some(last) {
      <div>
        <dt>"The top {@top_three.size} refreshers would help"</dt>
        <dd>{percent(last.reach, overview.with_gap)}</dd>
        <dd>"{last.reach.with_commas()} of the sessions with a gap"</dd>
      </div>
    }
  </dl>
}
