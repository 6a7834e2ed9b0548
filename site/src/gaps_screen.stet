// The first screen, which shows what undermines the most sessions and what to teach about it.
import icons { Icon }
import ../../share/curriculum { SkillId }
import ../../share/period { Period }
import ../../share/totals { Overview }
import ../../src/gaps
import ../../src/skills { Skill }
import ./figures { percent }
import ./flow_diagram { FlowDiagram }
import ./layout { Shell }
import ./ranking { Ranking }
import ./skill_parts { EmptyMap, RetiredMark, is_topic, name_of, with_ids }

view GapsScreen(edit period: Period = :term, edit topic: SkillId? = none) at "/" in Shell {
  live overview = await Server.gaps.overview(@period, @topic)
  live all_skills = await Server.skills.list()

  <title>"Gaps"</title>
  <header>
    <hgroup>
      <h1>"What's beneath the trouble"</h1>
      <p>"Every report, traced down to its deepest shaky skills."</p>
    </hgroup>
    if not @all_skills.is_empty() {
      <Filters period={edit @period} topic={edit @topic} all_skills={@all_skills}/>
    }
  </header>
  if @all_skills.is_empty() {
    <EmptyMap/>
  } else if @overview.with_gap == 0 {
    <NoGaps sessions={@overview.sessions}/>
  } else {
    <Headlines overview={@overview} all_skills={@all_skills}/>
    <section class="stack">
      <hgroup>
        <h2>"From topics to roots"</h2>
        <p>
          "A ribbon's width is its number of sessions. A session with two roots is in two ribbons."
        </p>
      </hgroup>
      <FlowDiagram overview={@overview} all_skills={@all_skills} period={@period}/>
    </section>
    <section class="stack">
      <hgroup>
        <h2>"Refreshers that would help the most"</h2>
        <p>"A refresher helps a session if its skill is one of that session's roots."</p>
      </hgroup>
      <Ranking overview={@overview} all_skills={@all_skills}/>
    </section>
  }
}

view Filters(edit period: Period, edit topic: SkillId?, all_skills: [Skill]) {
  <div class="row filters">
    <select aria-label="Topic" value={edit @topic}>
      <option value="">"Every topic"</option>
      for skill in all_skills if is_topic(skill) or @topic == skill.id {
        <option value={skill.id}>{skill.details.name}</option>
      }
    </select>
    <select aria-label="Period" value={edit @period}>
      for choice in Period.all { <option value={choice.name}>{choice.label}</option> }
    </select>
  </div>
}

view NoGaps(sessions: Int) {
  <div class="empty">
    <Icon name={icons.waypoints}/>
    if sessions == 0 {
      <h2>"No sessions to trace"</h2>
      <p>"None has been reported for these topics and dates."</p>
    } else {
      <h2>"No gaps found"</h2>
      <p>"Nothing was shaky in {figures.sessions(sessions)}."</p>
    }
    <a class="button primary" href="/report">"Report a session"</a>
  </div>
}

view Headlines(overview: Overview, all_skills: [Skill]) {
  live top_three = overview.ranking[..min(3, overview.ranking.size)]

  <dl class="stats">
    <div>
      <dt>"Sessions with a gap"</dt>
      <dd>{overview.with_gap.with_commas()}</dd>
      <dd>
        "{percent(overview.with_gap, overview.sessions)} of {overview.sessions.with_commas()} reported"
      </dd>
    </div>
    if overview.ranking.first() is some(first) {
      tied = overview.ranking.count(other => other.sessions == first.sessions) - 1

      <div>
        <dt>"Most common root"</dt>
        <dd>
          {name_of(all_skills, first.skill)}
          if with_ids(all_skills, [first.skill]) is [skill] { <RetiredMark skill={skill}/> }
        </dd>
        <dd>
          "Beneath {figures.sessions(first.sessions)}"
          if tied > 0 { ", tied with {tied.with_noun("other", "others")}" }
        </dd>
      </div>
    }
    if @top_three.size > 1 and @top_three.last() is some(last) {
      <div>
        <dt>"The top {@top_three.size} refreshers would help"</dt>
        <dd>{percent(last.reach, overview.with_gap)}</dd>
        <dd>"{last.reach.with_commas()} of the sessions with a gap"</dd>
      </div>
    }
  </dl>
}
