// What the reports say about one skill.
import locale
import ../../share/curriculum { Strand }
import ../../src/evidence { Evidence, Week }
import ../../src/skills { Skill }
import ./figures { percent }
import ./skill_parts { name_of }

const most_topics = 6

pub view SkillEvidence(found: Evidence, strand: Strand, all_skills: [Skill]) {
  <dl class="stats">
    <div>
      <dt>"A root in the last 12 weeks"</dt>
      <dd>{figures.sessions(found.overall.rooted)}</dd>
      <dd>"{percent(found.overall.rooted, found.overall.sessions)} of all that were reported"</dd>
    </div>
    <div>
      <dt>"Ticked as shaky"</dt>
      <dd>{found.shaky.with_commas()}</dd>
      <dd>"{found.shaky - found.overall.rooted} with something shaky beneath it"</dd>
    </div>
    <div><dt>"Ticked as solid"</dt><dd>{found.solid.with_commas()}</dd></div>
  </dl>
  if found.overall.rooted > 0 {
    <div class="columns">
      <section class="wide stack strand-{strand.name}">
        <hgroup>
          <h2>"Week by week"</h2><p>"The share of sessions that had it as a root."</p>
        </hgroup>
        <WeekChart weeks={found.weeks}/>
      </section>
      <section class="stack">
        <h2>"Topics it undermines most"</h2>
        <ul class="list" id="undermined">
          for it in found.topics[..min(most_topics, found.topics.size)] {
            <li>
              <div><a href="/?topic={it.topic}">{name_of(all_skills, it.topic)}</a></div>
              <span class="number">"{it.sessions}"</span>
            </li>
          }
        </ul>
      </section>
    </div>
  }
}

view WeekChart(weeks: [Week]) {
  live tallest = max(1, weeks.map(thousandths).max() else 0)

  <ol class="weeks">
    for week in weeks {
      day = locale.date(week.first_day, :month_and_day)

      <li
        tabindex="0"
        data-tip="{week.share.rooted} of {figures.sessions(week.share.sessions)} in the week from {day}"
      >
        <div class="column">
          <span class="share">
            if week.share.sessions == 0 {
              "–"
            } else {
              {percent(week.share.rooted, week.share.sessions)}
            }
          </span>
          <span class="bar" style.height="{thousandths(week) * 85 / @tallest}%"></span>
        </div>
        <small class="muted">{day}</small>
      </li>
    }
  </ol>
}

fn thousandths(week: Week) -> Int { week.share.rooted * 1000 / max(1, week.share.sessions) }
