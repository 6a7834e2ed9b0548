// What the refreshers would do for each coming topic, and for them all.
import fields
import locale
import extra/data_table { Query }
import ../../share/curriculum { max_skills }
import ../../src/plan { ComingTopic, Plan }
import ../../src/skills { Skill }
import ./figures { percent }
import ./skill_parts { SkillLink, find_skill }

data TopicRow { coming: ComingTopic }

TopicRow is fields.Fields

pub view Forecast(planned: Plan, all_skills: [Skill]) {
  live total = planned.total

  if planned.topics.is_empty() {
    <p class="muted">"No topic is coming. One is, once it has a start day after today."</p>
  } else {
    if @total.sessions == 0 {
      <p class="muted">"There are no reports on the coming topics yet."</p>
    } else {
      <dl class="stats" id="total">
        <div>
          <dt>"Sessions with a gap"</dt>
          <dd class="count">{@total.with_gap.with_commas()}</dd>
          <dd>"Of {@total.sessions.with_commas()} on the coming topics"</dd>
        </div>
        <div>
          <dt>"Helped"</dt>
          <dd class="count">{@total.helped.with_commas()}</dd>
          <dd>"{percent(@total.helped, @total.with_gap)} have a root refreshed in time"</dd>
        </div>
        <div>
          <dt>"Covered"</dt>
          <dd class="count">{@total.covered.with_commas()}</dd>
          <dd>"{percent(@total.covered, @total.with_gap)} have every root refreshed in time"</dd>
        </div>
      </dl>
    }
    <TopicTable topics={planned.topics} all_skills={all_skills}/>
  }
}

view TopicTable(topics: [ComingTopic], all_skills: [Skill]) {
  live columns = [
    data_table.column("topic", "Topic", has_data: false),
    data_table.column("start", "Starts", has_data: false),
    data_table.column("with_gap", "With a gap", numeric: true, has_data: false),
    data_table.column("helped", "Helped", numeric: true, has_data: false),
    data_table.column("covered", "Covered", numeric: true, has_data: false),
  ]

  // One page has them all, so that they're all printed.
  live table = data_table.table(
    topics.sorted_by(it => it.start.day_number()).map(coming => TopicRow { coming }),
    row => "{row.coming.topic}",
    @columns,
    Query { page_size: max_skills },
  )

  <data_table.Table table={@table} label="Coming topics" id="topics">
    view cell(row, field) {
      counted = row.coming.figures
      match field {
        "topic" => if find_skill(all_skills, row.coming.topic) is some(skill) {
          <SkillLink skill={skill}/>
        }
        "start" => "{locale.date(row.coming.start)}"
        "with_gap" if counted.sessions == 0 => <span class="count muted">"No reports"</span>
        _ if counted.sessions == 0 => {}
        "with_gap" => <span class="count">{counted.with_gap.with_commas()}</span>
        "helped" => <span class="count">{counted.helped.with_commas()}</span>
        else => <span class="count">{counted.covered.with_commas()}</span>
      }
    }
  </data_table.Table>
}
