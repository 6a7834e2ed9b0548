// The table of refreshers, with the most helpful first.
import fields
import locale
import time
import extra/data_table { Query }
import ../../share/curriculum { SkillId }
import ../../share/totals { Overview }
import ../../src/skills { Skill }
import ./figures { percent }
import ./skill_parts { RetiredMark, SkillLink, find_skill, name_of }
import ./today { current_day }

data RankedRow { place: Int, skill: SkillId, sessions: Int, reach: Int, topics: Text }

RankedRow is fields.Fields

const rows_in_a_page = 10

pub view Ranking(overview: Overview, all_skills: [Skill]) {
  var query = Query { page_size: rows_in_a_page }

  live today = current_day()
  live has_days = all_skills.any(skill => not skill.refresher_days.is_empty())

  // The rows can't be sorted, since each running total depends on those above it.
  live columns = [
    data_table.column("name", "Refresher", has_data: false),
    data_table.column("helped", "Sessions helped", has_data: false),
    data_table.column("together", "With those above", has_data: false),
    data_table.column(
      "topics",
      "Most often beneath",
      sortable: false,
      cell_class: "wrap wide-only",
    ),
    data_table.column("day", "Set for", has_data: false),
  ].filter(column => column.field != "day" or @has_days)
  live table = data_table.table(
    rows(overview, all_skills),
    row => "{row.skill}",
    @columns,
    @query,
    on.query: @query = value,
  )
  live most = overview.ranking.first()?.sessions else 1

  <data_table.Table table={@table} label="Refreshers">
    view cell(row, field) {
      skill = find_skill(all_skills, row.skill) else return
      match field {
        "name" => {
          <span class="place">"{row.place}"</span>
          <SkillLink skill={skill}/>
          <RetiredMark skill={skill}/>
        }
        "helped" => {
          <span class="measure strand-{skill.details.strand.name}">
            <b class="helped">{row.sessions.with_commas()}</b>
            <span class="track"><span style.width="{row.sessions * 100 / @most}%"></span></span>
          </span>
        }
        "together" => <span class="together">
          "{percent(row.reach, overview.with_gap)} of those with a gap"
        </span>
        "day" => if next_or_last(skill.refresher_days, @today.in_utc) is some(day) {
          <span class="badge primary">{locale.date(day)}</span>
        }
        else => <span class="muted beneath">{row.topics}</span>
      }
    }
  </data_table.Table>
  if overview.ranking.size > rows_in_a_page { <data_table.Footer table={@table}/> }
}

fn next_or_last(days: [time.Date], today: time.Date) -> time.Date? {
  days.first_where(day => day >= today) else days.last()
}

fn rows(overview: Overview, all_skills: [Skill]) -> List<RankedRow> {
  var ranked = List<RankedRow>()
  for root in overview.ranking {
    ranked.push(RankedRow {
      // Refreshers that would help as many sessions share a place.
      place: 1 + overview.ranking.count(other => other.sessions > root.sessions),
      skill: root.skill,
      sessions: root.sessions,
      reach: root.reach,
      topics: main_topics(overview, root.skill).map(id => name_of(all_skills, id)).join(", "),
    })
  }

  ranked
}

// The one or two topics that a root undermines most often.
fn main_topics(overview: Overview, root: SkillId) -> List<SkillId> {
  var flows = overview.topics.filter_map(tally => {
    (tally.topic, (try tally.roots.first_where(flow => flow.skill == root)).sessions)
  })

  flows.sort_by(((_, sessions)) => -sessions)
  flows.truncate(2)
  flows.map(((topic, _)) => topic)
}
