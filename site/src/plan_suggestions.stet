// The refreshers that the coming topics lack, with the most helpful first.
import fields
import locale
import extra/data_table { Query }
import widgets/toasts
import ../../share/curriculum { max_skills }
import ../../share/names { contained }
import ../../src/calendar
import ../../src/forecast { Suggestion }
import ../../src/skills { Skill }
import ./skill_parts { SkillLink, find_skill }

data SuggestedRow { place: Int, suggestion: Suggestion }

SuggestedRow is fields.Fields

pub view Suggestions(suggestions: [Suggestion], all_skills: [Skill], is_lead: Bool) {
  live columns = [
    data_table.column("name", "Refresher", has_data: false),
    data_table.column("day", "Day", has_data: false),
    data_table.column("sessions", "Sessions it would reach", numeric: true, has_data: false),
    data_table.actions_column("Booking", width: 88),
  ].filter(column => is_lead or not column.is_actions)

  // As in the ranking, those that would help as many sessions share a place.
  live rows = suggestions.map(suggestion => SuggestedRow {
    place: 1 + suggestions.count(other => other.sessions > suggestion.sessions),
    suggestion,
  })

  // One page has them all, so that they're all printed.
  live table = data_table.table(@rows, row => "{row.suggestion.skill}", @columns, Query {
    page_size: max_skills,
  })

  <data_table.Table table={@table} label="Suggestions" id="suggestions">
    view cell(row, field) {
      skill = find_skill(all_skills, row.suggestion.skill) else return
      (name, day) = (contained(skill.details.name), locale.date(row.suggestion.day))
      match field {
        "name" => {
          <span class="place">"{row.place}"</span>
          <SkillLink skill={skill}/>
        }
        "day" => <time datetime="{row.suggestion.day}">{day}</time>
        "sessions" => <b class="count">{row.suggestion.sessions.with_commas()}</b>
        else => <button
          class="small controls"
          aria-label="Book {name} on {day}"
          on.click={
            await Server.calendar.add_refresher(skill.id, row.suggestion.day)
            toasts.show("{name} is booked for {day}.", kind: :success)
          }
        >
          "Book"
        </button>
      }
    }
  </data_table.Table>
}
