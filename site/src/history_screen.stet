// The history, which lists a tutor's own reports, or for a lead, everyone's.
import icons { Icon }
import locale
import extra/data_table { Query }
import ../../src/account
import ../../src/report_list
import ./layout { Shell }

view HistoryScreen(
  edit search: Text = "",
  edit filter: Text = "",
  edit sort: Text = "",
  edit page: Int = 1,
  edit page_size: Int = 25,
) at "/reports" in Shell {
  live is_lead = await Server.account.is_lead()

  // An awaited query may use only the screen's parameters, so this one can't be given `@query`.
  live found = await Server.report_list.page(query_of(@search, @filter, @sort, @page, @page_size))
  live query = query_of(@search, @filter, @sort, @page, @page_size)

  live columns = [
    data_table.column("topic", "Topic"),
    data_table.column("roots", "Roots", sortable: false, cell_class: "wrap"),
    data_table.column("tutor", "Tutor", cell_class: "wrap"),
    data_table.column("day", "Day"),
  ].filter(column => @is_lead or column.field != "tutor")
  live table = data_table.table(
    @found.rows,
    report => report.id,
    @columns,
    @query,
    default_sort: "-day",
    server_total: @found.total,
    is_loading: @found.query != @query,
    on.query: (@search, @filter, @sort, @page, @page_size) = value.parts(),
  )
  live heading = if @is_lead { "All reports" } else { "Your reports" }

  <title>{@heading}</title>
  <header>
    <hgroup>
      <h1>{@heading}</h1>
      <p>"A report can be opened only by its tutor and the curriculum lead."</p>
    </hgroup>
    <a class="button primary" href="/report"><Icon name={icons.plus}/>"Report a session"</a>
  </header>
  <data_table.Search table={@table}/>
  <data_table.Table table={@table} label="Reports" empty="No sessions have been reported yet.">
    view cell(report, field) {
      match field {
        "topic" => <a class="row-link" href="/reports/{report.id}">{report.topic}</a>
        "roots" if report.roots.is_empty() => <span class="muted">"No gap"</span>
        "tutor" => <span class="filed-by">
          "{report.tutor} "
          <small class="muted">{report.tutor_email}</small>
        </span>
        "day" => "{locale.date(report.day)}"
        else => "{@table.cell_text(report, field)}"
      }
    }
  </data_table.Table>
  <data_table.Footer table={@table}/>
}

fn query_of(search: Str, filter: Str, sort: Str, page: Int, page_size: Int) -> Query {
  Query { search, filter, sort, page, page_size }
}
