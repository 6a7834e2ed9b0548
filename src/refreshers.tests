import test_tabs { css }
import server/scenarios
import ./gaps { with_reports }
import ./main { play }
import ./reports { march_1, session_on }
import ./skills { factoring, limits }
import ./calendar

with scenarios, test_tabs

test "a refresher is judged by the four weeks on each side, without its own day" {
  play(() => {
    (lead, ann) = with_reports()
    for days_ago in [35, 36] {
      _ = ann.send(Server.reports.file(session_on(limits, solid: [factoring], days_ago: days_ago)))
    }

    // Before it are the sessions of 27, 28 and 35 days ago, and after it those of 6 and 0.
    lead.send(Server.calendar.add_refresher(factoring, march_1(-7)))
    expect ann.open_tab("/skills/{factoring}").texts(css(".effect dd"))
      == ["67%", "2 of 3 sessions", "0%", "0 of 2 sessions"]
  })
}
