// Screens that are left open as the day changes.
import test_tabs { BrowserTab, css, wait }
import time
import server/scenarios
import ./calendar
import ./main { play }
import ./refreshers { report }
import ./starter_skills { fractions, lead_with_starter_map, limits }

with scenarios, test_tabs

// Waits until this long after the midnight, in UTC, that ends March 1.
fn wait_until(after_midnight: Duration) {
  midnight = time.parse("2027-03-02T00:00:00Z") else panic("that's a time")
  wait(midnight + after_midnight - Clock.now())
}

fn sessions_and_day(tab: BrowserTab) -> List<Text> { tab.texts(css("tbody :is(.helped, .badge)")) }

test "an open ranking moves on to the next refresher at midnight, or stays on the last" {
  set_time_limit(2m)
  (days, next): (List<Int>, Text) = each(([0, 7], "Mar 8, 2027"), ([-9, 0], "Mar 1, 2027"))
  play(() => {
    lead = lead_with_starter_map()
    report(lead, 1, limits, 0, shaky: [fractions])
    calendar.add(lead, fractions, days)
    tab = lead.open_tab("/")
    wait_until(-2m)
    expect sessions_and_day(tab) == ["1", "Mar 1, 2027"]
    wait_until(1m)
    expect sessions_and_day(tab) == ["1", next]

    report(lead, 1, limits, 0, shaky: [fractions])
    tab.type("Period", "month")
    expect sessions_and_day(tab) == ["2", next]
  })
}
