// Screens that are left open as the day changes.
import test_tabs { BrowserTab, css, wait }
import time
import server/scenarios
import ./helpers { add_refreshers, report, sign_in_by_form, start_on }
import ./main { play }
import ./samples { fractions, lead_with_starter_map, limits }

with scenarios, test_tabs

// Waits until this long after the midnight, in UTC, that ends March 1.
fn wait_until(after_midnight: Duration) {
  midnight = time.parse("2027-03-02T00:00:00Z") else panic("that's a time")
  wait(midnight + after_midnight - Clock.now())
}

fn sessions_and_day(tab: BrowserTab) -> List<Text> { tab.texts(css("tbody :is(.helped, .badge)")) }

test "an open ranking moves on to the next refresher at midnight, or stays on the last" {
  set_time_limit(2m)
  (days, next): (List<Int>, Text) = each(([0, 7], "Mar 8, 2027"), ([-9, 0], "Mar 1, 2027"))
  play(() => {
    lead = lead_with_starter_map()
    report(lead, limits, shaky: [fractions])
    add_refreshers(lead, fractions, days)
    tab = lead.open_tab("/")
    wait_until(-2m)
    expect sessions_and_day(tab) == ["1", "Mar 1, 2027"]
    wait_until(1m)
    expect sessions_and_day(tab) == ["1", next]

    report(lead, limits, shaky: [fractions])
    tab.type("Period", "month")
    expect sessions_and_day(tab) == ["2", next]
  })
}

test "a minute after midnight in UTC, a screen that was left open shows what a new one does" {
  set_time_limit(3m)
  address = Text(each("/", "/plan", "/skills", "/skills/{fractions}"))
  (zone, is_hidden): (Text, Bool) = each(("Pacific/Auckland", true), ("Pacific/Honolulu", false))
  play(() => {
    // At midnight a refresher passes, a topic starts and a report leaves the last 12 weeks.
    lead = lead_with_starter_map()
    for number in [0, -83] { report(lead, limits, shaky: [fractions], on_day: number) }
    add_refreshers(lead, fractions, [0, 1, 7])
    start_on(lead, limits, 1)

    wait_until(-2m)
    tab = test_tabs.open_blank_tab()
    tab.set_time_zone(zone)
    tab.visit(address)
    sign_in_by_form(tab, "lead", "a-password")
    yesterdays = tab.screen()

    if is_hidden { tab.hide() }
    wait_until(1m)
    if is_hidden { tab.show() }
    left_open = tab.screen()
    tab.reload()
    expect left_open == tab.screen() and left_open != yesterdays
  })
}
