import test_tabs { BrowserTab, css }
import server/scenarios
import ../share/curriculum
import ./calendar
import ./helpers {
  add_refreshers, calendar_rows, day, edit_skill, expect_fit, report, reschedule, start_on,
}
import ./main { play }
import ./samples {
  chain_rule, factoring, fractions, lead_with_starter_map, limits, with_coming_topics,
}
import ./skills

with scenarios, test_tabs

// Each coming topic's sessions with a gap, helped and covered, and then the total's. The screen is
// first given time to follow a change.
fn forecast_on(tab: BrowserTab) -> List<Text> {
  test_tabs.wait(3s)
  var lines = List<Text>()
  for i, name in tab.texts(css("#topics tbody a")) {
    lines.push("{name} {tab.texts(css("#topics tbody tr:nth-child({i + 1}) .count")).join("/")}")
  }

  lines + [tab.texts(css("#total .count")).join("/")]
}

fn expected(on_limits: Str, on_chain_rule: Str, total: Str) -> List<Text> {
  ["Limits {on_limits}", "Related rates No reports", "Chain rule {on_chain_rule}", total]
}

// Each suggestion's place, skill, day and sessions. March 10 is day 9, and April 6 is day 36.
fn suggestions_on(tab: BrowserTab) -> List<Text> {
  List.filled_by(tab.count(css("#suggestions tbody tr")), i => {
    row: Text = "#suggestions tbody tr:nth-child({i + 1})"
    tab.texts(css("{row} :is(.place, a, time, .count)")).join(" ")
  })
}

fn expect_nothing_booked(tab: BrowserTab) {
  expect forecast_on(tab) == expected("6/0/0", "6/0/0", "12/0/0")
  expect suggestions_on(tab)
    == ["1 Fractions Mar 10, 2027 5", "1 Factoring Mar 10, 2027 5", "3 Composition Apr 6, 2027 4"]
}

test "each lacking skill is suggested for the day that's in time for the most sessions" {
  set_time_limit(2m)
  play(() => {
    (lead, ann) = with_coming_topics()
    tab = ann.open_tab("/plan")
    expect_nothing_booked(tab)
    start_on(lead, chain_rule, 38)
    expect forecast_on(tab) == expected("6/0/0", "6/0/0", "12/0/0")
    expect suggestions_on(tab)
      == ["1 Factoring Mar 10, 2027 5", "2 Composition Apr 7, 2027 4", "3 Fractions Mar 10, 2027 3"]
  })
}

test "a tie between days goes to the earliest, and a later day wins with more sessions" {
  play(() => {
    (lead, _) = with_coming_topics()
    start_on(lead, limits, 38)
    start_on(lead, chain_rule, 1)
    for number in [37, 0] {
      best = lead.send(Server.plan.whole()).suggestions.first_where(it => it.skill == fractions)
      expect best == Suggestion { skill: fractions, day: day(number), sessions: 3 }
      report(lead, chain_rule, shaky: [fractions])
    }
  })
}

fn expect_all_booked(tab: BrowserTab) {
  expect forecast_on(tab) == expected("6/6/6", "6/2/2", "12/8/8")
  expect suggestions_on(tab) == ["1 Composition Apr 6, 2027 4"]
  expect tab.texts(css(".reach")) == ["5 sessions", "5 sessions", "2 sessions"]
}

const controls = css("main :is(button, input, select)")

test "a session is helped once any of its roots has a refresher in time, and covered once all do" {
  set_time_limit(2m)
  play(() => {
    (lead, ann) = with_coming_topics()
    tab = lead.open_tab("/plan")
    tab.click("Book Fractions on Mar 10, 2027")
    expect forecast_on(tab) == expected("6/3/1", "6/2/2", "12/5/3")
    tab.click("Book Factoring on Mar 10, 2027")
    expect forecast_on(tab) == expected("6/6/6", "6/2/2", "12/8/8")
    add_refreshers(lead, fractions, [30])
    expect_all_booked(tab)
    expect tab.is_visible(css("button, input, select"))

    tab.set_printing(true)
    expect_all_booked(tab)
    expect not tab.is_visible(css("button, input, select"))

    tab.close()
    scenarios.kill()
    scenarios.start([])
    tutors = ann.open_tab("/plan")
    expect_all_booked(tutors)
    expect tutors.count(controls) == 0
  })
}

test "a refresher is in time from 28 days before its topic until the day before" {
  set_time_limit(2m)
  play(() => {
    (lead, _) = with_coming_topics()
    tab = lead.open_tab("/plan")
    add_refreshers(lead, factoring, [10])
    expect forecast_on(tab) == expected("6/0/0", "6/0/0", "12/0/0")
    reschedule(lead, factoring, 10, -19)
    expect forecast_on(tab) == expected("6/0/0", "6/0/0", "12/0/0")
    reschedule(lead, factoring, -19, -18)
    expect forecast_on(tab) == expected("6/5/3", "6/0/0", "12/5/3")
    expect tab.texts(css("#suggestions a")) == ["Fractions", "Composition"]
    lead.send(Server.calendar.cancel_refresher(factoring, day(-18)))
    expect_nothing_booked(tab)
  })
}

test "the forecast follows today's map, and drops a topic that's retired or has started" {
  set_time_limit(2m)
  play(() => {
    (lead, _) = with_coming_topics()
    tab = lead.open_tab("/plan")
    add_refreshers(lead, factoring, [9])
    lead.send(Server.skills.link(factoring, fractions))
    expect forecast_on(tab) == expected("6/3/3", "6/0/0", "12/3/3")
    lead.send(Server.skills.set_retired(fractions, true))
    expect forecast_on(tab) == expected("6/3/3", "6/0/0", "12/3/3")
    expect suggestions_on(tab) == ["1 Composition Apr 6, 2027 4"]
    lead.send(Server.skills.set_retired(chain_rule, true))
    expect forecast_on(tab) == ["Limits 6/3/3", "Related rates No reports", "6/3/3"]
    expect tab.is_visible("There's nothing to suggest.")

    tab.close()
    scenarios.wait(9 * 24h + 14h + 58m)
    later = lead.open_tab("/plan")
    expect forecast_on(later) == ["Limits 6/3/3", "Related rates No reports", "6/3/3"]
    test_tabs.wait(2m)
    expect forecast_on(later) == ["Related rates No reports", ""]
    expect later.is_visible("There are no reports on the coming topics yet.")
  })
}

test "a retired skill's refresher still counts, and a topic in another strand isn't coming" {
  set_time_limit(2m)
  play(() => {
    (lead, _) = with_coming_topics()
    add_refreshers(lead, fractions, [9])
    lead.send(Server.skills.set_retired(fractions, true))
    edit_skill(lead, chain_rule, strand: :algebra)
    tab = lead.open_tab("/plan")
    expect forecast_on(tab) == ["Limits 6/3/1", "Related rates No reports", "6/3/1"]
    expect tab.texts(css(".reach")) == ["3 sessions"]
  })
}

test "a topic whose reports have no gap shows zeros, and a plan with no topics says so" {
  set_time_limit(2m)
  play(() => {
    lead = lead_with_starter_map()
    report(lead, limits)
    tab = lead.open_tab("/plan")
    expect tab.screen().contains("No topic is coming.")
    start_on(lead, limits, 1)
    expect forecast_on(tab) == ["Limits 0/0/0", "0/0/0"]
  })
}

test "the plan fits a phone, with the longest names and its past unfolded" {
  set_time_limit(2m)
  play(() => {
    (lead, _) = with_coming_topics()
    for id in [limits, factoring] {
      name = curriculum.SkillName.of("{id}".pad_end(40, fill: 'm')) else panic("that's 40 letters")
      edit_skill(lead, id, name: name)
    }

    add_refreshers(lead, factoring, [-40, 40])
    tab = lead.open_tab("/plan")
    width = each(320, 390, 768)
    tab.resize(width, 800)
    tab.click("Past (1)")
    expect_fit(tab, width, parts: ["nav", "#topics", "#suggestions", "#ahead", "#past"])
    expect tab.bounding_boxes(css(".entry")).all(box => box.width >= 140.0)
  })
}

test "a long calendar is printed whole, and a folded past is left off" {
  set_time_limit(2m)
  play(() => {
    lead = lead_with_starter_map()
    add_refreshers(lead, factoring, List.filled_by(100, i => i - 1))
    tab = lead.open_tab("/plan")
    tab.set_printing(true)
    test_tabs.wait(1s)
    expect calendar_rows(tab).size == 99 and not tab.is_visible("Past (1)")
  })
}

test "a link at the top brings the calendar into view on a phone, and isn't printed" {
  set_time_limit(2m)
  play(() => {
    (lead, ann) = with_coming_topics()
    for topic in [21, 22, 23, 25, 26, 28] { start_on(lead, topic, topic) }
    tab = each(lead, ann).open_tab("/plan")
    tab.resize(390, 800)
    (link, heading) = ("Go to the calendar", css("#calendar h2"))
    expect tab.bounding_box(link).y < 200.0 and tab.bounding_box(heading).y > 1600.0

    // The second time, the address already ends in the link's.
    for _ in 0..2 {
      tab.click(link)
      test_tabs.wait(2s)
      bar = tab.bounding_box(css(".shell > header"))
      expect max(0.0, bar.y + bar.height) <= tab.bounding_box(heading).y < 400.0
    }

    tab.set_printing(true)
    expect tab.is_visible(heading) and not tab.is_visible(link)
  })
}
