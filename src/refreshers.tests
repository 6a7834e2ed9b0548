import test_tabs { css }
import server/scenarios
import ./gaps { with_reports }
import ./main { play }
import ./reports { march_1, session_on }
import ./skills { factoring, fractions, lead_with_map, limits }

with scenarios, test_tabs

test "a lead sets a refresher's day, which tutors see in the ranking, and then cancels it" {
  play(() => {
    (lead, ann) = with_reports()
    tab = lead.open_tab("/skills/{fractions}")
    tab.type("Day of the refresher", "2029-03-09")
    tab.click("Save date")
    expect tab.is_visible("Choose a day within a year of today.")
    tab.type("Day of the refresher", "2027-03-09")
    tab.click("Save date")
    expect not tab.is_visible("Did it help?")
    expect ann.open_tab("/").texts(css("tbody tr:has(.badge) :is(a, .badge)"))
      == ["Fractions", "Mar 9, 2027"]
    expect ann.open_tab("/skills/{fractions}").is_visible("Set for Mar 9, 2027")

    tab.type("Day of the refresher", "")
    tab.click("Save date")
    expect ann.open_tab("/").count(css("tbody .badge")) == 0
  })
}

test "a tutor can't set the day, and nor can a lead whose screen is out of date" {
  play(() => {
    (lead, ann) = with_reports()
    scheduling = Server.refreshers.schedule(fractions, Edit.of(none, march_1(8)))
    expect ann.send(scheduling) fails e and e.kind is :forbidden
    _ = lead.send(scheduling)
    expect lead.send(Server.refreshers.schedule(fractions, Edit.of(none, march_1(9)))) fails e
      and e.code == "changed_elsewhere"
  })
}

test "a refresher's day may be 366 days away on either side, and changes nothing else" {
  play(() => {
    (lead, side) = (lead_with_map(), each(-1, 1))
    lead.send(Server.skills.set_retired(factoring, true))
    before = lead.send(Server.skills.one(factoring))
    too_far = Server.refreshers.schedule(factoring, Edit.of(none, march_1(367 * side)))
    expect lead.send(too_far) fails e and e.message == "Choose a day within a year of today."

    day = march_1(366 * side)
    _ = lead.send(Server.refreshers.schedule(factoring, Edit.of(none, day)))
    expect lead.send(Server.skills.one(factoring)) == skills.Skill { ..before, refresher_day: day }

    scenarios.wait(24h)  // A day that has since become too old may be saved again as it is.
    expect lead.send(Server.refreshers.schedule(factoring, Edit.of(day, day))) == day
  })
}

test "a refresher isn't judged until it has sessions on both sides" {
  play(() => {
    (lead, side) = (lead_with_map(), each(-1, 1))
    _ = lead.send(Server.refreshers.schedule(factoring, Edit.of(none, march_1(-7))))
    _ = lead.send(Server.reports.file(session_on(limits, days_ago: 7 + side)))
    expect lead.send(Server.refreshers.effect(factoring)) is none
    _ = lead.send(Server.reports.file(session_on(limits, days_ago: 7 - side)))
    expect lead.send(Server.refreshers.effect(factoring)) is not none
  })
}

test "a refresher is judged by the four weeks on each side, without its own day" {
  play(() => {
    (lead, ann) = with_reports()
    for days_ago in [35, 36] {
      _ = ann.send(Server.reports.file(session_on(limits, solid: [factoring], days_ago: days_ago)))
    }

    // Before it are the sessions of 27, 28 and 35 days ago, and after it those of 6 and 0.
    _ = lead.send(Server.refreshers.schedule(factoring, Edit.of(none, march_1(-7))))
    expect ann.open_tab("/skills/{factoring}").texts(css(".effect dd"))
      == ["67%", "2 of 3 sessions", "0%", "0 of 2 sessions"]
  })
}
