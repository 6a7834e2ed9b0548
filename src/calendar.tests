import tasks
import test_tabs { css }
import server/scenarios
import ./helpers {
  add_refreshers, calendar_rows, day, edit_skill, joined, refresher_days, refusal, report,
  reschedule, start_of, start_on, starting,
}
import ./main { play }
import ./plan
import ./samples { chain_rule, factoring, fractions, lead_with_starter_map, limits, power_rule }
import ./skills

with scenarios

const too_far = "Choose a day within a year of today."
const gone = "Someone else has moved or cancelled that refresher, so nothing was changed."

test "a lead adds, moves and cancels a skill's refreshers, and a tutor does none of that" {
  play(() => {
    (lead, ann) = (lead_with_starter_map(), joined("ann"))
    add_refreshers(lead, factoring, [9, -3, 30])
    add_refreshers(lead, fractions, [9])
    for change in [
      Server.calendar.add_refresher(factoring, day(1)),
      Server.calendar.move_refresher(factoring, day(9), day(1)),
      Server.calendar.cancel_refresher(factoring, day(9)),
    ] {
      expect ann.send(change) fails e and e.kind is :forbidden
    }

    expect refresher_days(ann, factoring) == [-3, 9, 30]
    reschedule(lead, factoring, -3, 12)
    lead.send(Server.calendar.cancel_refresher(factoring, day(9)))
    expect refresher_days(ann, factoring) == [12, 30] and refresher_days(ann, fractions) == [9]
  })
}

test "a refresher's day may be 366 days away on either side, and changes nothing else" {
  play(() => {
    (lead, side) = (lead_with_starter_map(), each(-1, 1))
    before = lead.send(Server.skills.one(factoring))
    expect refusal(() => add_refreshers(lead, factoring, [367 * side])) == too_far

    saved = day(366 * side)
    lead.send(Server.calendar.add_refresher(factoring, saved))
    expect refusal(() => reschedule(lead, factoring, 366 * side, 367 * side)) == too_far

    scenarios.wait(24h)  // A day that has since become too old may be saved again as it is.
    lead.send(Server.calendar.move_refresher(factoring, saved, saved))
    expect lead.send(Server.skills.one(factoring))
      == skills.Skill { ..before, refresher_days: [saved] }
  })
}

test "a skill has no day twice and no 101st, but one of its 100 can be moved" {
  play(() => {
    lead = lead_with_starter_map()
    add_refreshers(lead, factoring, [9, 10])
    twice = "“Factoring” already has a refresher on that day."
    expect refusal(() => add_refreshers(lead, factoring, [9])) == twice
    expect refusal(() => reschedule(lead, factoring, 10, 9)) == twice
    expect refresher_days(lead, factoring) == [9, 10]

    add_refreshers(lead, factoring, List.filled_by(98, i => 11 + i))
    expect refusal(() => add_refreshers(lead, factoring, [0]))
      == "A skill can have up to 100 refreshers. Cancel one first."
    reschedule(lead, factoring, 108, 8)
    expect refresher_days(lead, factoring) == List.filled_by(100, i => 8 + i)
  })
}

test "a retired skill gets no new refresher day, and keeps those it has until they're cancelled" {
  play(() => {
    lead = lead_with_starter_map()
    add_refreshers(lead, factoring, [9, 10])
    lead.send(Server.skills.set_retired(factoring, true))
    retired = "“Factoring” is retired, so it can't be given a new day."
    expect refusal(() => add_refreshers(lead, factoring, [8])) == retired
    expect refusal(() => reschedule(lead, factoring, 9, 8)) == retired
    lead.send(Server.calendar.cancel_refresher(factoring, day(10)))
    expect refresher_days(lead, factoring) == [9]
  })
}

test "a refresher that another lead has moved can't be moved or cancelled from its old day" {
  play(() => {
    (lead, bo) = (lead_with_starter_map(), joined("bo", :lead))
    add_refreshers(lead, factoring, [9, 20])
    reschedule(lead, factoring, 9, 12)
    expect refusal(() => reschedule(bo, factoring, 9, each(9, 14))) == gone
    expect refusal(() => bo.send(Server.calendar.cancel_refresher(factoring, day(9)))) == gone
    reschedule(bo, factoring, 20, 21)
    expect refresher_days(lead, factoring) == [12, 21]
  })
}

test "a lead adds days on a skill's screen, and the ranking has the next or else the last"
    with test_tabs {
  play(() => {
    (lead, ann) = (lead_with_starter_map(), joined("ann"))
    report(ann, limits, shaky: [fractions, factoring])
    tab = lead.open_tab("/skills/{fractions}")
    tab.type("Day of the refresher", "2029-03-09")
    tab.click("Add day")
    expect tab.is_visible(too_far) and not tab.is_visible("Did it help?")
    expect ann.open_tab("/").count(css("tbody .badge")) == 0

    for (typed, shown) in [
      ("2027-02-20", "Feb 20, 2027"), ("2027-02-10", "Feb 20, 2027"), ("2027-03-09", "Mar 9, 2027"),
      ("2027-03-20", "Mar 9, 2027"), ("2027-03-01", "Mar 1, 2027"),
    ] {
      tab.type("Day of the refresher", typed)
      tab.click("Add day")
      expect ann.open_tab("/").texts(css("tbody tr:has(.badge) :is(a, .badge)"))
        == ["Fractions", shown]
    }

    seen = ann.open_tab("/skills/{fractions}")
    expect seen.is_visible("Set for Mar 9, 2027") and seen.count(css("#effects > li")) == 5
    expect not seen.is_visible("Add day")
  })
}

test "only a lead sets a start, on a calculus topic and within 366 days" {
  play(() => {
    (lead, ann, side) = (lead_with_starter_map(), joined("ann"), each(-1, 1))
    expect ann.send(starting(limits, none, 10)) fails e and e.kind is :forbidden
    expect refusal(() => lead.send(starting(fractions, none, 10)))
      == "“Fractions” isn't a calculus topic, so it has no start day."
    expect refusal(() => lead.send(starting(limits, none, 367 * side))) == too_far
    expect ann.send(Server.plan.whole()).starts.is_empty()

    start_on(lead, limits, 366 * side)
    expect ann.send(starting(limits, 366 * side, none)) fails e and e.kind is :forbidden
    scenarios.wait(24h)  // A day that has since become too old may be saved again as it is.
    start_on(lead, limits, 366 * side - 1)
    expect start_of(ann, limits) == 366 * side - 1
  })
}

test "a skill that's no longer a topic keeps its start, which can be cleared but not moved" {
  play(() => {
    lead = lead_with_starter_map()
    start_on(lead, limits, 10)
    if each(false, true) {
      lead.send(Server.skills.set_retired(limits, true))
    } else {
      edit_skill(lead, limits, strand: :functions)
    }

    expect lead.send(starting(limits, 10, 12)) fails e and e.kind is :invalid
    expect start_of(lead, limits) == 10
    start_on(lead, limits, none)
    expect start_of(lead, limits) is none
  })
}

test "a start isn't set, moved or cleared by a lead who hasn't seen its latest day" {
  play(() => {
    (lead, bo) = (lead_with_starter_map(), joined("bo", :lead))
    start_on(lead, limits, 12)
    for stale in [
      starting(limits, none, 14),
      starting(limits, 10, 14),
      starting(limits, 10, none),
    ] {
      expect bo.send(stale) fails e and e.code == "changed_elsewhere"
    }

    expect start_of(bo, limits) == 12
  })
}

test "the calendar goes by day, folds the past away, and marks what's retired" with test_tabs {
  play(() => {
    (lead, ann) = (lead_with_starter_map(), joined("ann"))
    tab = ann.open_tab("/plan")
    expect tab.is_visible("Nothing is planned for today or later.") and tab.count(css("#past")) == 0

    add_refreshers(lead, factoring, [10, -1, 0])
    add_refreshers(lead, fractions, [10, 3])
    for (topic, number) in [(chain_rule, 37), (limits, 10), (power_rule, -5)] {
      start_on(lead, topic, number)
    }

    lead.send(Server.skills.set_retired(fractions, true))
    edit_skill(lead, chain_rule, strand: :algebra)
    test_tabs.wait(5s)
    expect calendar_rows(tab) == [
      "Mar 1, 2027: Factoring refresher",
      "Mar 4, 2027: Fractions refresher Retired",
      "Mar 11, 2027: Limits starts",
      "Mar 11, 2027: Fractions refresher Retired",
      "Mar 11, 2027: Factoring refresher",
      "Apr 7, 2027: Chain rule starts No longer a topic",
    ]

    expect not tab.is_visible("Feb 28, 2027")
    tab.click("Past (2)")
    expect calendar_rows(tab, "past")
      == ["Feb 24, 2027: Power rule starts", "Feb 28, 2027: Factoring refresher"]
  })
}

test "a plan that's left open moves on at midnight" with test_tabs {
  play(() => {
    lead = lead_with_starter_map()
    add_refreshers(lead, factoring, [0])
    scenarios.wait(14h + 43m)
    tab = lead.open_tab("/plan")
    expect calendar_rows(tab).size == 1
    test_tabs.wait(18m)
    expect calendar_rows(tab).is_empty() and tab.is_visible("Past (1)")
  })
}

test "of two leads who change one day at once, just one does, and two new days are both kept" {
  play(() => {
    simulate(only: [], () => {
      leads = [lead_with_starter_map(), joined("bo", :lead)]
      start_on(leads[0], limits, 10)
      add_refreshers(leads[0], limits, [9])
      saved = tasks.map_index(2, i => {
        add_refreshers(leads[i], limits, [20 + i])
        is_started = refusal(() => leads[i].send(starting(limits, 10, 12 + i))) is none
        (is_started, refusal(() => reschedule(leads[i], limits, 9, 12 + i)) is none)
      })

      expect saved.count(it => it.0) == 1 and saved.count(it => it.1) == 1
      expect start_of(leads[0], limits) == if saved[0].0 { 12 } else { 13 }
      expect refresher_days(leads[0], limits) == [if saved[0].1 { 12 } else { 13 }, 20, 21]
    })
  })
}
