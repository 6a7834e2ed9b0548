// A lead changing the calendar on the Plan screen.
import test_tabs { BrowserTab, css }
import server/scenarios
import ./helpers {
  add_refreshers, calendar_rows, day, id_of, joined, pick, refresher_days, report, reschedule,
  start_of, start_on,
}
import ./main { play }
import ./people
import ./samples { chain_rule, factoring, lead_with_starter_map, limits }
import ./skills

with scenarios, test_tabs

fn save_day(tab: BrowserTab, number: Int) {
  tab.type("Day", "{day(number)}")
  tab.click("Save")
}

test "a lead sets, moves and clears a start, and adds, moves and cancels a refresher" {
  set_time_limit(2m)
  play(() => {
    tab = lead_with_starter_map().open_tab("/plan")
    pick(tab, "Set a topic's start", "Limits")
    save_day(tab, 367)
    expect tab.is_visible("Choose a day within a year of today.")
    save_day(tab, 10)
    pick(tab, "Add a refresher", "Factoring")
    save_day(tab, 11)
    expect calendar_rows(tab)
      == ["Mar 11, 2027: Limits starts", "Mar 12, 2027: Factoring refresher"]

    tab.click("Move the refresher of Factoring on Mar 12, 2027")
    expect tab.value("Day") == "2027-03-12"
    save_day(tab, 9)
    tab.click("Move the start of Limits on Mar 11, 2027")
    expect tab.value("Day") == "2027-03-11"
    save_day(tab, 12)
    tab.click("Clear the start of Limits on Mar 13, 2027")
    tab.click("Keep it")
    expect calendar_rows(tab)
      == ["Mar 10, 2027: Factoring refresher", "Mar 13, 2027: Limits starts"]

    tab.click("Clear the start of Limits on Mar 13, 2027")
    tab.click("Clear it")
    expect calendar_rows(tab) == ["Mar 10, 2027: Factoring refresher"]
    tab.click("Cancel the refresher of Factoring on Mar 10, 2027")
    tab.click("Cancel it")
    expect calendar_rows(tab).is_empty() and tab.count(css("dialog")) == 0
  })
}

test "a topic's start and its refresher on the same day are moved and cleared separately" {
  set_time_limit(2m)
  play(() => {
    lead = lead_with_starter_map()
    start_on(lead, limits, 10)
    start_on(lead, chain_rule, 20)
    report(lead, chain_rule, shaky: [limits], times: 2)
    add_refreshers(lead, limits, [10])
    tab = lead.open_tab("/plan")
    (first, second) = ("Mar 11, 2027: Limits starts", "Mar 21, 2027: Chain rule starts")
    expect calendar_rows(tab) == [first, "Mar 11, 2027: Limits refresher", second]
    expect tab.texts(css(".reach")) == ["2 sessions"]

    tab.click("Move the refresher of Limits on Mar 11, 2027")
    save_day(tab, 20)
    expect calendar_rows(tab) == [first, second, "Mar 21, 2027: Limits refresher"]
    expect tab.texts(css(".reach")) == ["0 sessions"]

    tab.click("Clear the start of Limits on Mar 11, 2027")
    tab.click("Clear it")
    expect calendar_rows(tab) == [second, "Mar 21, 2027: Limits refresher"]
  })
}

test "a lead who hasn't seen that another moved a start is told, and it stays" {
  set_time_limit(2m)
  play(() => {
    (lead, bo) = (lead_with_starter_map(), joined("bo", :lead))
    start_on(lead, limits, 10)
    (first, second) = (lead.open_tab("/plan"), bo.open_tab("/plan"))
    second.click("Move the start of Limits on Mar 11, 2027")
    second.type("Day", "{day(14)}")
    is_cut_off = each(false, true)
    if is_cut_off { second.set_network(:offline) }

    first.click("Move the start of Limits on Mar 11, 2027")
    save_day(first, 12)
    test_tabs.wait(5s)
    second.click("Save")
    second.set_network(:ok)
    test_tabs.wait(10s)
    expect second.has_text(css("dialog"), "This changed to “2027-03-13”")
    expect start_of(bo, limits) == 12
  })
}

test "a lead is told if another moves what they're moving, clearing or cancelling" {
  set_time_limit(3m)
  (button, answer): (Text, Text) = each(
    ("Move the refresher of Factoring on Mar 11, 2027", "Save"),
    ("Cancel the refresher of Factoring on Mar 11, 2027", "Cancel it"),
    ("Clear the start of Limits on Mar 11, 2027", "Clear it"),
  )

  play(() => {
    (lead, bo) = (lead_with_starter_map(), joined("bo", :lead))
    start_on(lead, limits, 10)
    add_refreshers(lead, factoring, [10])
    tab = bo.open_tab("/plan")
    tab.click(button)
    if answer == "Save" { tab.type("Day", "{day(14)}") }
    is_cut_off = each(false, true)
    if is_cut_off { tab.set_network(:offline) }

    start_on(lead, limits, 12)
    reschedule(lead, factoring, 10, 12)
    test_tabs.wait(5s)
    if is_cut_off or answer == "Save" {
      tab.click(answer)
      tab.set_network(:ok)
      test_tabs.wait(10s)
      expect tab.screen().contains("Someone else")
    } else {
      expect tab.screen().contains("This page changed before you could answer")
    }

    expect start_of(bo, limits) == 12 and refresher_days(bo, factoring) == [12]
  })
}

test "a retired skill's days can't be moved, and a lead who's made a tutor loses the controls" {
  set_time_limit(2m)
  play(() => {
    (lead, bo) = (lead_with_starter_map(), joined("bo", :lead))
    start_on(lead, limits, 10)
    add_refreshers(lead, limits, [9])
    lead.send(Server.skills.set_retired(limits, true))
    tab = bo.open_tab("/plan")
    expect tab.texts(css("#ahead button")) == ["Cancel", "Clear"]

    pick(tab, "Add a refresher", "Factoring")
    _ = lead.send(Server.people.set_role(id_of(lead, "bo"), :tutor))
    expect test_tabs.becomes_true(15s, () => tab.count(css("main :is(button, input), dialog")) == 0)
    expect calendar_rows(tab).size == 2
  })
}
