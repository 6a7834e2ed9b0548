// What's lit in the flows, as reports come and go beneath the keyboard.
import calls { Seen }
import test_tabs { BrowserTab, css, wait }
import server/scenarios { TestClient }
import ./main { play }
import ./refreshers { report }
import ./starter_skills {
  chain_rule, composition, exponent_rules, fractions, lead_with_starter_map, limits, power_rule,
}
import ./reports

with scenarios, test_tabs

fn lit(tab: BrowserTab) -> List<Text> { tab.texts(css(".flows .lit a")) }

// Each bar's name and then its figure, with the topics first.
fn bars(tab: BrowserTab) -> Text { tab.texts(css(".flows :is(a, small)")).join(", ") }

fn delete(lead: TestClient, ids: [Text]) {
  for id in ids {
    lead.send(Server.reports.delete(Seen.of(lead.send(Server.reports.one(id)).report)))
  }
}

test "the highlight stays with the keyboard when new reports reorder the flows" {
  set_time_limit(2m)
  (focused, expected) = each(
    (
      "Limits",
      "Chain rule, 4 of 4 had a gap, Limits, 3 of 3 had a gap, Composition, 4 sessions, Fractions, 3 on this topic",
    ),
    (
      "Fractions",
      "Chain rule, 4 of 4 had a gap, Limits, 3 with this root, Composition, 4 sessions, Fractions, 3 sessions",
    ),
  )

  play(() => {
    lead = lead_with_starter_map()
    report(lead, 3, limits, 0, shaky: [fractions])
    report(lead, 2, chain_rule, 0, shaky: [composition])
    tab = lead.open_tab("/")
    tab.focus(css(".flows a", text: focused))
    report(lead, 2, chain_rule, 0, shaky: [composition])
    wait(5s)
    expect tab.is_focused(css(".flows a", text: focused))
    expect lit(tab) == ["Limits", "Fractions"] and bars(tab) == expected
  })
}

test "the highlight ends when its topic leaves the flows, and doesn't come back with it" {
  set_time_limit(2m)
  play(() => {
    lead = lead_with_starter_map()
    report(lead, 3, limits, 0, shaky: [fractions])
    ids = report(lead, 2, chain_rule, 0, shaky: [composition])
    report(lead, 1, power_rule, 0, shaky: [exponent_rules])
    tab = lead.open_tab("/")
    tab.focus(css(".flows a", text: "Chain rule"))
    delete(lead, ids)
    wait(5s)
    expect tab.texts(css(".topics a")) == ["Limits", "Power rule"] and lit(tab).is_empty()

    report(lead, 2, chain_rule, 0, shaky: [composition])
    wait(5s)
    expect tab.count(css(".topics a")) == 3 and lit(tab).is_empty()
  })
}
