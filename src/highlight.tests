// What's lit in the flows, as reports come and go beneath the keyboard.
import random
import test_tabs { BrowserTab, css, wait }
import server/scenarios { TestClient }
import ../share/curriculum { SkillId }
import ./helpers { delete_report, report }
import ./main { play }
import ./samples {
  chain_rule, composition, exponent_rules, fractions, ids_named, lead_with_numbered_map,
  lead_with_starter_map, limits, power_rule,
}

with scenarios, test_tabs

fn lit(tab: BrowserTab) -> List<Text> { tab.texts(css(".flows .lit a")) }

// Each bar's name and then its figure, with the topics first.
fn bars(tab: BrowserTab) -> Text { tab.texts(css(".flows :is(a, small)")).join(", ") }

test "the highlight stays with the keyboard when new reports reorder the flows" {
  set_time_limit(2m)
  (focused, expected) = each(
    (
      "Limits",
      "Chain rule, 4 of 4 had a gap, Limits, 3 of 3 had a gap, Composition, 4 sessions, Fractions, 3 on this topic",
    ),
    (
      "Fractions",
      "Chain rule, 4 of 4 had a gap, Limits, 3 with this root, Composition, 4 sessions, Fractions, 3 sessions",
    ),
  )

  play(() => {
    lead = lead_with_starter_map()
    report(lead, limits, shaky: [fractions], times: 3)
    report(lead, chain_rule, shaky: [composition], times: 2)
    tab = lead.open_tab("/")
    tab.focus(css(".flows a", text: focused))
    report(lead, chain_rule, shaky: [composition], times: 2)
    wait(5s)
    expect tab.is_focused(css(".flows a", text: focused))
    expect lit(tab) == ["Limits", "Fractions"] and bars(tab) == expected
  })
}

test "the highlight ends when its topic leaves the flows, and doesn't come back with it" {
  set_time_limit(2m)
  play(() => {
    lead = lead_with_starter_map()
    report(lead, limits, shaky: [fractions], times: 3)
    ids = report(lead, chain_rule, shaky: [composition], times: 2)
    report(lead, power_rule, shaky: [exponent_rules])
    tab = lead.open_tab("/")
    tab.focus(css(".flows a", text: "Chain rule"))
    for id in ids { delete_report(lead, id) }
    wait(5s)
    expect tab.texts(css(".topics a")) == ["Limits", "Power rule"] and lit(tab).is_empty()

    report(lead, chain_rule, shaky: [composition], times: 2)
    wait(5s)
    expect tab.count(css(".topics a")) == 3 and lit(tab).is_empty()
  })
}

test "the pointer doesn't end the keyboard's highlight by leaving another bar" {
  set_time_limit(2m)
  play(() => {
    lead = lead_with_starter_map()
    report(lead, limits, shaky: [fractions], times: 3)
    report(lead, chain_rule, shaky: [composition], times: 2)
    tab = lead.open_tab("/")
    tab.hover(css(".flows a", text: "Chain rule"))
    tab.focus(css(".flows a", text: "Limits"))
    tab.hover(css("h1"))
    expect lit(tab) == ["Limits", "Fractions"]
  })
}

// A report on the numbered map.
data Filed { id: Text, topic: SkillId, root: SkillId }

fn file(lead: TestClient, topic: SkillId, root: SkillId) -> Filed {
  Filed { id: report(lead, topic, shaky: [root])[0], topic, root }
}

// What each bar that has a link should be like, going by where the keyboard really is.
fn expect_highlight_of_focus(tab: BrowserTab, filed: [Filed]) {
  shown = ids_named(tab.texts(css(".flows a")))
  focused = ids_named(tab.texts(css(".flows a:focus"))).first()
  of_focus = filed.filter(it => focused == it.topic or focused == it.root)
  expect ids_named(lit(tab))
    == shown.filter(id => of_focus.any(it => it.topic == id or it.root == id))
  expect tab.count(css(".has-focus")) == if focused is none { 0 } else { 1 }
  expect tab.texts(css(".flows small")) == shown.map(id => {
    all = filed.count(it => it.topic == id or it.root == id)
    shared = of_focus.count(it => focused != id and (it.topic == id or it.root == id))
    match (id <= 13, shared > 0) {
      (true, true) => "{shared} with this root"
      (true, false) => "{all} of {all} had a gap"
      (false, true) => "{shared} on this topic"
      (false, false) => all.with_noun("session", "sessions")
    }
  })
}

// A column has room for 11 bars, so skills also join the shared bar and leave it.
test "however reports come and go, what's lit and its figures belong to where the keyboard is" {
  set_time_limit(3m)
  var rng = random.new(each(1..=4))
  play(() => {
    lead = lead_with_numbered_map()
    var filed = List.filled_by(11, i => file(lead, SkillId(1 + i), SkillId(14 + i)))
    tab = lead.open_tab("/")
    for step in 0..30 {
      if step % 3 == 0 {
        links = tab.texts(css(".flows a"))
        tab.focus(css(".flows a", text: links[rng.below(links.size)]))
      }

      was_on = tab.texts(css(".flows a:focus"))
      if rng.below(2) == 0 or filed.size < 8 {
        filed.push(file(lead, SkillId(1 + rng.below(13)), SkillId(14 + rng.below(13))))
      } else {
        delete_report(lead, filed.remove(rng.below(filed.size)).id)
      }

      wait(3s)
      expect tab.texts(css(".flows a:focus"))
        == tab.texts(css(".flows a")).filter(it => was_on.has(it))
      expect_highlight_of_focus(tab, filed)
    }
  })
}
