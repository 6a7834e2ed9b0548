// What a person sees as they go from screen to screen, from a fresh start.
import test_tabs { becomes_true, css, open_tab }
import server/scenarios
import ./helpers { joined, new_skill, ranking_rows, report, sign_in_by_form, signed_in }
import ./main { play }
import ./samples {
  chain_rule, composition, derivative_as_limit, exp_derivatives, factoring, fractions,
  lead_with_starter_map, limits, power_rule, product_rule, rational, trig_derivatives, unit_circle,
}
import ./skills
import ./account

with scenarios, test_tabs

test "the example in README.md gives the ranking that it shows" {
  play(() => {
    tab = open_tab("/")
    sign_in_by_form(tab, "lead", "a-password")
    tab.click("Load the starter map")
    sessions: List<(Text, List<Text>)> = [
      ("Limits", ["Rational expressions", "Fractions"]),
      ("Limits", ["Factoring"]),
      ("Chain rule", ["Power rule", "Composition", "Fractions"]),
    ]

    for (topic, shaky) in sessions {
      tab.click("Report")
      tab.click(topic)
      for name in shaky { tab.click("{name} was shaky") }
      tab.click("File report")
    }

    tab.click("Gaps")
    cells = tab.texts(css("tbody :is(.place, a, .helped, .together, .beneath)"))
    expect cells.chunks(5).map(row => row.join(" | ")) == [
      "1 | Fractions | 2 | 67% of those with a gap | Limits, Chain rule",
      "2 | Factoring | 1 | 100% of those with a gap | Limits",
      "2 | Composition | 1 | 100% of those with a gap | Chain rule",
    ]
  })
}

test "a search for several words finds the rows that have them all, in any order and case" {
  play(() => {
    (lead, ann, bo) =
      (lead_with_starter_map(), joined("ann", name: "Ann"), joined("bo", name: "Bo"))
    for topic in [limits, chain_rule] { report(ann, topic, shaky: [fractions]) }
    report(bo, limits, shaky: [factoring])

    tab = lead.open_tab("/reports")
    (anns, bos) = ("Limits Fractions Ann ann@example.com", "Limits Factoring Bo bo@example.com")
    searches: List<(Text, List<Text>)> = [
      ("limits ann", [anns]),
      ("ANN limits", [anns]),
      ("fractions bo", []),
      ("limits", [bos, anns]),
    ]

    for (typed, found) in searches {
      tab.type(css("[type=search]"), typed)
      test_tabs.wait(2s)
      expect tab.texts(css("tbody td:not(:last-child)")).chunks(3).map(row => row.join(" "))
        == found
    }
  })
}

test "a root of many topics names the commonest, and the history has a second page" {
  set_time_limit(2m)
  play(() => {
    lead = lead_with_starter_map()
    topics = [
      limits,
      derivative_as_limit,
      power_rule,
      product_rule,
      chain_rule,
      trig_derivatives,
      exp_derivatives,
    ]

    for i, topic in topics { report(lead, topic, shaky: [fractions], times: i + 1) }
    tab = lead.open_tab("/")
    expect ranking_rows(tab) == ["Fractions 28"]
    expect tab.texts(css(".beneath")) == ["Exp and log derivatives, Trig derivatives"]

    tab.visit("/skills/{fractions}")
    expect tab.texts(css("#undermined a")) == [
      "Exp and log derivatives", "Trig derivatives", "Chain rule", "Product and quotient rules",
      "Power rule", "Derivative as a limit",
    ]
    expect tab.texts(css("#undermined .number")) == ["7", "6", "5", "4", "3", "2"]

    tab.click("History")
    expect tab.count(css("tbody tr")) == 25
    tab.click("Next page")
    expect tab.texts(css("tbody a")) == ["Derivative as a limit", "Derivative as a limit", "Limits"]
  })
}

test "a retired topic is only offered on the first screen while it's chosen" {
  play(() => {
    lead = lead_with_starter_map()
    report(lead, limits, shaky: [factoring], times: 2)
    report(lead, chain_rule, shaky: [composition])
    lead.send(Server.skills.set_retired(limits, true))
    (tab, topics) = (lead.open_tab("/"), css("[aria-label=Topic] option"))
    expect not tab.texts(topics).has("Limits")

    tab.click(css(".topics a", text: "Limits"))
    expect tab.texts(topics).has("Limits") and tab.value("Topic") == "{limits}"
    expect ranking_rows(tab) == ["Factoring 2"]

    tab.type("Topic", "")
    expect not tab.texts(topics).has("Limits")
  })
}

test "a report shows the way down to each root, or that the map has none" {
  play(() => {
    lead = lead_with_starter_map()
    id = report(lead, limits, shaky: [rational, factoring, unit_circle])[0]
    expect lead.open_tab("/reports/{id}").texts(css(".trace :is(strong, small)")) == [
      "Factoring",
      "Limits → Rational expressions → Factoring",
      "Unit circle",
      "The map doesn't have this beneath the topic. It still counts.",
    ]
  })
}

test "with one bare skill in place of the starter map, the screens say what's missing" {
  play(() => {
    lead = signed_in("lead")
    id = new_skill(lead, "Fractions", :arithmetic)
    tab = lead.open_tab("/report")
    expect tab.is_visible("The map has no calculus topics to report on yet.")
    tab.visit("/skills/{id}")
    expect tab.is_visible("The lead hasn't said what it should cover.")
    expect tab.is_visible("There's no question for it yet.")
  })
}

test "a tutor whose session ends in the middle of a report signs in again, and files it" {
  play(() => {
    (_, ann) = (lead_with_starter_map(), joined("ann"))
    tab = ann.open_tab("/report")
    tab.click("Limits")
    tab.click("Factoring was shaky")

    signed_in("ann").send(Server.account.change_password("a-password", "another-password"))
    expect becomes_true(30s, () => tab.is_visible("Your session has ended."))
    expect not tab.is_visible("File report") and not tab.is_visible("Factoring was shaky")

    sign_in_by_form(tab, "ann", "another-password")
    expect tab.texts(css(".trace strong")) == ["Factoring"]
    tab.click("File report")
    expect tab.texts(css("tbody td")) == ["Limits", "Factoring", "Mar 1, 2027"]
  })
}
