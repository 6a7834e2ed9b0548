// A retired skill is still ranked, but never without a warning.
import test_tabs { BrowserTab, becomes_true, css }
import server/scenarios
import ../share/curriculum { SkillId }
import ./helpers { joined, ranking_rows, report }
import ./main { play }
import ./samples { lead_with_small_map, small, with_reports }
import ./skills

with scenarios, test_tabs

fn most_common_root(tab: BrowserTab) -> Text {
  tab.texts(css(".stats > :nth-child(2) dd")).join(" | ")
}

test "a retired skill keeps its place in the ranking, and is marked until it's brought back" {
  play(() => {
    (lead, ann) = (lead_with_small_map(), joined("ann"))
    for root in [small.fractions, small.fractions, small.factoring] {
      report(ann, small.limits, shaky: [root])
    }

    lead.send(Server.skills.set_retired(small.fractions, true))
    tab = (if each(false, true) { copy lead } else { ann }).open_tab("/")
    expect ranking_rows(tab) == ["Fractions Retired 2", "Factoring 1"]
    expect most_common_root(tab) == "Fractions Retired | Beneath 2 sessions"

    lead.send(Server.skills.set_retired(small.fractions, false))
    expect becomes_true(15s, () => ranking_rows(tab) == ["Fractions 2", "Factoring 1"])
    expect most_common_root(tab) == "Fractions | Beneath 2 sessions"
  })
}

test "whichever roots are retired, just those are marked, and no place or figure changes" {
  set_time_limit(2m)
  play(() => {
    (lead, ann) = with_reports()
    report(ann, small.chain_rule, shaky: [small.exponents], times: 2)

    roots: List<(SkillId, Text)> = [
      (small.fractions, "Fractions"),
      (small.factoring, "Factoring"),
      (small.exponents, "Exponents"),
      (small.unit_circle, "Unit circle"),
    ]

    // Fractions and Exponents are tied at the top of the first, and Exponents leads the second.
    tab = ann.open_tab(each("/?period=ever", "/?topic={small.chain_rule}"))
    unmarked = ranking_rows(tab) + [most_common_root(tab)]
    places = tab.texts(css(".place"))
    for choice in 0..16 {
      var expected = copy unmarked
      for i, (id, name) in roots {
        is_retired = (choice >> i) % 2 == 1
        lead.send(Server.skills.set_retired(id, is_retired))
        if is_retired {
          expected = expected.map(line => line.replace(name, "{name} Retired"))
        }
      }

      tab.reload()
      expect ranking_rows(tab) + [most_common_root(tab)] == expected
      expect tab.texts(css(".place")) == places
    }
  })
}
