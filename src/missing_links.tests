import test_tabs { css }
import server/scenarios
import ./helpers { joined, new_skill, report }
import ./main { play }
import ./samples { lead_with_small_map, small }
import ./skills

with scenarios, test_tabs

test "the lead is offered a link that two recent sessions suggest, and adds it" {
  play(() => {
    (lead, ann) = (lead_with_small_map(), joined("ann"))

    // Fractions is beneath Limits already, and Chain rule is above it.
    both_times = [small.unit_circle, small.fractions, small.chain_rule]
    report(ann, small.limits, shaky: both_times + [small.exponents])
    report(ann, small.limits, shaky: both_times, solid: [small.exponents])
    report(ann, small.limits, shaky: [small.unit_circle, small.exponents], on_day: -84)
    expect not ann.open_tab("/skills").is_visible("Links that may be missing")
    expect ann.send(Server.missing_links.list()) fails e and e.kind is :forbidden

    lead.send(Server.skills.set_retired(small.unit_circle, true))
    expect lead.send(Server.missing_links.list()).is_empty()
    lead.send(Server.skills.set_retired(small.unit_circle, false))

    tab = lead.open_tab("/skills")
    expect tab.texts(css(".missing-link")) == ["Unit circle was shaky in 2 sessions on Limits."]
    tab.click("Put Unit circle beneath Limits")
    expect not tab.is_visible("Links that may be missing")
    expect lead.send(Server.skills.one(small.limits)).builds_on.has(small.unit_circle)
  })
}

test "the six best supported links are suggested, and none from a retired topic" {
  play(() => {
    (lead, ann) = (lead_with_small_map(), joined("ann"))
    loose = List.filled_by(7, i => { new_skill(lead, "Loose {i}", :algebra) })

    for shaky in [loose[..], loose[..], loose[5..], loose[6..]] {
      report(ann, small.limits, shaky: shaky)
    }

    expect lead.send(Server.missing_links.list()).map(it => (it.skill, it.sessions))
      == [(loose[6], 4), (loose[5], 3), (loose[0], 2), (loose[1], 2), (loose[2], 2), (loose[3], 2)]
    lead.send(Server.skills.set_retired(small.limits, true))
    expect lead.send(Server.missing_links.list()).is_empty()
  })
}
