// Whatever a tutor tries in a report's form, they can take it back.
import test_tabs
import server/scenarios
import ./helpers { joined, new_skill, session_on }
import ./main { play }
import ./reports
import ./samples { lead_with_small_map, small }
import ./skills

with scenarios, test_tabs

// The report that's being corrected is on Chain rule, and ticks both of the other topics.
table Detour  | press: Str              | press_to_undo: Str {
  shaky_topic | "Limits"                | "Chain rule"
  solid_topic | "Related rates"         | "Chain rule"
  untick      | "Factoring was shaky"   | "Factoring was shaky"
  other_mark  | "Factoring was solid"   | "Factoring was shaky"
  off_the_map | "Unit circle was solid" | "Unit circle was solid"
}

test "a correction that's tried and taken back leaves the report as it was" {
  set_time_limit(3m)
  (first, is_retired) = (each(Detour.all), each(false, true))
  play(() => {
    (lead, ann) = (lead_with_small_map(), joined("ann"))
    rates = new_skill(lead, "Related rates", :calculus)
    (shaky, solid) = ([small.limits, small.factoring], [rates, small.unit_circle])
    held = session_on(small.chain_rule, shaky: shaky, solid: solid)
    id = ann.send(Server.reports.file(held))
    for skill in [small.chain_rule, small.factoring] {
      lead.send(Server.skills.set_retired(skill, is_retired))
    }

    // Each is tried alone, and with another topic or two chosen meanwhile.
    tab = ann.open_tab("/reports/{id}/correct")
    meanwhile: [[Str]] = [
      [],
      ["Related rates", "Chain rule"],
      ["Limits", "Related rates", "Chain rule"],
    ]
    for topics in meanwhile {
      tab.click(first.press)
      for topic in topics { tab.click(topic) }
      tab.click(first.press_to_undo)
    }

    tab.click("Save")
    expect tab.address() == "/reports/{id}"
    expect ann.send(Server.reports.one(id)).report.session == held
  })
}
