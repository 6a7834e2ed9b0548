import test_tabs { css }
import server/scenarios
import ./account { joined, signed_in }
import ./main { play }

with scenarios

test "a lead loads the starter map, but only into an empty one" with test_tabs {
  play(() => {
    (lead, ann) = (signed_in("lead"), joined("ann"))
    expect not ann.open_tab("/skills").is_visible("Load the starter map")
    expect ann.send(Server.starter_map.load()) fails e and e.kind is :forbidden

    tab = lead.open_tab("/skills")
    tab.click("Load the starter map")
    tab.click(css(".box [aria-label='Rational expressions']"))
    expect tab.texts(css("#builds-on a")) == ["Factoring", "Fractions"]
    expect lead.send(Server.starter_map.load()) fails e and e.message.contains("already has skills")
    expect lead.send(Server.skills.list()).size == 30
  })
}
