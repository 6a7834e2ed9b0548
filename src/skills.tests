import test_tabs { css }
import server/scenarios { anonymous }
import ./account { joined, signed_in }
import ./main { play }

with scenarios

test "a lead adds a skill, but not a second with the same name" with test_tabs {
  play(() => {
    tab = signed_in("lead").open_tab("/")
    for name in ["Fractions", " fractions"] {
      tab.click("New skill")
      tab.type("Name", name)
      tab.type("Strand", "arithmetic")
      tab.click("Add skill")
    }

    expect tab.is_visible("There's already a skill called “Fractions”.")
    expect tab.texts(css("main li")) == ["Fractions"]
  })
}

test "a tutor can't add a skill, and a visitor can't see any" with test_tabs {
  play(() => {
    ann = joined("ann")
    expect not ann.open_tab("/").is_visible("New skill")
    expect ann.send(Server.skills.add(Details { name: "Limits", strand: :calculus })) fails e
      and e.kind is :forbidden
    expect anonymous().send(Server.skills.list()) fails e and e.kind is :signed_out
  })
}
