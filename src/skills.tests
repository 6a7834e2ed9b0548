import tasks
import test_tabs { css }
import server/scenarios { anonymous }
import ../share/curriculum { Strand }
import ./helpers { joined, pick, signed_in }
import ./main { play }
import ./samples { lead_with_small_map, small }

with scenarios

test "a lead adds a skill, but not a second with the same name" with test_tabs {
  play(() => {
    tab = signed_in("lead").open_tab("/skills")
    for name in ["Fractions", " fractions"] {
      tab.visit("/skills")
      tab.click("New skill")
      tab.type("Name", name)
      tab.type("Strand", "arithmetic")
      tab.click("Add skill")
    }

    expect tab.is_visible("There's already a skill called “Fractions”.")
    expect tab.texts(css(".box text")) == ["Fractions"]
  })
}

test "Escape closes a skill's dialog, and asks first if something was written" with test_tabs {
  play(() => {
    tab = signed_in("lead").open_tab("/skills")
    tab.click("New skill")
    tab.press("escape")
    expect tab.count(css("dialog")) == 0

    tab.click("New skill")
    tab.type("Name", "Fractions")
    tab.press("escape")
    tab.click("Discard")
    expect tab.count(css("dialog")) == 0
  })
}

// test/full_map.sh fills the map of the built server.
test "the map takes 500 skills and no more, even if one is retired" {
  var db = State {}
  for number in 1..=500 {
    expect add_skill(edit db, Details { name: "Skill {number}", strand: :algebra }) == number
  }

  _ = db.skills.update(1, skill => { skill.is_retired = true })
  expect add_skill(edit db, Details { name: "One more", strand: :algebra }) fails e
    and e.message == "The map is full. It can have up to 500 skills."
  expect db.skills.size() == 500
}

test "a lead links and unlinks a prerequisite, and both skills show it" with test_tabs {
  play(() => {
    tab = lead_with_small_map().open_tab("/skills/{small.limits}")
    pick(tab, "Add a prerequisite", "Unit circle")
    expect tab.texts(css("#builds-on a")) == ["Rational expressions", "Unit circle"]
    tab.click("Unlink Rational expressions")
    expect tab.texts(css("#builds-on a")) == ["Unit circle"]
    tab.click("Unit circle")
    expect tab.texts(css("#needed-for a")) == ["Limits"]
  })
}

test "a circular link is refused, and the lead is shown the circle" with test_tabs {
  play(() => {
    lead = lead_with_small_map()
    tab = lead.open_tab("/skills/{small.fractions}")
    pick(tab, "Add a prerequisite", "Limits")
    expect tab.texts(css(".alert")) == [
      "That would make a circle: Fractions would build on Limits, which builds on Rational expressions, which builds on Fractions.",
    ]
    expect tab.is_visible("Nothing is beneath this skill.")
    expect not tab.screen().contains("may not have been saved")
    expect lead.send(Server.skills.link(small.limits, small.limits)) fails e
      and e.message == "A skill can't build on itself."
    expect lead.send(Server.skills.link(small.limits, 99)) fails e and e.kind is :not_found
  })
}

test "a retired skill isn't offered as a prerequisite, but a link to it is accepted"
    with test_tabs {
  play(() => {
    lead = lead_with_small_map()
    lead.send(Server.skills.set_retired(small.unit_circle, true))
    tab = lead.open_tab("/skills/{small.limits}")
    tab.type("Add a prerequisite", "n")
    expect tab.texts(css("[role=option]")) == ["Fractions", "Factoring", "Exponents", "Chain rule"]

    // A screen that's a moment out of date sends this.
    lead.send(Server.skills.link(small.limits, small.unit_circle))
    expect lead.send(Server.skills.one(small.limits)).builds_on
      == [small.rational, small.unit_circle]
  })
}

test "a retired skill can be given a prerequisite, and a circle through it is still refused" {
  play(() => {
    lead = lead_with_small_map()
    lead.send(Server.skills.set_retired(small.rational, true))
    lead.send(Server.skills.link(small.rational, small.unit_circle))
    expect lead.send(Server.skills.link(small.unit_circle, small.limits)) fails e
      and e.message.starts_with("That would make a circle")
  })
}

test "if two leads each add half of a circle at once, only one half is saved" {
  play(() => {
    simulate(only: [], () => {
      leads = [lead_with_small_map(), joined("ann", :lead)]
      halves = [
        Server.skills.link(small.fractions, small.unit_circle),
        Server.skills.link(small.unit_circle, small.limits),
      ]
      replies = tasks.map_index(2, i => leads[i].post_call(halves[i]))
      expect replies.count(reply => reply.status() == 200) == 1
      expect replies.count(reply => reply.contains("would make a circle")) == 1
    })
  })
}

test "a lead renames a skill, but not over another lead's change" with test_tabs {
  play(() => {
    lead = lead_with_small_map()
    as_it_was = lead.send(Server.skills.one(small.exponents)).details
    tab = lead.open_tab("/skills/{small.exponents}")
    tab.click("Edit")
    tab.type("Name", "Factoring")
    tab.click("Save")
    expect tab.is_visible("There's already a skill called “Factoring”.")
    tab.type("Name", "Powers")
    tab.click("Save")
    expect tab.texts(css("h1")) == ["Powers"] and tab.texts(css("#builds-on a")) == ["Fractions"]

    late = Edit.of(as_it_was, Details { ..as_it_was, name: "Indices" })
    expect lead.send(Server.skills.update(small.exponents, late)) fails e
      and e.code == "changed_elsewhere"
  })
}

test "a tutor is offered no way to change the map, and the server refuses each" with test_tabs {
  play(() => {
    (_, ann) = (lead_with_small_map(), joined("ann"))
    tab = ann.open_tab("/skills/{small.limits}")
    expect tab.texts(css("#builds-on a")) == ["Rational expressions"]
    expect tab.count(css("main button")) == 0 and tab.count(css("main input")) == 0
    expect not ann.open_tab("/skills").is_visible("New skill")

    details = ann.send(Server.skills.one(small.limits)).details
    expect ann.send(Server.skills.add(details)) fails e and e.kind is :forbidden
    expect ann.send(Server.skills.update(small.limits, Edit.of(details, details))) fails e
      and e.kind is :forbidden
    expect ann.send(Server.skills.link(small.limits, small.unit_circle)) fails e
      and e.kind is :forbidden
    expect ann.send(Server.skills.unlink(small.limits, small.rational)) fails e
      and e.kind is :forbidden
    expect ann.send(Server.skills.set_retired(small.limits, true)) fails e and e.kind is :forbidden
    expect anonymous().send(Server.skills.list()) fails e and e.kind is :signed_out
  })
}
