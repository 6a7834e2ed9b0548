import tasks
import test_tabs { BrowserTab, css }
import server/scenarios { TestClient, anonymous }
import ../share/curriculum { Strand }
import ./helpers { joined, new_skill, signed_in }
import ./main { play }

with scenarios

// The ids that `lead_with_map` gives its skills.
pub const fractions: SkillId = 1
pub const factoring: SkillId = 2
pub const exponents: SkillId = 3
pub const rational: SkillId = 4
pub const unit_circle: SkillId = 5
pub const limits: SkillId = 6
pub const chain_rule: SkillId = 7

// Signs the lead in, and has them make this map, in which two paths lead from Limits to Fractions.
//
//     Chain rule → Limits → Rational expressions → Factoring → Fractions
//                ↘ Exponents → Fractions         ↘ Fractions
//
// Nothing builds on Unit circle.
pub fn lead_with_map() -> TestClient {
  lead = signed_in("lead")
  new_skill(lead, "Fractions", :arithmetic)
  new_skill(lead, "Factoring", :algebra, builds_on: [fractions])
  new_skill(lead, "Exponents", :algebra, builds_on: [fractions])
  new_skill(lead, "Rational expressions", :algebra, builds_on: [factoring, fractions])
  new_skill(lead, "Unit circle", :trigonometry)
  new_skill(lead, "Limits", :calculus, builds_on: [rational])
  new_skill(lead, "Chain rule", :calculus, builds_on: [limits, exponents])
  lead
}

pub fn pick(tab: BrowserTab, field: Str, name: Str) {
  tab.type(field, name)
  tab.click(css("[role=option]", text: name))
}

test "a lead adds a skill, but not a second with the same name" with test_tabs {
  play(() => {
    tab = signed_in("lead").open_tab("/skills")
    for name in ["Fractions", " fractions"] {
      tab.visit("/skills")
      tab.click("New skill")
      tab.type("Name", name)
      tab.type("Strand", "arithmetic")
      tab.click("Add skill")
    }

    expect tab.is_visible("There's already a skill called “Fractions”.")
    expect tab.texts(css(".box text")) == ["Fractions"]
  })
}

test "Escape closes a skill's dialog, and asks first if something was written" with test_tabs {
  play(() => {
    tab = signed_in("lead").open_tab("/skills")
    tab.click("New skill")
    tab.press("escape")
    expect tab.count(css("dialog")) == 0

    tab.click("New skill")
    tab.type("Name", "Fractions")
    tab.press("escape")
    tab.click("Discard")
    expect tab.count(css("dialog")) == 0
  })
}

// test/full_map.sh fills the map of the built server.
test "the map takes 500 skills and no more, even if one is retired" {
  var db = State {}
  for number in 1..=500 {
    expect add_skill(edit db, Details { name: "Skill {number}", strand: :algebra }) == number
  }

  _ = db.skills.update(1, skill => { skill.is_retired = true })
  expect add_skill(edit db, Details { name: "One more", strand: :algebra }) fails e
    and e.message == "The map is full. It can have up to 500 skills."
  expect db.skills.size() == 500
}

test "a lead links and unlinks a prerequisite, and both skills show it" with test_tabs {
  play(() => {
    tab = lead_with_map().open_tab("/skills/{limits}")
    pick(tab, "Add a prerequisite", "Unit circle")
    expect tab.texts(css("#builds-on a")) == ["Rational expressions", "Unit circle"]
    tab.click("Unlink Rational expressions")
    expect tab.texts(css("#builds-on a")) == ["Unit circle"]
    tab.click("Unit circle")
    expect tab.texts(css("#needed-for a")) == ["Limits"]
  })
}

test "a circular link is refused, and the lead is shown the circle" with test_tabs {
  play(() => {
    lead = lead_with_map()
    tab = lead.open_tab("/skills/{fractions}")
    pick(tab, "Add a prerequisite", "Limits")
    expect tab.texts(css(".alert")) == [
      "That would make a circle: Fractions would build on Limits, which builds on Rational expressions, which builds on Fractions.",
    ]
    expect tab.is_visible("Nothing is beneath this skill.")
    expect not tab.screen().contains("may not have been saved")
    expect lead.send(Server.skills.link(limits, limits)) fails e
      and e.message == "A skill can't build on itself."
    expect lead.send(Server.skills.link(limits, 99)) fails e and e.kind is :not_found
  })
}

test "a retired skill isn't offered as a prerequisite, but a link to it is accepted"
    with test_tabs {
  play(() => {
    lead = lead_with_map()
    lead.send(Server.skills.set_retired(unit_circle, true))
    tab = lead.open_tab("/skills/{limits}")
    tab.type("Add a prerequisite", "n")
    expect tab.texts(css("[role=option]")) == ["Fractions", "Factoring", "Exponents", "Chain rule"]

    // A screen that's a moment out of date sends this.
    lead.send(Server.skills.link(limits, unit_circle))
    expect lead.send(Server.skills.one(limits)).builds_on == [rational, unit_circle]
  })
}

test "a retired skill can be given a prerequisite, and a circle through it is still refused" {
  play(() => {
    lead = lead_with_map()
    lead.send(Server.skills.set_retired(rational, true))
    lead.send(Server.skills.link(rational, unit_circle))
    expect lead.send(Server.skills.link(unit_circle, limits)) fails e
      and e.message.starts_with("That would make a circle")
  })
}

test "if two leads each add half of a circle at once, only one half is saved" {
  play(() => {
    simulate(only: [], () => {
      leads = [lead_with_map(), joined("ann", :lead)]
      halves = [Server.skills.link(fractions, unit_circle), Server.skills.link(unit_circle, limits)]
      replies = tasks.map_index(2, i => leads[i].post_call(halves[i]))
      expect replies.count(reply => reply.status() == 200) == 1
      expect replies.count(reply => reply.contains("would make a circle")) == 1
    })
  })
}

test "a lead renames a skill, but not over another lead's change" with test_tabs {
  play(() => {
    lead = lead_with_map()
    as_it_was = lead.send(Server.skills.one(exponents)).details
    tab = lead.open_tab("/skills/{exponents}")
    tab.click("Edit")
    tab.type("Name", "Factoring")
    tab.click("Save")
    expect tab.is_visible("There's already a skill called “Factoring”.")
    tab.type("Name", "Powers")
    tab.click("Save")
    expect tab.texts(css("h1")) == ["Powers"] and tab.texts(css("#builds-on a")) == ["Fractions"]

    late = Edit.of(as_it_was, Details { ..as_it_was, name: "Indices" })
    expect lead.send(Server.skills.update(exponents, late)) fails e
      and e.code == "changed_elsewhere"
  })
}

test "a tutor is offered no way to change the map, and the server refuses each" with test_tabs {
  play(() => {
    (_, ann) = (lead_with_map(), joined("ann"))
    tab = ann.open_tab("/skills/{limits}")
    expect tab.texts(css("#builds-on a")) == ["Rational expressions"]
    expect tab.count(css("main button")) == 0 and tab.count(css("main input")) == 0
    expect not ann.open_tab("/skills").is_visible("New skill")

    details = ann.send(Server.skills.one(limits)).details
    expect ann.send(Server.skills.add(details)) fails e and e.kind is :forbidden
    expect ann.send(Server.skills.update(limits, Edit.of(details, details))) fails e
      and e.kind is :forbidden
    expect ann.send(Server.skills.link(limits, unit_circle)) fails e and e.kind is :forbidden
    expect ann.send(Server.skills.unlink(limits, rational)) fails e and e.kind is :forbidden
    expect ann.send(Server.skills.set_retired(limits, true)) fails e and e.kind is :forbidden
    expect anonymous().send(Server.skills.list()) fails e and e.kind is :signed_out
  })
}
