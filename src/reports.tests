import test_tabs { css }
import server/scenarios { Reply, TestClient, anonymous, kill, start }
import ./helpers { day, delete_report, joined, pick, refusal, report, session_on, sign_in_by_form }
import ./main { play }
import ./samples { lead_with_small_map, small }
import ./skills

with scenarios

const too_old = "That's over a year ago. Is the year right?"

test "a report needs a calculus topic, skills that exist, and a day in the past year" {
  play(() => {
    (_, ann) = (lead_with_small_map(), joined("ann"))
    expect refusal(() => report(ann, small.factoring))
      == "“Factoring” isn't one of the calculus topics now. Choose another."
    expect refusal(() => report(ann, 99)) == "There's no such skill."
    expect refusal(() => report(ann, small.limits, solid: [99])) == "There's no such skill."
    expect refusal(() => report(ann, small.limits, shaky: [small.limits]))
      == "Tick the earlier skills, and not the topic itself."
    expect refusal(() => report(ann, small.limits, on_day: 1))
      == "That day hasn't come yet. Report a session once it's over."
    expect refusal(() => report(ann, small.limits, on_day: -367)) == too_old
    expect refusal(() => report(ann, small.limits, on_day: -366)) is none

    scenarios.wait(1h)  // At 10:00 UTC, it's already tomorrow in Kiribati.
    expect refusal(() => report(ann, small.limits, on_day: 1)) is none
  })
}

// Files a report on Limits with these members, as a client other than the page could.
fn post_report(tutor: TestClient, members: Str) -> Reply {
  tutor.post(
    "/_calls/reports/file",
    "\{\"held\":\{\"topic\":{small.limits},\"day\":\"2027-03-01\",{members}}}",
  )
}

test "a report that's sent with a student's name is refused, and the name isn't kept" {
  play(() => {
    (_, ann, since) = (lead_with_small_map(), joined("ann"), scenarios.checkpoint())
    expect post_report(ann, `"marks":[[1,"shaky"]]`).status() == 200
    for members in [
      `"marks":[],"student":"Zelda"`,
      `"marks":[[1,"Zelda"]]`,
      `"marks":[["Zelda","shaky"]]`,
    ] {
      expect post_report(ann, members).status() == 400
    }

    expect scenarios.stored_rows("reports").size == 1
    expect scenarios.count_writes_containing("Zelda") == 0
    expect since.places_reached("Zelda").is_empty()
  })
}

test "a skill can't be ticked twice, or as both shaky and solid" {
  play(() => {
    (_, ann) = (lead_with_small_map(), joined("ann"))
    for second in ["shaky", "solid"] {
      reply = post_report(ann, "\"marks\":[[1,\"shaky\"],[1,\"{second}\"]]")
      expect reply.status() == 400 and reply.contains("appears twice")
    }
  })
}

test "a retired topic takes no new reports, but an earlier one can be corrected" {
  play(() => {
    (lead, ann, held) = (lead_with_small_map(), joined("ann"), session_on(small.limits))
    id = ann.send(Server.reports.file(held))
    lead.send(Server.skills.set_retired(small.limits, true))
    expect refusal(() => report(ann, small.limits))
      == "“Limits” isn't one of the calculus topics now. Choose another."

    corrected = session_on(small.limits, shaky: [small.fractions])
    expect ann.send(Server.reports.correct(id, Edit.of(held, corrected))) == corrected
  })
}

test "a retired skill may be ticked, and a report that has passed a year old may be corrected" {
  play(() => {
    (lead, ann) = (lead_with_small_map(), joined("ann"))
    lead.send(Server.skills.set_retired(small.fractions, true))
    held = session_on(small.limits, shaky: [small.fractions], on_day: -366)
    id = ann.send(Server.reports.file(held))

    scenarios.wait(24h)
    corrected = session_on(small.limits, solid: [small.fractions], on_day: -367)
    expect refusal(() => ann.send(Server.reports.file(corrected))) == too_old
    expect ann.send(Server.reports.correct(id, Edit.of(held, corrected))) == corrected
  })
}

test "a correction is checked as a new report is" {
  play(() => {
    (_, ann, held) = (lead_with_small_map(), joined("ann"), session_on(small.limits))
    id = ann.send(Server.reports.file(held))
    for wrong in [
      session_on(small.factoring),
      session_on(small.limits, on_day: 5),
      session_on(small.limits, shaky: [small.limits]),
    ] {
      expect ann.send(Server.reports.correct(id, Edit.of(held, wrong))) fails e
        and e.kind is :invalid
    }
  })
}

test "another tutor can't open, correct or delete a report, and a lead can't correct it" {
  play(() => {
    (lead, ann, bo) = (lead_with_small_map(), joined("ann"), joined("bo"))
    id = report(ann, small.limits, shaky: [small.fractions])[0]
    seen = lead.send(Server.reports.one(id)).report
    correcting = Server.reports.correct(id, Edit.of(seen.session, session_on(small.chain_rule)))

    expect bo.send(Server.reports.one(id)) fails e and e.kind is :not_found
    expect bo.send(correcting) fails e and e.kind is :not_found
    expect bo.send(Server.reports.delete(Seen.of(seen))) fails e and e.kind is :not_found
    expect lead.send(correcting) fails e
      and e.message == "Only the tutor who filed a report can change it."
    expect anonymous().send(Server.reports.file(seen.session)) fails e and e.kind is :signed_out
  })
}

test "a lead can't delete a report that has been corrected since they saw it" {
  play(() => {
    (lead, ann, held) = (lead_with_small_map(), joined("ann"), session_on(small.limits))
    id = ann.send(Server.reports.file(held))
    seen = lead.send(Server.reports.one(id)).report
    _ = ann.send(Server.reports.correct(id, Edit.of(held, session_on(small.chain_rule))))
    expect lead.send(Server.reports.delete(Seen.of(seen))) fails e and e.code == "changed_elsewhere"

    delete_report(lead, id)
    expect ann.send(Server.reports.one(id)) fails e and e.kind is :not_found
  })
}

test "a report is filed once, even if it's sent again after the server is killed" {
  play(() => {
    (_, ann) = (lead_with_small_map(), joined("ann"))
    held = session_on(small.limits, shaky: [small.factoring], solid: [small.fractions])
    same_call = ann.with_header("idempotency-key", "k1")
    id = same_call.send(Server.reports.file(held))
    kill()
    start([])
    expect same_call.send(Server.reports.file(held)) == id
    expect ann.send(Server.reports.one(id)).report.session == held
  })
}

// ## Through the page

test "the form lists what's beneath the topic, and shows the roots as they're ticked"
    with test_tabs {
  play(() => {
    lead = lead_with_small_map()
    tab = joined("ann").open_tab("/report")
    expect tab.texts(css(".topics label")) == ["Limits", "Chain rule"]
    tab.click("Limits")
    expect tab.texts(css(".skill-name")) == ["Rational expressions", "Factoring", "Fractions"]

    tab.click("Rational expressions was shaky")
    tab.click("Factoring was solid")
    expect tab.texts(css(".trace strong")) == ["Rational expressions"]
    tab.click("Fractions was shaky")
    expect tab.texts(css(".trace strong")) == ["Fractions"]
    expect tab.texts(css(".trace small")) == ["Limits → Rational expressions → Fractions"]
    tab.click("Fractions was shaky")
    pick(tab, "Add another shaky skill", "Unit circle")
    expect tab.texts(css(".trace strong")) == ["Rational expressions", "Unit circle"]

    lead.send(Server.skills.set_retired(small.fractions, true))
    expect test_tabs.becomes_true(15s, () => not tab.is_visible("Fractions"))
    expect tab.attribute("Factoring was solid", "aria-pressed") == "true"
  })
}

test "a day in the future is explained, and the ticks stay" with test_tabs {
  play(() => {
    _ = lead_with_small_map()
    tab = joined("ann").open_tab("/report")
    expect tab.value("Day of the session") == "2027-03-01"
    tab.click("Chain rule")
    tab.click("Limits was shaky")
    tab.click("Factoring was shaky")
    tab.click("Limits")  // This takes the tick off Limits, since it's now the topic.
    tab.type("Day of the session", "2027-03-09")
    tab.click("File report")
    expect tab.is_visible("That day hasn't come yet. Report a session once it's over.")
    expect tab.texts(css(".trace strong")) == ["Factoring"]

    tab.type("Day of the session", "2027-02-27")
    tab.click("File report")
    expect tab.is_visible("Your report is filed. Thank you.")
  })
}

test "Enter on a topic, or in the search for another skill, doesn't file the report"
    with test_tabs {
  play(() => {
    _ = lead_with_small_map()
    tab = joined("ann").open_tab("/report")
    tab.click("Limits")
    tab.press("enter")
    tab.type("Add another shaky skill", "no such skill")
    tab.press("enter")
    expect tab.address() == "/report"
  })
}

test "if the topic is retired while the form is open, the tutor chooses another and keeps their ticks"
    with test_tabs {
  play(() => {
    lead = lead_with_small_map()
    tab = joined("ann").open_tab("/report")
    tab.click("Limits")
    tab.click("Factoring was shaky")
    lead.send(Server.skills.set_retired(small.limits, true))
    tab.click("File report")
    expect tab.is_visible("“Limits” isn't one of the calculus topics now. Choose another.")

    tab.click("Chain rule")
    tab.click("File report")
    expect tab.texts(css("tbody td")) == ["Chain rule", "Factoring", "Mar 1, 2027"]
  })
}

test "a tutor is asked before a link takes them from a half-filled report" with test_tabs {
  play(() => {
    _ = lead_with_small_map()
    tab = joined("ann").open_tab("/report")
    tab.click("History")  // A form that they haven't begun lets them go.
    tab.click("Report")
    tab.click("Limits")
    tab.click("Factoring was shaky")
    tab.click("Skills")  // A test's tab answers no.
    expect tab.address() == "/report" and tab.texts(css(".trace strong")) == ["Factoring"]

    tab.set_allowed(:dialogs, true)
    tab.click("Skills")
    expect tab.address() == "/skills"
  })
}

test "a form that was left open overnight files the new day's date" with test_tabs {
  play(() => {
    _ = lead_with_small_map()
    tab = joined("ann").open_tab("/report")
    tab.hide()
    test_tabs.wait(24h)
    tab.show()
    tab.click("Limits")
    tab.click("File report")
    expect tab.texts(css("tbody td")) == ["Limits", "No gap", "Mar 2, 2027"]
  })
}

// Scenes start at 09:00 UTC, so midnight comes in 15 hours there, 2 in Auckland and 1 in Honolulu.
test "the day is the tutor's own when they begin a report, and then stays as it is" with test_tabs {
  set_time_limit(3m)
  (zone, offset): (Text, Duration) =
    each(("UTC", 0h), ("Pacific/Auckland", 13h), ("Pacific/Honolulu", -10h))
  idle = each(0h, 90m, 16h)
  play(() => {
    _ = lead_with_small_map()
    _ = joined("ann")
    tab = test_tabs.open_blank_tab()
    tab.set_time_zone(zone)
    tab.visit("/report")
    sign_in_by_form(tab, "ann", "a-password")
    tab.hide()
    test_tabs.wait(idle)
    tab.show()
    tab.click("Limits")
    begun_on = time.date(Clock.now() + offset)
    expect tab.value("Day of the session") == "{begun_on}"

    test_tabs.wait(3h)
    expect tab.value("Day of the session") == "{begun_on}"
  })
}
