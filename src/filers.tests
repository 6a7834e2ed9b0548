// The "Filed by" choice on the first screen.
import calls { Edit, Seen }
import test_tabs { BrowserTab, becomes_true, css }
import server/scenarios { TestClient, anonymous }
import ../share/curriculum { SkillId }
import ../share/period { Period }
import ../share/totals { Overview }
import ./account
import ./busy_term
import ./gaps
import ./helpers {
  delete_report, expect_fit, id_of, joined, ranking_rows, report, ribbons, session_on, start_on,
  take_name,
}
import ./main { play }
import ./people
import ./reports
import ./samples {
  chain_rule, composition, factoring, fractions, lead_with_starter_map, limits, power_rule,
  rational,
}
import ./state { UserName }

with scenarios, test_tabs

data Team {
  lead: TestClient,
  a: TestClient,
  b: TestClient,
  c: TestClient,
  a_id: Text,
  b_id: Text,
  c_id: Text,
}

// A and B have six reports each, and C has none. B joins and files first, but is listed second.
fn team() -> Team {
  lead = lead_with_starter_map()
  (b, a, c) = (joined("b", name: "B"), joined("a", name: "A"), joined("c", name: "C"))
  report(b, limits, shaky: [fractions, rational], on_day: -3, times: 4)
  report(a, limits, shaky: [factoring], on_day: -3, times: 3)
  report(a, chain_rule, shaky: [fractions, power_rule], on_day: -3)
  report(a, chain_rule, shaky: [composition], on_day: -40, times: 2)
  report(b, limits, shaky: [fractions, factoring], on_day: -3)
  report(b, chain_rule, on_day: -3)
  Team { lead, a, b, c, a_id: id_of(lead, "a"), b_id: id_of(lead, "b"), c_id: id_of(lead, "c") }
}

// The sessions with a gap, all the sessions, and each refresher's.
type Summary = (Int, Int, List<(SkillId, Int)>)

fn summary_of(user: TestClient, period: Period, topic: SkillId?, id: Text) -> Summary {
  sent = user.send(Server.gaps.of_person(period, topic, id)) else panic("someone is chosen")
  summary(sent.overview)
}

fn summary(sent: Overview) -> Summary {
  (sent.with_gap, sent.sessions, sent.ranking.map(it => (it.skill, it.sessions)))
}

test "the server counts just one person's reports, within the topic and the period" {
  play(() => {
    Team { lead, a, a_id, b_id, c_id, .. } = team()
    expect summary(lead.send(Server.gaps.overview(:term, none)))
      == (11, 12, [(fractions, 6), (factoring, 4), (composition, 2)])
    expect summary_of(lead, :term, none, b_id) == (5, 6, [(fractions, 5), (factoring, 1)])
    expect summary_of(lead, :ever, none, c_id) == (0, 0, [])
    for user in [lead, a] {
      expect summary_of(user, :term, none, a_id)
        == (6, 6, [(factoring, 3), (composition, 2), (fractions, 1)])
      expect summary_of(user, :month, chain_rule, a_id) == (1, 1, [(fractions, 1)])
    }
  })
}

const only_for_leads = "Only a lead can see the gaps in someone else's sessions."

test "a tutor can't choose anyone else, and the refusal doesn't say who has reports" {
  play(() => {
    Team { lead, a, a_id, b_id, c_id, .. } = team()
    for id in [b_id, c_id, id_of(lead, "lead"), "nobody"] {
      expect a.send(Server.gaps.of_person(:ever, none, id)) fails e
        and e.kind is :forbidden
        and e.message == only_for_leads
      expect a.send(Server.filers.list(id)) fails e
        and e.kind is :forbidden
        and e.message == only_for_leads
    }

    expect anonymous().send(Server.gaps.of_person(:ever, none, a_id)) fails e
      and e.kind is :signed_out
  })
}

fn offered(user: TestClient, chosen: Text? = none) -> List<Text> {
  user.send(Server.filers.list(chosen)).map(filer => "{filer.name} {filer.email}")
}

test "a lead is offered each person who has a report, and a tutor only themselves" {
  play(() => {
    Team { lead, b, c, a_id, c_id, .. } = team()
    expect offered(lead) == ["A a@example.com", "B b@example.com"]
    expect offered(lead, a_id) == offered(lead)
    expect offered(lead, c_id) == ["A a@example.com", "B b@example.com", "C c@example.com"]
    expect lead.send(Server.filers.list("nobody")) fails e and e.kind is :not_found

    expect offered(b) == ["B b@example.com"]
    expect offered(c).is_empty() and offered(c, c_id) == ["C c@example.com"]
    expect anonymous().send(Server.filers.list(none)) fails e and e.kind is :signed_out

    report(c, limits, on_day: -366)
    expect offered(lead) == ["A a@example.com", "B b@example.com", "C c@example.com"]
  })
}

test "the people go by name, whatever its case, and then by address" {
  play(() => {
    lead = lead_with_starter_map()
    people: List<(Text, UserName)> = [
      ("t10", "Sam"), ("a", "Zoe"), ("t2", "sam"), ("t1", "Sam"), ("t01", "Sam"), ("z", "ann"),
    ]
    for (address, name) in people { report(joined(address, name: name), limits) }
    expect lead.send(Server.filers.list(none)).map(filer => Text(filer.email.cut('@').0))
      == ["z", "t01", "t1", "t2", "t10", "a"]
  })
}

fn choices(tab: BrowserTab) -> List<Text> { tab.texts(css("[aria-label='Filed by'] option")) }

fn subtitle(tab: BrowserTab) -> Text { tab.texts(css("h1 + p")).join("") }

fn subtitle_for(person: Str) -> Text {
  "Every report filed by {person}, traced down to its deepest shaky skills."
}

// The sessions with a gap, of how many, and then the ranking.
fn figures_on(tab: BrowserTab) -> Text {
  [with_gap, share, ..] = tab.texts(css(".stats dd")) else return "none"
  "{with_gap} of {share.words().list()[2]}: {ranking_rows(tab).join(", ")}"
}

const everyones = "11 of 12: Fractions 6, Factoring 4, Composition 2"
const of_a = "6 of 6: Factoring 3, Composition 2, Fractions 1"
const of_b = "5 of 6: Fractions 5, Factoring 1"

test "choosing a person changes the headlines, the flows, the ranking and the subtitle" {
  play(() => {
    Team { lead, a_id, b_id, .. } = team()
    tab = lead.open_tab("/")
    expect choices(tab) == ["Everyone", "A (a@example.com)", "B (b@example.com)"]
    expect tab.value("Filed by") == "" and figures_on(tab) == everyones

    tab.type("Filed by", a_id)
    expect figures_on(tab) == of_a and subtitle(tab) == subtitle_for("A (a@example.com)")
    expect tab.texts(css(".together")).map(text => Text(text.cut(' ').0)) == ["50%", "83%", "100%"]

    tab.type("Filed by", b_id)
    expect figures_on(tab) == of_b and subtitle(tab) == subtitle_for("B (b@example.com)")
    expect ribbons(tab) == ["Limits → Fractions: 5", "Limits → Factoring: 1"]

    tab.type("Filed by", "")
    expect figures_on(tab) == everyones and tab.address() == "/"
    expect subtitle(tab) == "Every report, traced down to its deepest shaky skills."
  })
}

test "the person stays chosen through a topic's link, a reload, Back and an empty screen" {
  play(() => {
    Team { lead, a_id, b_id, .. } = team()
    tab = lead.open_tab("/")
    tab.type("Filed by", a_id)
    tab.type("Period", "month")
    expect figures_on(tab) == "4 of 4: Factoring 3, Fractions 1"
    tab.click(css(".topics a", text: "Chain rule"))
    expect figures_on(tab) == "1 of 1: Fractions 1"

    tab.reload()
    bookmarked = lead.open_tab(tab.address())
    for shown in [tab, bookmarked] {
      expect ["Topic", "Period", "Filed by"].map(label => shown.value(label))
        == ["{chain_rule}", "month", a_id]
      expect figures_on(shown) == "1 of 1: Fractions 1"
    }

    tab.back()
    expect figures_on(tab) == "4 of 4: Factoring 3, Fractions 1" and tab.value("Filed by") == a_id

    tab.type("Filed by", b_id)
    tab.type("Topic", "{chain_rule}")
    expect tab.is_visible("Nothing was shaky in 1 session.")
    tab.type("Topic", "{power_rule}")
    expect tab.is_visible("No sessions to trace") and tab.value("Filed by") == b_id
    expect tab.is_visible("None has been reported by this person for these topics and dates.")
  })
}

test "a tutor chooses themselves on a phone, and each open screen follows their reports" {
  set_time_limit(2m)
  play(() => {
    Team { lead, a, a_id, .. } = team()
    (phone, desk) = (a.open_tab("/"), lead.open_tab("/?filed_by={a_id}"))
    phone.resize(390, 800)
    expect choices(phone) == ["Everyone", "A (a@example.com)"] and figures_on(phone) == everyones
    phone.type("Filed by", a_id)
    expect figures_on(phone) == of_a

    held = session_on(limits, shaky: [factoring])
    id = a.send(Server.reports.file(held))
    expect_figures([phone, desk], "7 of 7: Factoring 4, Composition 2, Fractions 1")
    corrected = session_on(limits)
    _ = a.send(Server.reports.correct(id, Edit.of(held, corrected)))
    expect_figures([phone, desk], "6 of 7: Factoring 3, Composition 2, Fractions 1")
    a.send(Server.reports.delete(Seen.of(reports.Report { id, session: corrected })))
    expect_figures([phone, desk], of_a)
  })
}

fn expect_figures(tabs: [BrowserTab], expected: Str) {
  for tab in tabs { expect becomes_true(15s, () => figures_on(tab) == expected) }
}

test "two people with one name are both offered, even if one is disabled" {
  play(() => {
    Team { lead, b, a_id, b_id, .. } = team()
    tab = lead.open_tab("/")
    take_name(b, "A")
    _ = lead.send(Server.people.set_disabled(b_id, true))
    expect becomes_true(15s, () => {
      choices(tab) == ["Everyone", "A (a@example.com)", "A (b@example.com)"]
    })

    tab.type("Filed by", a_id)
    expect figures_on(tab) == of_a and subtitle(tab) == subtitle_for("A (a@example.com)")
    tab.type("Filed by", b_id)
    expect figures_on(tab) == of_b and subtitle(tab) == subtitle_for("A (b@example.com)")
  })
}

// test/reading_order.py checks the order in which this is drawn.
test "a person who takes another's name and address is shown with their own, and their own figures" {
  name = UserName("A (a@example.com)" + each("\u{202e}", "\u{2069}\u{202e}", "\u{2067}"))
  play(() => {
    (lead, a, b) = (lead_with_starter_map(), joined("a", name: "A"), joined("b", name: name))
    report(a, limits, shaky: [factoring], times: 3)
    report(b, limits, shaky: [fractions], times: 4)
    tab = lead.open_tab("/")
    tab.type("Filed by", id_of(lead, "b"))
    expect figures_on(tab) == "4 of 4: Fractions 4"
    expect subtitle(tab).ends_with(" (b@example.com), traced down to its deepest shaky skills.")
    expect b.send(Server.account.my_name()) == name
  })
}

test "a person whose last report is deleted stays chosen, until another choice is made" {
  play(() => {
    (lead, label) = (team().lead, "Curriculum lead (lead@example.com)")
    (tab, lead_id) = (lead.open_tab("/"), id_of(lead, "lead"))
    id = report(lead, limits, shaky: [fractions])[0]
    expect becomes_true(15s, () => choices(tab).last() == label)
    tab.type("Filed by", lead_id)
    expect figures_on(tab) == "1 of 1: Fractions 1"

    delete_report(lead, id)
    expect becomes_true(15s, () => tab.is_visible("No sessions to trace"))
    if each(false, true) { tab.reload() }
    expect tab.value("Filed by") == lead_id and subtitle(tab) == subtitle_for(label)

    tab.type("Filed by", "")
    expect figures_on(tab) == everyones and not choices(tab).has(label)
  })
}

test "a tutor who opens a lead's bookmark is refused, and is sent nothing about that person" {
  play(() => {
    Team { a, b_id, .. } = team()
    tab = a.open_tab("/?filed_by={b_id}")
    expect tab.is_visible(only_for_leads) and figures_on(tab) == "none"
    tab.click("Go to the first screen")
    expect figures_on(tab) == everyones and not tab.received_text().contains("b@example.com")
  })
}

test "a lead who is made a tutor loses the other people, and a chosen one's figures" {
  play(() => {
    Team { lead, c, b_id, c_id, .. } = team()
    _ = lead.send(Server.people.set_role(c_id, :lead))
    (whole, chosen) = (c.open_tab("/"), c.open_tab("/?filed_by={b_id}"))
    expect choices(whole).size == 3 and figures_on(chosen) == of_b

    _ = lead.send(Server.people.set_role(c_id, :tutor))
    expect becomes_true(
      15s,
      () => choices(whole) == ["Everyone"] and chosen.is_visible(only_for_leads),
    )
    expect figures_on(whole) == everyones and figures_on(chosen) == "none"
    expect not chosen.screen().contains("b@example.com")
  })
}

test "while a choice can't reach the server, the subtitle still says whose figures are showing" {
  play(() => {
    Team { lead, a_id, b_id, .. } = team()
    tab = lead.open_tab("/?filed_by={a_id}")
    tab.set_network(:offline)
    tab.type("Filed by", b_id)
    expect figures_on(tab) == of_a and subtitle(tab) == subtitle_for("A (a@example.com)")
    tab.set_network(:ok)
    expect_figures([tab], of_b)
    expect subtitle(tab) == subtitle_for("B (b@example.com)")
  })
}

test "the three choices fit a phone, with the longest name and a long address" {
  set_time_limit(2m)
  play(() => {
    (lead, tutor) = (team().lead, joined("w".repeat(64), name: UserName("W".repeat(100))))
    report(tutor, limits, shaky: [fractions])
    tab = lead.open_tab("/?filed_by={id_of(lead, tutor.name)}")
    parts: Text = ".filters select, h1 + p"
    for width in [320, 390, 768, 1024] {
      expect_fit(tab, width, parts: [parts])
      boxes = tab.bounding_boxes(css(parts))
      expect boxes.size == 4 and boxes.all(box => box.width >= 100.0)
    }
  })
}

test "a person's short ranking shows, even if a later page of everyone's was open" {
  set_time_limit(2m)
  play(() => {
    lead = busy_term.busy_term()
    report(lead, limits, shaky: [fractions])
    tab = lead.open_tab("/")
    tab.click("Next page")
    tab.type("Filed by", id_of(lead, "lead"))
    expect figures_on(tab) == "1 of 1: Fractions 1"
  })
}

test "on a wide screen, choosing a person doesn't move the choices to another row" {
  set_time_limit(2m)
  play(() => {
    Team { lead, a_id, .. } = team()
    tab = lead.open_tab("/")
    tab.resize(1100, 800)
    before = tab.bounding_box("Filed by").x
    tab.type("Filed by", a_id)
    expect tab.bounding_box("Filed by").x == before
  })
}

test "the plan, the map and a skill's screen use everyone's reports, whoever was chosen" {
  set_time_limit(2m)
  play(() => {
    Team { lead, a_id, .. } = team()
    start_on(lead, limits, 10)
    start_on(lead, chain_rule, 38)
    tab = lead.open_tab("/")
    tab.type("Filed by", a_id)
    tab.click("Plan")
    expect tab.texts(css("#total .count")) == ["11", "0", "0"]

    // Six sessions lack Fractions, but day 9 is too early for the one on Chain rule.
    expect tab.texts(css("#suggestions th"))[..3] == ["Refresher", "Day", "Sessions it would reach"]
    expect tab.texts(css("#suggestions tbody tr:first-child :is(a, time, .count)"))
      == ["Fractions", "Mar 10, 2027", "5"]

    tab.back()
    expect figures_on(tab) == of_a
    tab.click(css(".roots a", text: "Fractions"))
    expect tab.screen() == lead.open_tab("/skills/{fractions}").screen()
    tab.click("Skills")
    expect tab.texts(css(".box:has(.count) text"))
      == ["Fractions", "6", "Factoring", "4", "Composition", "2"]
  })
}
