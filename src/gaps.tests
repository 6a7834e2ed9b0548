import calls { Edit }
import test_tabs { becomes_true, css }
import server/scenarios { anonymous }
import ./helpers { delete_report, id_of, joined, new_skill, pick, report, ribbons, session_on }
import ./main { play }
import ./people
import ./reports
import ./samples { ids_named, lead_with_numbered_map, lead_with_small_map, small, with_reports }
import ./skills

with scenarios, test_tabs

test "the headlines and the ranking count each root once for each session" {
  play(() => {
    tab = with_reports().1.open_tab("/")
    expect tab.texts(css(".stats dd")) == [
      "5",
      "83% of 6 reported",
      "Fractions",
      "Beneath 3 sessions",
      "100%",
      "5 of the sessions with a gap",
    ]
    expect tab.texts(css("tbody a")) == ["Fractions", "Factoring", "Exponents"]
    expect tab.texts(css(".helped")) == ["3", "2", "1"]
    expect tab.attribute(css("tr:nth-child(2) .track > span"), "style") == "width: 66%;"
    expect tab.texts(css(".together")).map(text => Text(text.cut(' ').0)) == ["60%", "100%", "100%"]
    expect tab.texts(css(".beneath")) == ["Limits, Chain rule", "Limits, Chain rule", "Chain rule"]
  })
}

test "the totals can be narrowed to a period and a topic" {
  play(() => {
    tab = with_reports().1.open_tab("/")
    tab.type("Period", "month")
    expect tab.texts(css(".helped")) == ["3", "1", "1"]
      and tab.texts(css(".place")) == ["1", "2", "2"]
    tab.type("Period", "ever")
    expect tab.texts(css("tbody a")) == ["Fractions", "Factoring", "Exponents", "Unit circle"]
    expect tab.is_visible("83%") and tab.is_visible("86% of 7 reported")
    tab.type("Topic", "{small.limits}")
    tab.reload()
    expect tab.texts(css("tbody a")) == ["Fractions", "Factoring", "Unit circle"]
    expect tab.texts(css(".helped")) == ["2", "1", "1"]
    tab.type("Topic", "")
    expect tab.is_visible("86% of 7 reported")
  })
}

test "an open screen follows a change to the map, which traces the old reports again" {
  play(() => {
    (lead, ann) = with_reports()
    tab = ann.open_tab("/")
    lead.send(Server.skills.link(small.factoring, small.exponents))
    expect becomes_true(15s, () => tab.texts(css(".helped")) == ["3", "1", "1"])
    lead.send(Server.skills.unlink(small.exponents, small.fractions))
    expect becomes_true(15s, () => tab.texts(css(".helped")) == ["3", "2", "1"])
    expect tab.texts(css("tbody a")) == ["Fractions", "Exponents", "Factoring"]

    report(ann, small.limits, shaky: [small.exponents])
    expect becomes_true(15s, () => tab.is_visible("Beneath 3 sessions, tied with 1 other"))
  })
}

test "the screen says why it has nothing to draw, and a visitor gets no totals" {
  play(() => {
    ann = joined("ann")
    expect ann.open_tab("/").is_visible("There are no skills yet")
    _ = lead_with_small_map()
    expect ann.open_tab("/").is_visible("No sessions to trace")
    report(ann, small.limits, solid: [small.fractions])
    expect ann.open_tab("/").is_visible("Nothing was shaky in 1 session.")
    expect anonymous().send(Server.gaps.overview(:ever, none)) fails e and e.kind is :signed_out
  })
}

test "the diagram has a ribbon from each topic to each of its roots, as wide as its sessions" {
  play(() => {
    tab = with_reports().1.open_tab("/")
    expect tab.texts(css(".topics a")) == ["Limits", "Chain rule"]
    expect tab.texts(css(".topics small")) == ["3 of 4 had a gap", "2 of 2 had a gap"]
    expect tab.texts(css(".roots a")) == ["Fractions", "Factoring", "Exponents"]
    expect tab.texts(css(".roots small")) == ["3 sessions", "2 sessions", "1 session"]
    expect ribbons(tab) == [
      "Limits → Fractions: 2",
      "Limits → Factoring: 1",
      "Chain rule → Fractions: 1",
      "Chain rule → Factoring: 1",
      "Chain rule → Exponents: 1",
    ]

    // Two sessions are 56 pixels thick. The left column has 14 to spare, which its bars share.
    expect tab.attribute(css(".flows path:first-child"), "d")
      == "M0 7.5 C50 7.5 50 4.0 100 4.0 V60.0 C50 60.0 50 63.5 0 63.5 Z"
    expect tab.attribute(css(".roots li:nth-child(2)"), "style") == "top: 96px; height: 56px;"
  })
}

test "pointing at a bar shows its share of the others, and a topic's link narrows the totals" {
  play(() => {
    tab = with_reports().1.open_tab("/?period=month")
    tab.hover(css(".roots a", text: "Fractions"))
    expect tab.texts(css(".topics a")) == ["Limits", "Chain rule"]
    expect tab.texts(css(".topics small")) == ["2 with this root", "1 with this root"]
    tab.hover(css(".topics a", text: "Limits"))
    expect tab.texts(css(".roots .lit small")) == ["2 on this topic"]

    tab.click(css(".topics a", text: "Limits"))
    expect ribbons(tab) == ["Limits → Fractions: 2"]
  })
}

test "the map draws every link, counts each root, and lights what's beneath a skill" {
  play(() => {
    tab = with_reports().1.open_tab("/skills")
    expect tab.count(css(".box")) == 7 and tab.count(css("svg:has(.box) > path")) == 7
    expect tab.texts(css(".box:has(.count) text"))
      == ["Fractions", "3", "Factoring", "2", "Exponents", "1"]

    tab.hover(css(".box:has([aria-label=Exponents])"))
    expect tab.texts(css(".box.lit > a > text")) == ["Fractions", "Exponents"]
    expect tab.count(css("path.lit")) == 1

    pick(tab, "Find a skill", "Unit circle")
    expect tab.address() == "/skills/{small.unit_circle}"
  })
}

test "retiring skills changes no total, since they keep their links and their reports" {
  play(() => {
    (lead, ann) = with_reports()
    before = ann.send(Server.gaps.overview(:ever, none))
    for id in [small.fractions, small.rational, small.limits] {
      lead.send(Server.skills.set_retired(id, true))
    }

    expect ann.send(Server.gaps.overview(:ever, none)) == before
  })
}

test "the totals follow a correction and a deletion, and keep a disabled tutor's reports" {
  play(() => {
    (lead, ann) = (lead_with_small_map(), joined("ann"))
    (held, corrected) = (
      session_on(small.limits, shaky: [small.fractions]),
      session_on(small.limits, shaky: [small.factoring]),
    )
    ids = List.filled_by(4, _ => ann.send(Server.reports.file(held)))
    _ = ann.send(Server.reports.correct(ids[0], Edit.of(held, corrected)))
    delete_report(ann, ids[1])
    _ = lead.send(Server.people.set_disabled(id_of(lead, "ann"), true))
    expect lead.send(Server.gaps.overview(:month, none)).ranking.map(it => (it.skill, it.sessions))
      == [(small.fractions, 2), (small.factoring, 1)]
  })
}

test "a map with many foundations can be zoomed until it's readable, even on a phone" {
  set_time_limit(2m)
  play(() => {
    lead = lead_with_small_map()
    for number in 1..=60 { new_skill(lead, "Basic {number}", :arithmetic) }

    tab = lead.open_tab("/skills")
    tab.resize(390, 800)
    for _ in 0..3 { tab.click("Zoom in") }
    test_tabs.wait(1s)

    // A box is drawn 140 wide, for text of 13 pixels.
    expect tab.is_disabled("Zoom in")
    expect tab.bounding_box(css("[aria-label=Fractions] > rect")).width >= 140.0
  })
}

test "pointing at the other roots doesn't count a session once for each of them" {
  play(() => {
    lead = lead_with_small_map()
    roots = List.filled_by(12, i => { new_skill(lead, "Root {i}", :algebra) })

    report(lead, small.limits, shaky: roots)
    tab = lead.open_tab("/")
    tab.hover(css(".roots span", text: "2 other roots"))
    expect tab.texts(css(".topics .lit small")) == ["1 of 1 had a gap"]
  })
}

test "whichever bar is pointed at, a figure across from it counts one topic's sessions with one root" {
  set_time_limit(2m)
  play(() => {
    lead = lead_with_numbered_map()
    roots = List.filled_by(13, i => SkillId(14 + i))
    sessions = List.filled_by(20, i => {
      session_on(i % 13 + 1, shaky: roots.filter(root => (root + i) % 5 < 3))
    })

    for held in sessions { _ = lead.send(Server.reports.file(held)) }
    tab = lead.open_tab("/")
    for (near, far, phrase) in [
      ("topics", "roots", "on this topic"), ("roots", "topics", "with this root"),
    ] {
      pointed = ids_named(tab.texts(css(".{near} a")))
      across = ids_named(tab.texts(css(".{far} a")))
      for i in 0..11 {
        tab.hover(css(".{near} li:nth-child({i + 1}) > div"))
        counts = across.filter_map(other => {
          one = try pointed.get(i)  // The shared bar has none.
          (topic, root) = if near == "topics" { (one, other) } else { (other, one) }
          sessions.count(held => held.topic == topic and held.marks.has(root))
        })

        expect tab.texts(css(".{far} small")).filter(text => text.ends_with(phrase))
          == counts.filter(count => count > 0).map(count => "{count} {phrase}")
      }
    }
  })
}
