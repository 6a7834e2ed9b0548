import test_tabs { becomes_true, css }
import server/scenarios { TestClient, anonymous }
import ./account { joined }
import ./main { play }
import ./reports { session_on }
import ./skills {
  chain_rule, exponents, factoring, fractions, lead_with_map, limits, rational, unit_circle,
}

with scenarios, test_tabs

// Returns the lead and Ann, once Ann and Bo have reported these sessions.
pub fn with_reports() -> (TestClient, TestClient) {
  (lead, ann, bo) = (lead_with_map(), joined("ann"), joined("bo"))
  sessions = [
    // Three paths lead to Fractions, which is this session's only root.
    session_on(chain_rule, shaky: [limits, rational, factoring, exponents, fractions]),
    // The solid skill doesn't hide Fractions.
    session_on(limits, shaky: [rational, fractions], solid: [factoring], days_ago: 6),
    session_on(limits, shaky: [fractions], days_ago: 7),
    // The roots are Factoring and Exponents.
    session_on(
      chain_rule,
      shaky: [rational, factoring, exponents],
      solid: [fractions],
      days_ago: 27,
    ),
    session_on(limits, shaky: [factoring], days_ago: 28),
    session_on(limits, solid: [fractions], days_ago: 83),
    // This one is a day too old for the last 12 weeks.
    session_on(limits, shaky: [unit_circle], days_ago: 84),
  ]

  for i, held in sessions {
    _ = (if i % 2 == 0 { ann } else { bo }).send(Server.reports.file(held))
  }

  (lead, ann)
}

test "the headlines and the ranking count each root once for each session" {
  play(() => {
    tab = with_reports().1.open_tab("/")
    expect tab.texts(css(".stats dd")) == [
      "5",
      "83% of 6 reported",
      "Fractions",
      "Beneath 3 sessions",
      "100%",
      "5 of the sessions with a gap",
    ]
    expect tab.texts(css("tbody a")) == ["Fractions", "Factoring", "Exponents"]
    expect tab.texts(css(".helped")) == ["3", "2", "1"]
    expect tab.texts(css(".together")).map(text => Text(text.cut(' ').0)) == ["60%", "100%", "100%"]
    expect tab.texts(css(".beneath")) == ["Limits, Chain rule", "Limits, Chain rule", "Chain rule"]
  })
}

test "the totals can be narrowed to a period and a topic" {
  play(() => {
    tab = with_reports().1.open_tab("/")
    tab.type("Period", "month")
    expect tab.texts(css(".helped")) == ["3", "1", "1"]
      and tab.texts(css(".place")) == ["1", "2", "2"]
    tab.type("Period", "ever")
    expect tab.texts(css("tbody a")) == ["Fractions", "Factoring", "Exponents", "Unit circle"]
    expect tab.is_visible("83%") and tab.is_visible("86% of 7 reported")
    tab.type("Topic", "{limits}")
    tab.reload()
    expect tab.texts(css("tbody a")) == ["Fractions", "Factoring", "Unit circle"]
    expect tab.texts(css(".helped")) == ["2", "1", "1"]
    tab.type("Topic", "")
    expect tab.is_visible("86% of 7 reported")
  })
}

test "an open screen follows a change to the map, which traces the old reports again" {
  play(() => {
    (lead, ann) = with_reports()
    tab = ann.open_tab("/")
    lead.send(Server.skills.link(factoring, exponents))
    expect becomes_true(15s, () => tab.texts(css(".helped")) == ["3", "1", "1"])
    lead.send(Server.skills.unlink(exponents, fractions))
    expect becomes_true(15s, () => tab.texts(css(".helped")) == ["3", "2", "1"])
    expect tab.texts(css("tbody a")) == ["Fractions", "Exponents", "Factoring"]
  })
}

test "the screen says why it has nothing to draw, and a visitor gets no totals" {
  play(() => {
    ann = joined("ann")
    expect ann.open_tab("/").is_visible("There are no skills yet")
    _ = lead_with_map()
    expect ann.open_tab("/").is_visible("No sessions to trace")
    _ = ann.send(Server.reports.file(session_on(limits, solid: [fractions])))
    expect ann.open_tab("/").is_visible("Nothing was shaky in 1 session.")
    expect anonymous().send(Server.gaps.overview(:ever, none)) fails e and e.kind is :signed_out
  })
}
