// A lead can tell who filed each report, whatever the tutors call themselves.
import test_tabs { BrowserTab, css }
import extra/data_table { Query }
import server/scenarios { TestClient }
import ./helpers { expect_fit, id_of, joined, report, take_name }
import ./main { play }
import ./people
import ./report_list
import ./reports
import ./samples { lead_with_small_map, small }
import ./state { UserName }

with scenarios, test_tabs

fn tutors_shown(tab: BrowserTab) -> List<Text> { tab.texts(css("tbody td:nth-child(3)")) }

test "a lead tells two tutors with one name apart by their addresses, and a tutor is shown none" {
  play(() => {
    (lead, t2, t1) =
      (lead_with_small_map(), joined("t2", name: "Tutor"), joined("t1", name: "Tutor"))
    ids = [t2, t1, t2, t1].flat_map(tutor => report(tutor, small.limits))
    if each(false, true) {
      _ = lead.send(Server.people.set_disabled(id_of(lead, "t2"), true))
    }

    (tab, one, two) = (lead.open_tab("/reports"), "Tutor t1@example.com", "Tutor t2@example.com")
    expect tutors_shown(tab) == [one, two, one, two]
    tab.visit("/reports?sort=tutor")
    expect tutors_shown(tab) == [one, one, two, two]
    tab.visit("/reports?search=t2@")
    expect tutors_shown(tab) == [two, two]
    for i, id in ids {
      tab.visit("/reports/{id}")
      expect tab.is_visible("Mar 1, 2027, reported by Tutor (t{2 - i % 2}@example.com)")
    }

    own = t1.open_tab("/reports")
    expect own.count(css("tbody a")) == 2
    own.visit("/reports?search=t1@")
    expect own.count(css("tbody a")) == 0
    own.visit("/reports/{ids[1]}")
    expect own.is_visible("Mar 1, 2027, reported by Tutor")
    own.visit("/reports/{ids[0]}")
    expect not own.received_text().contains("@example.com")
  })
}

// The first two addresses sort alike, and so do the last two names. Each is listed in its order.
type Who = t01 | t1 | t2 | t10

table Name | text: Str {
  ann      | "Ann"
  forged   | "Ann t1@"
  upper    | "Tutor"
  lower    | "tutor"
}

data Staffing { names: [Name; 4], disabled: Who?, filers: List<Who> } where 4 <= filers.size <= 12

test "whatever their names, each report shows a lead its own tutor, who can be sorted and found" (
  drawn: Staffing,
) {
  set_time_limit(3m)
  play(() => {
    lead = lead_with_small_map()
    tutors = Who.all.map(who => joined(who.name, name: UserName(drawn.names[Int(who)].text)))
    filed = drawn.filers.map(who => { (who, report(tutors[Int(who)], small.limits)[0]) })

    if drawn.disabled is some(who) {
      _ = lead.send(Server.people.set_disabled(id_of(lead, who.name), true))
    }

    newest_first = drawn.filers.reversed()
    expect tutors_sent(lead, Query {}) == drawn.labels(newest_first)

    in_order = drawn.filers.sorted_by(who => (drawn.names[Int(who)].text.lower_ascii(), Int(who)))
    expect tutors_sent(lead, Query { sort: "tutor" }) == drawn.labels(in_order)
    expect tutors_sent(lead, Query { sort: "-tutor" }) == drawn.labels(in_order.reversed())

    for sought in Who.all {
      expect tutors_sent(lead, Query { search: "{sought.name}@example" })
        == drawn.labels(newest_first.filter(who => who == sought))
    }

    for (who, id) in filed {
      expect lead.send(Server.reports.tutor_email(id)) == "{who.name}@example.com"
    }
  })
}

fn tutors_sent(lead: TestClient, query: Query) -> List<Text> {
  lead.send(Server.report_list.page(query)).rows.map(row => "{row.tutor} {row.tutor_email}")
}

fn Staffing.labels(self, filers: [Who]) -> List<Text> {
  filers.map(who => "{@names[Int(who)].text} {who.name}@example.com")
}

test "a tutor who asks for a report's address gets none, whoever filed it and if nobody did" {
  play(() => {
    (_, ann, bo) = (lead_with_small_map(), joined("ann"), joined("bo"))
    id = report(ann, small.limits)[0]
    for asked in [id, "no-such-report"] {
      expect ann.send(Server.reports.tutor_email(asked)) is none
      expect bo.send(Server.reports.tutor_email(asked)) is none
    }
  })
}

test "a lead's open history follows a new report and a change of name" {
  play(() => {
    tab = lead_with_small_map().open_tab("/reports")
    ann = joined("ann")
    report(ann, small.limits)
    expect test_tabs.becomes_true(15s, () => tutors_shown(tab) == ["ann ann@example.com"])
    take_name(ann, "Bo")
    expect test_tabs.becomes_true(15s, () => tutors_shown(tab) == ["Bo ann@example.com"])
  })
}

test "the history and a report fit the screen, with the longest name and a long address" {
  set_time_limit(2m)
  play(() => {
    (lead, tutor) = (lead_with_small_map(), joined("w".repeat(64), name: UserName("W".repeat(100))))
    id = report(tutor, small.limits)[0]
    tab = lead.open_tab("/reports")
    for (address, shown) in [("/reports", "tbody small"), ("/reports/{id}", "hgroup p")] {
      tab.visit(Text(address))
      for width in [320, 390, 768, 1024] {
        expect_fit(tab, width, parts: [shown])
        expect tab.bounding_boxes(css(shown)).size == 1
      }
    }
  })
}
