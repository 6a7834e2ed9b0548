// A lead can tell who filed each report, whatever the tutors call themselves.
import calls { Edit }
import test_tabs { BrowserTab, css }
import server/scenarios { TestClient }
import ./main { play }
import ./people { invited }
import ./reports { session_on }
import ./skills { lead_with_map, limits }
import ./state { UserName }
import ./account

with scenarios, test_tabs

// Returns someone who has joined as `user`@example.com and then taken this name, and their id.
fn renamed(user: Str, name: UserName) -> (TestClient, Text) {
  (tutor, id) = invited(user)
  _ = tutor.send(Server.account.rename(Edit.of(tutor.send(Server.account.my_name()), name)))
  (tutor, id)
}

fn tutors_shown(tab: BrowserTab) -> List<Text> { tab.texts(css("tbody td:nth-child(3)")) }

test "a lead tells two tutors with one name apart by their addresses, and a tutor is shown none" {
  play(() => {
    (lead, (t2, t2_id), (t1, _)) = (lead_with_map(), renamed("t2", "Tutor"), renamed("t1", "Tutor"))
    filing = Server.reports.file(session_on(limits))
    ids = [t2.send(filing), t1.send(filing), t2.send(filing), t1.send(filing)]
    if each(false, true) { _ = lead.send(Server.people.set_disabled(t2_id, true)) }

    (tab, one, two) = (lead.open_tab("/reports"), "Tutor t1@example.com", "Tutor t2@example.com")
    expect tutors_shown(tab) == [one, two, one, two]
    tab.visit("/reports?sort=tutor")
    expect tutors_shown(tab) == [one, one, two, two]
    tab.visit("/reports?search=t2@")
    expect tutors_shown(tab) == [two, two]
    for i, id in ids {
      tab.visit("/reports/{id}")
      expect tab.is_visible("Mar 1, 2027, reported by Tutor (t{2 - i % 2}@example.com)")
    }

    own = t1.open_tab("/reports")
    expect own.count(css("tbody a")) == 2
    own.visit("/reports?search=t1@")
    expect own.count(css("tbody a")) == 0
    own.visit("/reports/{ids[1]}")
    expect own.is_visible("Mar 1, 2027, reported by Tutor")
    own.visit("/reports/{ids[0]}")
    expect not own.received_text().contains("@example.com")
  })
}
