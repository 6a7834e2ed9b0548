// What's left to Cy, a lead, once another lead has made her a tutor or disabled her.
import calls { Seen }
import test_tabs { BrowserTab, becomes_true }
import extra/data_table
import server/scenarios { TestClient }
import ./helpers { id_of, joined, report }
import ./main { play }
import ./people
import ./report_list
import ./reports
import ./samples { lead_with_small_map, small }
import ./skills

with scenarios, test_tabs

data Office { lead: TestClient, cy: TestClient, cy_id: Text, report_id: Text }

// Annika files two reports, which suggest a link, and `report_id` is one of them.
fn office_with_cy() -> Office {
  (lead, annika, cy) = (lead_with_small_map(), joined("annika"), joined("cy", :lead))
  ids = report(annika, small.limits, shaky: [small.unit_circle], times: 2)
  Office { lead, cy, cy_id: id_of(lead, "cy"), report_id: ids[1] }
}

fn Office.demote_cy(self) { _ = @lead.send(Server.people.set_role(@cy_id, :tutor)) }

// Tries each screen that shows a lead more than a tutor, and returns a text that only a lead sees.
fn Office.open_leads_screen(self) -> (BrowserTab, Text) {
  (address, secret): (Text, Text) = each(
    ("/people", "annika@example.com"),
    ("/reports", "annika"),
    ("/reports/{@report_id}", "reported by annika"),
    ("/skills", "Links that may be missing"),
  )

  tab = @cy.open_tab(address)
  expect tab.screen().contains(secret)
  (tab, secret)
}

test "a screen that she left open drops what was only for leads" {
  play(() => {
    office = office_with_cy()
    (tab, secret) = office.open_leads_screen()
    if each(false, true) {
      _ = office.lead.send(Server.people.set_disabled(office.cy_id, true))
    } else {
      office.demote_cy()
    }

    expect becomes_true(
      15s,
      () => not tab.screen().contains(secret) and not tab.is_visible("People"),
    )
  })
}

test "a screen that was offline drops it once it's back" {
  play(() => {
    office = office_with_cy()
    (tab, secret) = office.open_leads_screen()
    tab.set_network(:offline)
    office.demote_cy()
    test_tabs.wait(2m)
    tab.set_network(:ok)
    expect becomes_true(1m, () => not tab.screen().contains(secret))
  })
}

test "going back doesn't show her what she saw as a lead" {
  play(() => {
    office = office_with_cy()
    (tab, secret) = office.open_leads_screen()
    tab.click("Gaps")
    office.demote_cy()
    expect becomes_true(15s, () => not tab.is_visible("People"))
    tab.back()
    expect not tab.screen().contains(secret)
  })
}

test "the server refuses what her old screens would send, and her own reports stay hers" {
  play(() => {
    office = office_with_cy()
    cy = office.cy
    own_id = report(cy, small.chain_rule)[0]
    seen = cy.send(Server.reports.one(office.report_id)).report
    office.demote_cy()

    expect cy.send(Server.reports.one(seen.id)) fails e and e.kind is :not_found
    expect cy.send(Server.reports.delete(Seen.of(seen))) fails e and e.kind is :not_found
    expect cy.send(Server.skills.link(small.limits, small.unit_circle)) fails e
      and e.kind is :forbidden
    expect cy.send(Server.people.set_role(office.cy_id, :lead)) fails e and e.kind is :forbidden
    expect cy.send(Server.report_list.page(data_table.Query {})).rows.map(it => it.id) == [own_id]
  })
}
