import test_tabs { css }
import server/scenarios { TestClient }
import ./helpers { joined, report }
import ./main { play }
import ./samples { lead_with_small_map, small }

with scenarios, test_tabs

// Returns the lead, and Ann, who has filed two of the three reports.
fn with_three_reports() -> (TestClient, TestClient) {
  (lead, ann, bo) = (lead_with_small_map(), joined("ann"), joined("bo"))
  report(ann, small.limits, solid: [small.fractions], on_day: -1)
  report(bo, small.limits, shaky: [small.factoring, small.fractions])
  report(
    ann,
    small.chain_rule,
    shaky: [small.limits, small.factoring, small.exponents],
    solid: [small.fractions],
    on_day: -3,
  )
  (lead, ann)
}

test "a tutor's list has only their own reports, with the latest day first" {
  play(() => {
    tab = with_three_reports().1.open_tab("/reports")
    expect tab.texts(css("tbody td"))
      == ["Limits", "No gap", "Feb 28, 2027", "Chain rule", "Exponents, Factoring", "Feb 26, 2027"]
    expect joined("cy").open_tab("/reports").is_visible("No sessions have been reported yet.")
  })
}

test "a lead sorts and searches everyone's reports, and can delete one but not correct it" {
  play(() => {
    tab = with_three_reports().0.open_tab("/reports")
    (ann_shown, bo_shown) = ("ann ann@example.com", "bo bo@example.com")
    expect tab.texts(css("tbody td:nth-child(3)")) == [bo_shown, ann_shown, ann_shown]
    tab.visit("/reports?sort=topic")
    expect tab.texts(css("tbody a")) == ["Chain rule", "Limits", "Limits"]
    tab.visit("/reports?search=fractions")
    expect tab.texts(css("tbody td")) == ["Limits", "Fractions", bo_shown, "Mar 1, 2027"]

    tab.click("Limits")
    expect tab.is_visible("Mar 1, 2027, reported by bo (bo@example.com)")
      and not tab.is_visible("Correct")
    tab.click("Delete")
    tab.click("Delete it")
    expect tab.address() == "/reports"
      and tab.texts(css("tbody td:nth-child(3)")) == [ann_shown, ann_shown]
  })
}

test "a tutor opens a report and corrects it" {
  play(() => {
    tab = with_three_reports().1.open_tab("/reports")
    tab.click("Chain rule")
    expect tab.texts(css(".trace strong")) == ["Factoring", "Exponents"]
    expect tab.texts(css(".marked-shaky a")) == ["Factoring", "Exponents", "Limits"]
    expect tab.texts(css(".marked-solid a")) == ["Fractions"]

    tab.click("Correct")
    tab.click("Fractions was shaky")
    tab.click("Save")
    expect tab.texts(css(".trace strong")) == ["Fractions"]
    expect tab.is_visible("Nothing was ticked as solid.")
  })
}

test "a report is filed once, whatever the network does, and the form is then empty" {
  play(() => {
    _ = lead_with_small_map()
    tab = joined("ann").open_tab("/report")
    tab.click("Limits")
    tab.click("Factoring was shaky")
    tab.set_network(each(:lost_request(1), :lost_reply(1), :repeat(5s)))
    tab.click("File report")
    test_tabs.wait(45s)
    expect tab.texts(css("tbody td")) == ["Limits", "Factoring", "Mar 1, 2027"]

    tab.click("Report a session")
    tab.click("Limits")
    expect tab.count(css(".marks [aria-pressed=true]")) == 0
  })
}

test "a tick survives the arrow keys passing over that skill among the topics" {
  play(() => {
    tab = with_three_reports().1.open_tab("/reports")
    tab.click("Chain rule")
    tab.click("Correct")
    tab.press_in("Chain rule", "up")  // This is Limits, which the report has as shaky.
    tab.press("down")
    tab.click("Save")
    expect tab.texts(css(".marked-shaky a")) == ["Factoring", "Exponents", "Limits"]
  })
}

test "a tutor's search doesn't match their own name, which their list doesn't show" {
  play(() => {
    (_, salim) = (lead_with_small_map(), joined("salim"))
    for topic in [small.limits, small.chain_rule] { report(salim, topic) }
    expect salim.open_tab("/reports?search=lim").texts(css("tbody a")) == ["Limits"]
  })
}

test "a search finds just the rows that show its word as a topic, a root or a tutor" {
  set_time_limit(2m)
  is_lead = each(false, true)
  play(() => {
    (lead, ann) = with_three_reports()
    tab = (if is_lead { lead } else { ann }).open_tab("/reports")
    named = css("tbody td:not(:last-child)")  // The last column is the day.
    rows = tab.texts(named).chunks(if is_lead { 3 } else { 2 }).map(row => row.join(" "))

    // These are in topics, in roots, in ticks that aren't roots, in names and in addresses.
    for word in [
      "limits", "rule", "expo", "fractions", "factoring", "ann", "bo", "an", "i", "n@", ".com",
    ] {
      tab.visit("/reports?search={word}")
      expect tab.texts(named).join(" ")
        == rows.filter(row => row.lower_ascii().contains(word)).join(" ")
    }
  })
}
