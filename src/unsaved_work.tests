// Nothing that a person has entered goes without their saying so. Add each new form to `Form`.
import test_tabs { BrowserTab }
import server/scenarios
import ./helpers { add_refreshers, new_skill, pick, report }
import ./main { play }
import ./samples { lead_with_small_map, small }

with scenarios, test_tabs

type Form =
  | new_report
  | correction
  | new_skill
  | skill
  | refresher_day
  | start
  | new_refresher
  | moved_refresher
  | invitation
  | own_name

fn Form.is_in_dialog(self) -> Bool {
  self is :new_skill | :skill | :start | :new_refresher | :moved_refresher
}

// Returns a tab in which the form has been begun, and a text that shows only while that work does.
fn Form.begin(self) -> (BrowserTab, Text) {
  lead = lead_with_small_map()
  report_id = report(lead, small.limits)[0]
  tab = lead.open_tab("/reports")
  match self {
    :new_report => {
      tab.click("Report")
      tab.click("Limits")
    }
    :correction => tab.visit("/reports/{report_id}/correct")
    :new_skill => {
      tab.click("Skills")
      tab.click("New skill")
    }
    :skill => {
      tab.visit("/skills/{small.fractions}")
      tab.click("Edit")
    }
    :refresher_day => tab.visit("/skills/{small.fractions}")
    :start => {
      tab.click("Plan")
      pick(tab, "Set a topic's start", "Limits")
    }
    :new_refresher => {
      tab.click("Plan")
      pick(tab, "Add a refresher", "Fractions")
    }
    :moved_refresher => {
      add_refreshers(lead, small.fractions, [1])
      tab.click("Plan")
      tab.click("Move the refresher of Fractions on Mar 2, 2027")
    }
    :invitation => tab.click("People")
    :own_name => tab.click("Your account")
  }

  (field, text): (Text, Text) = match self {
    :new_report | :correction => {
      tab.click("Factoring was shaky")
      return (tab, "Limits → Rational expressions → Factoring")
    }
    :new_skill | :skill => ("Refresher lesson", "Begin with a pizza.")
    :refresher_day => ("Day of the refresher", "2027-03-09")
    :start | :new_refresher | :moved_refresher => ("Day", "2027-03-09")
    :invitation => ("Their name", "Zora")
    :own_name => ("Your name", "Zora")
  }

  tab.type(field, text)
  (tab, text)
}

type Slip = reload | back | link | escape

// If the page asks first, a test's tab answers no. If it lets them go, they come back.
fn Slip.make(self, tab: BrowserTab, form: Form) {
  address = tab.address()
  match self {
    :reload => tab.reload()
    :back => {
      // Chromium's tab only reports a question at Back if the page then returns from its cache, and
      // a page that was typed in during the last half second doesn't.
      test_tabs.wait(1s)
      tab.back()
      if tab.address() != address { tab.forward() }
    }
    :link => {
      if form.is_in_dialog() { return }  // No link can be reached.
      tab.click("History")
      if tab.address() != address { tab.back() }
    }
    :escape => {
      tab.press("escape")
      if tab.is_visible("Keep editing") { tab.click("Keep editing") }
    }
  }
}

fn expect_work_survives(form: Form) {
  slip = each(Slip.reload, Slip.back, Slip.link, Slip.escape)
  play(() => {
    (tab, work) = form.begin()
    expect tab.screen().contains(work)
    slip.make(tab, form)

    // The browser itself asks before a page is unloaded, and to that a test's tab always says yes.
    expect tab.screen().contains(work) or tab.browser_messages().has("Leave site?")
  })
}

test "after a slip, what was ticked in a report is still there, unless they agreed" {
  set_time_limit(2m)
  expect_work_survives(each(:new_report, :correction))
}

test "after a slip, what was written about a skill is still there, or is quoted" {
  set_time_limit(2m)
  expect_work_survives(each(:new_skill, :skill))
}

test "after a slip, a day that was typed in the plan is still there, unless they agreed" {
  set_time_limit(3m)
  expect_work_survives(each(:start, :new_refresher, :moved_refresher))
}

test "after a slip, what was typed in any other form is still there, or is quoted" {
  set_time_limit(2m)
  expect_work_survives(each(:refresher_day, :invitation, :own_name))
}
