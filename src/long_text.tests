// Whatever the app accepts has to fit a phone.
import calls { Edit }
import test_tabs { BrowserTab, css }
import server/scenarios { TestClient }
import ../share/curriculum { Details, Lesson, QuickCheck }
import ./main { play }
import ./starter_skills { fractions, lead_with_starter_map }
import ./skills

with scenarios, test_tabs

// The screen doesn't scroll sideways, and on a phone the navigation bar is along its bottom.
fn expect_fit(tab: BrowserTab, width: Int) {
  tab.resize(width, 800)
  expect (tab.address(), width, tab.overflows_horizontally(css("html, main")))
    == (tab.address(), width, false)

  if width <= 390 {
    bar = tab.bounding_box(css("header nav"))
    expect (bar.x, bar.width, bar.y + bar.height) == (0.0, F64(width), 800.0)
  }
}

fn write_about_fractions(lead: TestClient, lesson: Lesson, quick_check: QuickCheck) {
  saved = lead.send(Server.skills.one(fractions)).details
  written = Details { ..saved, lesson, quick_check }
  _ = lead.send(Server.skills.update(fractions, Edit.of(saved, written)))
}

const worksheet =
  "Worksheet: https://docs.example.com/document/d/1BxiMVs0XRA5nFMdKvBdBZjgmUUqptlbs74OgvE2upms/edit"

test "a link in a lesson and a quick check wraps, and all of it can be read" {
  set_time_limit(2m)
  play(() => {
    lead = lead_with_starter_map()
    write_about_fractions(lead, worksheet, worksheet)
    tab = lead.open_tab("/skills/{fractions}")
    for width in [390, 1280] {
      expect_fit(tab, width)
      shown = css("p", text: worksheet)
      expect tab.count(shown) == 2 and not tab.overflows_horizontally(shown)
    }
  })
}
