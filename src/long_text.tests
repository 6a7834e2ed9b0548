// Whatever the app accepts has to fit a phone.
import calls { Edit }
import test_tabs { BrowserTab, css }
import server/scenarios { TestClient }
import ../share/curriculum { Details, Lesson, QuickCheck }
import ./account { sign_in_by_form }
import ./main { play }
import ./starter_skills { fractions, lead_with_starter_map, limits }
import ./refreshers { report }
import ./skills

with scenarios, test_tabs

// The screen doesn't scroll sideways, and on a phone the navigation bar is along its bottom.
// Nothing is cut off either, if it can wrap.
fn expect_fit(tab: BrowserTab, width: Int, can_wrap: Bool = true) {
  tab.resize(width, 800)
  frames: List<Text> = if can_wrap { ["html", "main", "main p", "dialog"] } else { ["html"] }
  too_wide = frames.filter(it => tab.count(css(it)) > 0 and tab.overflows_horizontally(css(it)))
  expect too_wide.map(it => "{it} of {tab.address()} at {width}").is_empty()

  if width <= 390 {
    bar = tab.bounding_box(css("header nav"))
    expect (bar.x, bar.width, bar.y + bar.height) == (0.0, F64(width), 800.0)
  }
}

fn write_about_fractions(lead: TestClient, lesson: Lesson, quick_check: QuickCheck) {
  saved = lead.send(Server.skills.one(fractions)).details
  written = Details { ..saved, lesson, quick_check }
  _ = lead.send(Server.skills.update(fractions, Edit.of(saved, written)))
}

const worksheet =
  "Worksheet: https://docs.example.com/document/d/1BxiMVs0XRA5nFMdKvBdBZjgmUUqptlbs74OgvE2upms/edit"

test "a link in a lesson and a quick check wraps, and all of it can be read" {
  set_time_limit(2m)
  play(() => {
    lead = lead_with_starter_map()
    write_about_fractions(lead, worksheet, worksheet)
    tab = lead.open_tab("/skills/{fractions}")
    for width in [390, 1280] {
      expect_fit(tab, width)
      shown = css("p", text: worksheet)
      expect tab.count(shown) == 2 and not tab.overflows_horizontally(shown)
    }
  })
}

// A browser draws any number of Korean initials as one syllable, which it never breaks.
table Filler     | piece: Str   | can_wrap: Bool {
  letters        | "W"          | true
  words          | "WWWWWWWWW " | true
  no_break_space | "W\u{a0}"    | true
  right_to_left  | "ש"          | true
  wide_sign      | "‱"          | true
  one_syllable   | "\u{1100}"   | false
}

fn Filler.text(self, length: Int) -> Text { @piece.repeat(length / @piece.char_count()) }

// A touch screen has larger text.
fn leads_phone() -> BrowserTab {
  tab = test_tabs.open_blank_tab()
  tab.add_touch_screen()
  tab.visit("/")
  sign_in_by_form(tab, "lead", "a-password")
  tab
}

fn expect_fits(tab: BrowserTab, filler: Filler) {
  for width in [1280, 768, 320, 390] { expect_fit(tab, width, filler.can_wrap) }
}

test "whatever the longest lesson and quick check are made of, each screen that has them fits" {
  set_time_limit(3m)
  filler = each(Filler.all)
  play(() => {
    lead = lead_with_starter_map()
    write_about_fractions(lead, Lesson(filler.text(1_000)), QuickCheck(filler.text(200)))
    id = report(lead, 1, limits, 0, shaky: [fractions])[0]
    tab = leads_phone()
    for address in ["/reports/{id}/correct", "/skills/{fractions}"] {
      tab.visit(address)
      expect_fits(tab, filler)
    }

    tab.click("Edit")
    expect_fits(tab, filler)
  })
}

test "the three choices fit a phone, whether or not a topic with a long name is chosen" {
  set_time_limit(2m)
  play(() => {
    lead = lead_with_starter_map()
    details = Details { name: "FUNDAMENTAL THEOREM OF CALCULUS PART TWO", strand: :calculus }
    id = lead.send(Server.skills.add(details))
    tab = lead.open_tab("/")
    for topic in ["", "{id}"] {
      tab.type("Topic", topic)
      expect_fit(tab, 390)
      boxes = tab.bounding_boxes(css(".filters select"))
      expect boxes.size == 3 and boxes.all(box => box.x >= 0.0 and box.x + box.width <= 390.0)
    }
  })
}
