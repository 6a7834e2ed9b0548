// Whatever the app accepts has to fit a phone.
import calls { Edit }
import test_tabs { BrowserTab, css }
import server/scenarios
import ../share/curriculum { Lesson, QuickCheck, SkillName }
import ./helpers {
  add_refreshers, edit_skill, expect_fit, id_of, joined, new_skill, pick, report, sign_in_by_form,
  start_on,
}
import ./main { play }
import ./samples { fractions, lead_with_starter_map, limits }
import ./skills
import ./state { UserName }

with scenarios, test_tabs

const worksheet =
  "Worksheet: https://docs.example.com/document/d/1BxiMVs0XRA5nFMdKvBdBZjgmUUqptlbs74OgvE2upms/edit"

test "a link in a lesson and a quick check wraps, and all of it can be read" {
  set_time_limit(2m)
  play(() => {
    lead = lead_with_starter_map()
    edit_skill(lead, fractions, quick_check: worksheet, lesson: worksheet)
    tab = lead.open_tab("/skills/{fractions}")
    for width in [390, 1280] {
      expect_fit(tab, width, parts: ["main p"])
      expect tab.count(css("main p", text: worksheet)) == 2
    }
  })
}

// A browser draws any number of Korean initials as one syllable, which it never breaks.
table Filler     | piece: Str   | can_wrap: Bool {
  letters        | "W"          | true
  words          | "WWWWWWWWW " | true
  no_break_space | "W\u{a0}"    | true
  right_to_left  | "ש"          | true
  wide_sign      | "‱"          | true
  one_syllable   | "\u{1100}"   | false
}

fn Filler.text(self, length: Int) -> Text { @piece.repeat(length / @piece.char_count()) }

// A touch screen has larger text.
fn leads_phone() -> BrowserTab {
  tab = test_tabs.open_blank_tab()
  tab.add_touch_screen()
  tab.visit("/")
  sign_in_by_form(tab, "lead", "a-password")
  tab
}

fn expect_fit_at_each_width(tab: BrowserTab, filler: Filler) {
  for width in [1280, 768, 320, 390] { expect_fit(tab, width, can_wrap: filler.can_wrap) }
}

test "whatever the longest lesson and quick check are made of, each screen that has them fits" {
  set_time_limit(3m)
  filler = each(Filler.all)
  play(() => {
    lead = lead_with_starter_map()
    (quick_check, lesson) = (QuickCheck(filler.text(200)), Lesson(filler.text(1_000)))
    edit_skill(lead, fractions, quick_check: quick_check, lesson: lesson)
    id = report(lead, limits, shaky: [fractions])[0]
    tab = leads_phone()
    for address in ["/reports/{id}/correct", "/skills/{fractions}"] {
      tab.visit(address)
      expect_fit_at_each_width(tab, filler)
    }

    tab.click("Edit")
    expect_fit_at_each_width(tab, filler)
  })
}

test "the three choices fit a phone, whether or not a topic with a long name is chosen" {
  set_time_limit(2m)
  play(() => {
    lead = lead_with_starter_map()
    id = new_skill(lead, "FUNDAMENTAL THEOREM OF CALCULUS PART TWO", :calculus)
    tab = lead.open_tab("/")
    for topic in ["", "{id}"] {
      tab.type("Topic", topic)
      expect_fit(tab, 390, parts: [".filters select"])
      expect tab.bounding_boxes(css(".filters select")).size == 3
    }
  })
}

test "an ordinary name isn't broken in the headline on a phone" {
  set_time_limit(2m)
  play(() => {
    lead = lead_with_starter_map()
    edit_skill(lead, fractions, name: "Pythagorean")
    report(lead, limits, shaky: [fractions])
    tab = leads_phone()
    for width in [320, 390] {
      tab.resize(width, 800)
      [count, name] = tab.bounding_boxes(css(".stats dt + dd")) else panic("there are two")
      expect name.height <= count.height
    }
  })
}

test "whatever the longest names are made of, each screen fits, with its dialogs and messages" {
  set_time_limit(5m)
  filler = each(Filler.all)
  play(() => {
    lead = lead_with_starter_map()
    (root, topic) = (SkillName(filler.text(40)), SkillName("M" + filler.text(39)))
    edit_skill(lead, fractions, name: root)
    edit_skill(lead, limits, name: topic)

    // This gets a suggested link and a suggested refresher.
    other = SkillName("Q" + filler.text(39))
    unlinked = new_skill(lead, other, :algebra)
    tutor = joined("w".repeat(64), name: UserName(filler.text(100)))
    id = report(tutor, limits, shaky: [fractions, unlinked], times: 3)[0]
    start_on(lead, limits, 10)
    add_refreshers(lead, fractions, [3])

    tab = leads_phone()
    for address in [
      "/",
      "/?filed_by={id_of(lead, tutor.name)}&topic={limits}",
      "/reports",
      "/reports/{id}",
      "/people",
      "/skills",
      "/skills/{limits}",
      "/skills/{fractions}",
    ] {
      tab.visit(address)
      expect_fit_at_each_width(tab, filler)
    }

    // A list of matches, and the refusal of a circle.
    tab.type("Add a prerequisite", topic)
    expect_fit(tab, 390, can_wrap: filler.can_wrap)
    tab.press("enter")
    expect tab.count(css(".alert.danger")) == 1
    expect_fit_at_each_width(tab, filler)

    tab.visit("/plan")
    expect_fit_at_each_width(tab, filler)
    for (button, way_out) in [("Move the start", "Close"), ("Cancel the refresher", "Keep it")] {
      tab.click(css("[aria-label^='{button}']"))
      expect_fit_at_each_width(tab, filler)
      tab.click(way_out)
    }

    tab.click(css("[aria-label^=Book]"))
    expect_fit_at_each_width(tab, filler)

    // Retiring a skill puts a badge after its name.
    lead.send(Server.skills.set_retired(fractions, true))
    for address in ["/", "/plan", "/skills"] {
      tab.visit(address)
      expect_fit_at_each_width(tab, filler)
    }

    tab.visit("/report")
    tab.click(css("[name=topic][value='{limits}']"))
    pick(tab, "Add another shaky skill", other)
    expect_fit_at_each_width(tab, filler)
  })
}
