import test_tabs { css }
import server/scenarios
import ./main { play }
import ./samples { small, with_reports }

with scenarios, test_tabs

test "a skill's screen counts its ticks, its weeks and the topics that it undermines" {
  play(() => {
    tab = with_reports().1.open_tab("/skills/{small.fractions}")
    expect tab.texts(css(".stats dd")) == [
      "3 sessions",
      "50% of all that were reported",
      "3",
      "0 with something shaky beneath it",
      "2",
    ]
    expect tab.texts(css("#undermined a")) == ["Limits", "Chain rule"]
    expect tab.texts(css("#undermined .number")) == ["2", "1"]
    expect tab.texts(css(".share")).join(" ") == "0% – – – – – – 0% 0% – 100% 100%"
    expect tab.attribute(css(".weeks li:last-child"), "data-tip")
      == "2 of 2 sessions in the week from Feb 23"

    // These weeks have one session and two, but the same share, so their bars are as tall.
    expect tab.attribute(css(".weeks li:nth-child({each(11, 12)}) .bar"), "style") == "height: 85%;"

    tab.visit("/skills/{small.factoring}")
    expect tab.texts(css(".stats dd")) == [
      "2 sessions",
      "33% of all that were reported",
      "3",
      "1 with something shaky beneath it",
      "1",
    ]

    tab.visit("/skills/{small.unit_circle}")
    expect tab.is_visible("0 sessions") and not tab.is_visible("Week by week")
  })
}

test "the keyboard can reach a week, to see how many sessions its share is of" {
  play(() => {
    tab = with_reports().1.open_tab("/skills/{small.fractions}")
    tab.focus(css("#undermined a", text: "Limits"))
    tab.press("shift+tab")
    test_tabs.wait(1s)
    expect tab.is_visible("2 of 2 sessions in the week from Feb 23")
  })
}
