import calls { Edit }
import test_tabs { css }
import server/scenarios { TestClient }
import ./earlier_data { play_on_earlier_refreshers }
import ./helpers { add_refreshers, day, joined, report, session_on, signed_in }
import ./main { play }
import ./reports
import ./samples {
  chain_rule, expanding_brackets, factoring, lead_with_starter_map, limits, power_rule,
}
import ./refreshers

with scenarios, test_tabs

// Before, After and the sentence beneath them, for each of Factoring's refreshers.
fn verdicts(user: TestClient) -> List<Text> {
  user.open_tab("/skills/{factoring}").texts(css("#effects :is(.figure, .basis)"))
}

fn basis(compared: Int, left_out: Int) -> Text {
  "{compared} later sessions compared, and {left_out} left out"
    + if left_out == 0 { "." } else { " on topics with fewer than 5 before or after." }
}

const cannot_tell = "Can't tell yet. No topic has 5 sessions on each side of it"

test "a refresher that the earlier program saved is judged by like with like" {
  play_on_earlier_refreshers(() => {
    lead = signed_in("lead")
    expect lead.open_tab("/skills/{factoring}").is_visible("Set for Jan 21, 2027")
    report(lead, limits, shaky: [factoring], on_day: -300, times: 4)
    report(lead, limits, on_day: -300, times: 6)
    report(lead, limits, shaky: [factoring], on_day: -12)
    ids = report(lead, limits, on_day: -12, times: 4)
    report(lead, power_rule, on_day: -50, times: 10)
    report(lead, power_rule, on_day: -39, times: 15)
    report(lead, chain_rule, shaky: [factoring], on_day: -30, times: 4)
    expect verdicts(lead) == ["10%", "5%", basis(20, 4)]

    for number in [-40, -11] {
      report(lead, limits, shaky: [factoring], on_day: number, times: 5)
    }

    expect verdicts(lead) == ["10%", "5%", basis(20, 4)]

    change =
      Edit.of(session_on(limits, on_day: -12), session_on(limits, shaky: [factoring], on_day: -12))
    _ = lead.send(Server.reports.correct(ids[0], change))
    expect verdicts(lead) == ["10%", "10%", basis(20, 4)]
  })
}

test "it can't tell until a topic has five sessions on each side, and each day has its own answer" {
  play(() => {
    (lead, ann) = (lead_with_starter_map(), joined("ann"))
    add_refreshers(lead, factoring, [-40])
    report(ann, limits, shaky: [factoring], on_day: -50, times: 5)
    report(ann, limits, on_day: -30, times: 4)
    report(ann, power_rule, on_day: -30, times: 10)
    expect verdicts(ann) == ["{cannot_tell}, which leaves out 14 later sessions."]

    report(ann, limits, on_day: -30)
    expect verdicts(ann) == ["100%", "0%", basis(5, 10)]

    add_refreshers(lead, factoring, [5])
    expect verdicts(ann) == [
      "100%",
      "0%",
      basis(5, 10),
      "{cannot_tell}, since none has been reported for the four weeks after.",
    ]
  })
}

test "a session is compared if it's 366 days before the refresher, but not 367" {
  play(() => {
    lead = lead_with_starter_map()
    report(lead, limits, on_day: -366, times: 5)
    add_refreshers(lead, factoring, [0, 1])
    scenarios.wait(48h)
    report(lead, limits, times: 5)
    expect lead.send(Server.refreshers.effects(factoring)).map(it => (it.compared, it.left_out))
      == [(5, 0), (0, 5)]
  })
}

test "a shaky skill that has another beneath it isn't a root on either side" {
  play(() => {
    lead = lead_with_starter_map()
    add_refreshers(lead, factoring, [-7])
    for number in [-8, -6] {
      report(lead, limits, shaky: [factoring], on_day: number)
      report(lead, limits, shaky: [factoring, expanding_brackets], on_day: number, times: 4)
    }

    expect verdicts(lead) == ["20%", "20%", basis(5, 0)]
  })
}

fn sides_of(earlier: (Int, Int), later: (Int, Int)) -> Sides {
  Sides {
    earlier: Share { rooted: earlier.0, sessions: earlier.1 },
    later: Share { rooted: later.0, sessions: later.1 },
  }
}

// The topics would have 5/3, 5/3, 5/3 and 0 sessions with the root, which is 12.5% of 40.
test "thirds that add up to half a percent don't fall short of it" {
  third = sides_of((2, 6), (0, 5))
  before = compare(day(0), [third, third, third, sides_of((0, 5), (0, 25))]).before
  expect before.rooted * 1000 / before.sessions == 125
}
