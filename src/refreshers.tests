import calls { Edit }
import test_tabs { css }
import server/scenarios { TestClient }
import ../share/session { Session }
import ./calendar { add, day }
import ./earlier_data { play_on_earlier_refreshers }
import ./helpers { joined, signed_in }
import ./main { play }
import ./reports { session_on }
import ./starter_skills { chain_rule, factoring, lead_with_starter_map, limits, power_rule }

with scenarios, test_tabs

fn session_of_day(number: Int, topic: SkillId, shaky: [SkillId]) -> Session {
  Session { ..session_on(topic, shaky: shaky), day: day(number) }
}

// Files `count` such reports, and returns their ids.
pub fn report(
  tutor: TestClient,
  count: Int,
  topic: SkillId,
  on_day: Int,
  shaky: [SkillId] = [],
) -> ignorable List<Text> {
  List.filled_by(count, _ => tutor.send(Server.reports.file(session_of_day(on_day, topic, shaky))))
}

// Before, After and the sentence beneath them, for each of Factoring's refreshers.
fn verdicts(user: TestClient) -> List<Text> {
  user.open_tab("/skills/{factoring}").texts(css("#effects :is(.figure, .basis)"))
}

fn basis(compared: Int, left_out: Int) -> Text {
  "{compared} later sessions compared, and {left_out} left out"
    + if left_out == 0 { "." } else { " on topics with fewer than 5 before or after." }
}

const cannot_tell = "Can't tell yet. No topic has 5 sessions on each side of it"

test "a refresher that the earlier program saved is judged by like with like" {
  play_on_earlier_refreshers(() => {
    lead = signed_in("lead")
    expect lead.open_tab("/skills/{factoring}").is_visible("Set for Jan 21, 2027")
    report(lead, 4, limits, -300, shaky: [factoring])
    report(lead, 6, limits, -300)
    report(lead, 1, limits, -12, shaky: [factoring])
    ids = report(lead, 4, limits, -12)
    report(lead, 10, power_rule, -50)
    report(lead, 15, power_rule, -39)
    report(lead, 4, chain_rule, -30, shaky: [factoring])
    expect verdicts(lead) == ["10%", "5%", basis(20, 4)]

    for number in [-40, -11] { report(lead, 5, limits, number, shaky: [factoring]) }
    expect verdicts(lead) == ["10%", "5%", basis(20, 4)]

    change = Edit.of(session_of_day(-12, limits, []), session_of_day(-12, limits, [factoring]))
    _ = lead.send(Server.reports.correct(ids[0], change))
    expect verdicts(lead) == ["10%", "10%", basis(20, 4)]
  })
}

test "it can't tell until a topic has five sessions on each side, and each day has its own answer" {
  play(() => {
    (lead, ann) = (lead_with_starter_map(), joined("ann"))
    add(lead, factoring, [-40])
    report(ann, 5, limits, -50, shaky: [factoring])
    report(ann, 4, limits, -30)
    report(ann, 10, power_rule, -30)
    expect verdicts(ann) == ["{cannot_tell}, which leaves out 14 later sessions."]

    report(ann, 1, limits, -30)
    expect verdicts(ann) == ["100%", "0%", basis(5, 10)]

    add(lead, factoring, [5])
    expect verdicts(ann) == [
      "100%",
      "0%",
      basis(5, 10),
      "{cannot_tell}, since none has been reported for the four weeks after.",
    ]
  })
}

test "a session is compared if it's 366 days before the refresher, but not 367" {
  play(() => {
    lead = lead_with_starter_map()
    report(lead, 5, limits, -366)
    add(lead, factoring, [0, 1])
    scenarios.wait(48h)
    report(lead, 5, limits, 0)
    expect lead.send(Server.refreshers.effects(factoring)).map(it => (it.compared, it.left_out))
      == [(5, 0), (0, 5)]
  })
}

test "a shaky skill that has another beneath it isn't a root on either side" {
  play(() => {
    lead = lead_with_starter_map()
    add(lead, factoring, [-7])
    for number in [-8, -6] {
      report(lead, 1, limits, number, shaky: [factoring])
      report(lead, 4, limits, number, shaky: [factoring, starter_skills.expanding_brackets])
    }

    expect verdicts(lead) == ["20%", "20%", basis(5, 0)]
  })
}

fn sides_of(earlier: (Int, Int), later: (Int, Int)) -> Sides {
  Sides {
    earlier: Share { rooted: earlier.0, sessions: earlier.1 },
    later: Share { rooted: later.0, sessions: later.1 },
  }
}

// The topics would have 5/3, 5/3, 5/3 and 0 sessions with the root, which is 12.5% of 40.
test "thirds that add up to half a percent don't fall short of it" {
  third = sides_of((2, 6), (0, 5))
  before = compare(reports.march_1(), [third, third, third, sides_of((0, 5), (0, 25))]).before
  expect before.rooted * 1000 / before.sessions == 125
}
