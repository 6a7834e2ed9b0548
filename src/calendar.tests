import calls { ExportCall }
import tasks
import test_tabs { css }
import server/scenarios { TestClient }
import ./account { joined }
import ./main { play }
import ./people { invited }
import ./reports { session_on }
import ./starter_skills { factoring, fractions, lead_with_starter_map, limits }
import ./refreshers
import ./skills

with scenarios

// So many days from the scene's today.
pub fn day(number: Int) -> time.Date {
  time.date(Clock.now()).plus_days(number) else panic("that's a date")
}

pub fn add(lead: TestClient, id: SkillId, numbers: [Int]) {
  for number in numbers { lead.send(Server.calendar.add_refresher(id, day(number))) }
}

pub fn refresher_days(user: TestClient, id: SkillId) -> List<Int> {
  user.send(Server.refreshers.effects(id)).map(it => time.days_between(day(0), it.day))
}

fn refusal<T: Owned>(user: TestClient, call: ExportCall<T>) -> Text {
  _ = user.send(call) catch e { return e.message }
  ""
}

const too_far = "Choose a day within a year of today."
const gone = "Someone else has moved or cancelled that refresher, so nothing was changed."

test "a lead adds, moves and cancels a skill's refreshers, and a tutor does none of that" {
  play(() => {
    (lead, ann) = (lead_with_starter_map(), joined("ann"))
    add(lead, factoring, [9, -3, 30])
    add(lead, fractions, [9])
    for change in [
      Server.calendar.add_refresher(factoring, day(1)),
      Server.calendar.move_refresher(factoring, day(9), day(1)),
      Server.calendar.cancel_refresher(factoring, day(9)),
    ] {
      expect ann.send(change) fails e and e.kind is :forbidden
    }

    expect refresher_days(ann, factoring) == [-3, 9, 30]
    lead.send(Server.calendar.move_refresher(factoring, day(-3), day(12)))
    lead.send(Server.calendar.cancel_refresher(factoring, day(9)))
    expect refresher_days(ann, factoring) == [12, 30] and refresher_days(ann, fractions) == [9]
  })
}

test "a refresher's day may be 366 days away on either side, and changes nothing else" {
  play(() => {
    (lead, side) = (lead_with_starter_map(), each(-1, 1))
    before = lead.send(Server.skills.one(factoring))
    expect refusal(lead, Server.calendar.add_refresher(factoring, day(367 * side))) == too_far

    saved = day(366 * side)
    lead.send(Server.calendar.add_refresher(factoring, saved))
    expect refusal(lead, Server.calendar.move_refresher(factoring, saved, day(367 * side)))
      == too_far

    scenarios.wait(24h)  // A day that has since become too old may be saved again as it is.
    lead.send(Server.calendar.move_refresher(factoring, saved, saved))
    expect lead.send(Server.skills.one(factoring))
      == skills.Skill { ..before, refresher_day: saved }
  })
}

test "a skill has no day twice and no 101st, but one of its 100 can be moved" {
  play(() => {
    lead = lead_with_starter_map()
    add(lead, factoring, [9, 10])
    twice = "“Factoring” already has a refresher on that day."
    expect refusal(lead, Server.calendar.add_refresher(factoring, day(9))) == twice
    expect refusal(lead, Server.calendar.move_refresher(factoring, day(10), day(9))) == twice
    expect refresher_days(lead, factoring) == [9, 10]

    add(lead, factoring, List.filled_by(98, i => 11 + i))
    expect refusal(lead, Server.calendar.add_refresher(factoring, day(0)))
      == "A skill can have up to 100 refreshers. Cancel one first."
    lead.send(Server.calendar.move_refresher(factoring, day(108), day(8)))
    expect refresher_days(lead, factoring) == List.filled_by(100, i => 8 + i)
  })
}

test "a retired skill gets no new refresher day, and keeps those it has until they're cancelled" {
  play(() => {
    lead = lead_with_starter_map()
    add(lead, factoring, [9, 10])
    lead.send(Server.skills.set_retired(factoring, true))
    retired = "“Factoring” is retired, so it can't be given a new day."
    expect refusal(lead, Server.calendar.add_refresher(factoring, day(8))) == retired
    expect refusal(lead, Server.calendar.move_refresher(factoring, day(9), day(8))) == retired
    lead.send(Server.calendar.cancel_refresher(factoring, day(10)))
    expect refresher_days(lead, factoring) == [9]
  })
}

test "a refresher that another lead has moved can't be moved or cancelled from its old day" {
  play(() => {
    (lead, (bo, _)) = (lead_with_starter_map(), invited("bo", :lead))
    add(lead, factoring, [9, 20])
    lead.send(Server.calendar.move_refresher(factoring, day(9), day(12)))
    expect refusal(bo, Server.calendar.move_refresher(factoring, day(9), day(each(9, 14)))) == gone
    expect refusal(bo, Server.calendar.cancel_refresher(factoring, day(9))) == gone
    bo.send(Server.calendar.move_refresher(factoring, day(20), day(21)))
    expect refresher_days(lead, factoring) == [12, 21]
  })
}

test "a lead adds days on a skill's screen, and the ranking has the next or else the last"
    with test_tabs {
  play(() => {
    (lead, ann) = (lead_with_starter_map(), joined("ann"))
    _ = ann.send(Server.reports.file(session_on(limits, shaky: [fractions, factoring])))
    tab = lead.open_tab("/skills/{fractions}")
    tab.type("Day of the refresher", "2029-03-09")
    tab.click("Add day")
    expect tab.is_visible(too_far) and not tab.is_visible("Did it help?")
    expect ann.open_tab("/").count(css("tbody .badge")) == 0

    for (typed, shown) in [
      ("2027-02-20", "Feb 20, 2027"), ("2027-02-10", "Feb 20, 2027"), ("2027-03-09", "Mar 9, 2027"),
      ("2027-03-20", "Mar 9, 2027"), ("2027-03-01", "Mar 1, 2027"),
    ] {
      tab.type("Day of the refresher", typed)
      tab.click("Add day")
      expect ann.open_tab("/").texts(css("tbody tr:has(.badge) :is(a, .badge)"))
        == ["Fractions", shown]
    }

    seen = ann.open_tab("/skills/{fractions}")
    expect seen.is_visible("Set for Mar 9, 2027") and seen.count(css("#effects > li")) == 5
    expect not seen.is_visible("Add day")
  })
}
