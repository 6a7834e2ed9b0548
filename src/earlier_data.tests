// The folder earlier_data/ was saved in a scene by commit a020877, which can't be done again from
// here. It has the starter map and these:
// - A second lead, b, who has invited c as a tutor. That invitation has no sender.
// - "Unit circle" again with two spaces, and a report on Trig derivatives for each of the pair.
import test_tabs
import server/scenarios
import ../share/curriculum { Details, SkillId }
import ./gaps
import ./helpers {
  accepts, add_refreshers, edit_skill, id_of, invite, new_skill, refresher_days, refusal, signed_in,
  taken_by, users,
}
import ./main { play_with_files }
import ./people
import ./samples { exponent_rules, factoring, fractions, logarithms, unit_circle }
import ./skills
import ./starter_skills

with scenarios

const saved_files = embed "earlier_data/"
const code_of_c = "07223884cc9d947adcaecdf8665c35an"

fn play_on_earlier_data(scene: fn()) { play_on(saved_files, scene) }

// The folder earlier_refreshers/ was saved in the same way, by commit 9a3e71f. It has the starter
// map, with a refresher of Factoring on day -40, and one on day -367 of Logarithms, which is
// retired.
const saved_refreshers = embed "earlier_refreshers/"

pub fn play_on_earlier_refreshers(scene: fn()) { play_on(saved_refreshers, scene) }

fn play_on(saved: [(Str, [u8])], scene: fn()) {
  paths = saved.map(((name, _)) => "data/{name}")
  var files = List<(Str, [u8])>()
  for i, (_, bytes) in saved { files.push((paths[i], bytes)) }
  play_with_files(files, () => {
    // Every scene gives its calls the same idempotency keys, and the saved ones last a day.
    scenarios.wait(25h)
    scene()
  })
}

test "an invitation with no known sender is left alone, unless it's sent again" {
  is_sent_again = each(false, true)
  play_on_earlier_data(() => {
    lead = signed_in("lead")
    code = if is_sent_again { invite(signed_in("b"), "c") } else { code_of_c }
    withdrawn = lead.send(Server.people.set_disabled(id_of(lead, "b"), true))
    if is_sent_again {
      expect withdrawn == ["c@example.com"] and users(lead) == ["lead", "b"] and not accepts(code)
    } else {
      expect withdrawn.is_empty() and users(lead) == ["lead", "b", "c"] and accepts(code)
    }
  })
}

const one_space = unit_circle
const two_spaces: SkillId = 31

test "a pair of skills with one name are both ranked, and either can be changed" with test_tabs {
  id = each(one_space, two_spaces)
  play_on_earlier_data(() => {
    lead = signed_in("lead")
    totals = lead.send(Server.gaps.overview(:ever, none))
    expect totals.ranking.map(it => (it.skill, it.sessions)) == [(one_space, 1), (two_spaces, 1)]

    saved = lead.send(Server.skills.one(id)).details
    tab = lead.open_tab("/skills/{id}")
    tab.click("Edit")
    tab.type("Refresher lesson", "Walk around it.")
    tab.click("Save")
    tab.click("Retire")
    lead.send(Server.skills.link(id, 1))
    changed = lead.send(Server.skills.one(id))
    expect changed.details == Details { ..saved, lesson: "Walk around it." } and changed.is_retired

    twin = lead.send(Server.skills.one(if id == one_space { two_spaces } else { one_space }))
    expect refusal(() => new_skill(lead, "Unit   circle", :algebra)) == taken_by("Unit circle")
    expect refusal(() => edit_skill(lead, id, name: twin.details.name))
      == taken_by(twin.details.name)
    expect refusal(() => edit_skill(lead, id, name: "Unit   circle")) == taken_by(twin.details.name)
    expect refusal(() => edit_skill(lead, id, name: "Radians")) is none
    expect lead.send(Server.gaps.overview(:ever, none)) == totals
  })
}

test "a skill's one refresher day is kept, however old, with all else about the skill" {
  play_on_earlier_refreshers(() => {
    lead = signed_in("lead")
    expect refresher_days(lead, factoring) == [-40] and refresher_days(lead, fractions).is_empty()
    add_refreshers(lead, factoring, [9])
    scenarios.kill()
    scenarios.start([])

    expect refresher_days(lead, factoring) == [-40, 9]
      and refresher_days(lead, logarithms) == [-367]
    kept = lead.send(Server.skills.one(logarithms))
    expect kept.is_retired and kept.builds_on == [exponent_rules]
    expect kept.details == starter_skills.all()[logarithms - 1].details
  })
}
