// Names that look alike are one name, so that a root's sessions aren't split between two skills.
import calls { Edit }
import server/scenarios { TestClient }
import ../share/curriculum { Details, SkillId, SkillName }
import ./account { signed_in }
import ./main { play }
import ./skills
import ./starter_map

with scenarios

// These return the refusal, or none if the name was accepted.
pub fn try_adding(lead: TestClient, name: SkillName) -> Text? {
  _ = lead.send(Server.skills.add(Details { name, strand: :algebra })) catch e { return e.message }
  none
}

pub fn try_renaming(lead: TestClient, id: SkillId, name: SkillName) -> Text? {
  saved = lead.send(Server.skills.one(id)).details
  renaming = Server.skills.update(id, Edit.of(saved, Details { ..saved, name }))
  _ = lead.send(renaming) catch e { return e.message }
  none
}

pub fn taken_by(name: Str) -> Text { "There's already a skill called “{name}”." }

test "a skill can't be given another spacing of another's name, but can of its own" {
  (logarithms, unit_circle): (SkillId, SkillId) = (16, 18)
  play(() => {
    lead = signed_in("lead")
    lead.send(Server.starter_map.load())
    lead.send(Server.skills.set_retired(unit_circle, each(false, true)))
    alike: List<SkillName> = ["Unit  circle", "unit\u{a0}CIRCLE"]
    for name in alike {
      expect try_adding(lead, name) == taken_by("Unit circle")
      expect try_renaming(lead, logarithms, name) == taken_by("Unit circle")
    }

    expect try_adding(lead, "Unitcircle") is none
    expect try_renaming(lead, unit_circle, "Unit  circle") is none
    expect lead.send(Server.skills.one(unit_circle)).details.name == "Unit  circle"
  })
}
