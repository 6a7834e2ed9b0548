// The skill map, which everyone reads and only a lead changes.
import calls { Edit }
import time
import server/backend { Staff, User }
import ../share/chains
import ../share/curriculum { Details, SkillId, SkillName, max_skills }
import ../share/names { contained }
import ./access
import ./saved_links { has_link }
import ./state { State }

pub data Skill {
  key id: SkillId,
  details: Details,
  builds_on: List<SkillId>,
  is_retired: Bool,
  refresher_days: List<time.Date>,  // The earliest comes first.
}

export query list(_: User, db: State) -> List<Skill> {
  db.skills.all().map(row => shown(row.key(), row.value()))
}

export query one(_: User, db: State, id: SkillId) -> Skill { shown(id, access.skill(db, id)) }

fn shown(id: SkillId, saved: state.Skill) -> Skill {
  Skill {
    id,
    details: saved.details,
    builds_on: saved.builds_on,
    is_retired: saved.is_retired,
    refresher_days: saved.refresher_days,
  }
}

export mutation add(_: Staff, edit db: State, details: Details) -> SkillId {
  add_skill(edit db, details)
}

pub fn add_skill(edit db: State, details: Details) -> SkillId {
  claim if saved_links.have_no_circle(old db) { saved_links.have_no_circle(db) }
  claim if have_own_names(old db) { have_own_names(db) }

  // No skill is ever removed, so this id is new.
  id = SkillId.of(db.skills.size() + 1)
    else fail calls.invalid("The map is full. It can have up to {max_skills} skills.")
  check_name_is_free(db, details.name, id)
  db.skills.insert(id, state.Skill { details })
  id
}

export mutation update(_: Staff, edit db: State, id: SkillId, change: Edit<Details>) -> Details {
  saved = access.skill(db, id)
  details = change.over(saved.details)

  // A skill may keep a name that it shares with another, as it can in an older map.
  if details.name != saved.details.name { check_name_is_free(db, details.name, id) }
  db.skills.put(id, state.Skill { ..saved, details })
  details
}

export mutation set_retired(_: Staff, edit db: State, id: SkillId, is_retired: Bool) {
  db.skills.put(id, state.Skill { ..access.skill(db, id), is_retired })
}

export mutation link(_: Staff, edit db: State, id: SkillId, prerequisite: SkillId) {
  claim if succeeds { has_link(db, id, prerequisite) }

  add_link(edit db, id, prerequisite)
}

// Either skill may be retired, since it still counts in the reports that have it.
pub fn add_link(edit db: State, id: SkillId, prerequisite: SkillId) {
  spec both_exist = (old db).skills.has(id) and (old db).skills.has(prerequisite)
  claim succeeds
    == (both_exist
      and id != prerequisite
      and not chains.rests_on((old db).prerequisites(), prerequisite, id))
  claim if succeeds {
    every upper: SkillId {
      every lower: SkillId {
        has_link(db, upper, lower)
          == (has_link(old db, upper, lower) or (upper == id and lower == prerequisite))
      }
    }
  }

  claim if saved_links.have_no_circle(old db) { saved_links.have_no_circle(db) }
  claim if have_own_names(old db) { have_own_names(db) }

  saved = access.skill(db, id)
  _ = access.skill(db, prerequisite)

  var map = db.prerequisites()
  proof saved_links.agree_on_circles(db, map)
  map.link(id, prerequisite) catch circle { fail calls.invalid(explain(db, circle.skills)) }
  db.skills.put(id, state.Skill { ..saved, builds_on: map.of(id) })
  proof saved_links.agree_on_circles(db, map)
}

fn explain(db: State, circle: [SkillId]) -> Text {
  names = circle.map(id => contained(access.skill(db, id).details.name))
  if names.size == 2 { return "A skill can't build on itself." }
  "That would make a circle: {names[0]} would build on {names[1..].join(", which builds on ")}."
}

export mutation unlink(_: Staff, edit db: State, id: SkillId, prerequisite: SkillId) {
  claim succeeds == (old db).skills.has(id)
  claim every upper: SkillId {
    every lower: SkillId {
      has_link(db, upper, lower)
        == (has_link(old db, upper, lower) and not (upper == id and lower == prerequisite))
    }
  }

  var skill = access.skill(db, id)
  skill.builds_on.retain(other => other != prerequisite)
  db.skills.put(id, skill)
}

fn check_name_is_free(db: State, name: SkillName, id: SkillId) {
  holders = db.skills.all_with_key(it => it.name, state.name_key(name)).to_list()
  (_, holder) = holders.first_where(((holder_id, _)) => holder_id != id) else return
  fail calls.invalid(
    "There's already a skill called “{contained(holder.details.name)}”.",
    field: "name",
  )
}

// No two skills have the same name. Loading the starter map has to keep this true as it goes.
pub spec fn have_own_names(db: State) -> Bool {
  every one: SkillId {
    every other: SkillId {
      if db.skills.row(one) is some(first) and db.skills.row(other) is some(second) {
        one == other or state.name_key(first.details.name) != state.name_key(second.details.name)
      }
    }
  }
}
