// The skill map, which everyone reads and only a lead changes.
import calls
import unicode
import server/backend { Staff, User }
import ../share/curriculum { Details, SkillId, SkillName }
import ./state { State }

pub data Skill { key id: SkillId, details: Details }

// Every page is sent the whole map, so it has to stay small.
const max_skills = 500

export query list(_: User, db: State) -> List<Skill> {
  db.skills.all().map(row => Skill { id: row.key(), details: row.value().details })
}

export mutation add(_: Staff, edit db: State, details: Details) -> SkillId {
  if db.skills.size() >= max_skills {
    fail calls.invalid("The map is full. It can have up to {max_skills} skills.")
  }

  id = db.skills.size() + 1  // No skill is ever removed, so this is new.
  check_name_is_free(db, details.name, id)
  db.skills.insert(id, state.Skill { details })
  id
}

fn check_name_is_free(db: State, name: SkillName, id: SkillId) {
  (holder_id, holder) = db.skills.find(it => it.name, unicode.name_key(name)) else return
  if holder_id != id {
    fail calls.invalid("There's already a skill called “{holder.details.name}”.", field: "name")
  }
}
