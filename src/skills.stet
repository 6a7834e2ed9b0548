// The skill map, which everyone reads and only a lead changes.
import calls
import unicode
import server/backend { Staff, User }
import ../share/curriculum { Details, SkillId, SkillName, max_skills }
import ./state { State }

pub data Skill { key id: SkillId, details: Details }

export query list(_: User, db: State) -> List<Skill> {
  db.skills.all().map(row => Skill { id: row.key(), details: row.value().details })
}

export mutation add(_: Staff, edit db: State, details: Details) -> SkillId {
  // No skill is ever removed, so this id is new.
  id = SkillId.of(db.skills.size() + 1)
    else fail calls.invalid("The map is full. It can have up to {max_skills} skills.")
  check_name_is_free(db, details.name, id)
  db.skills.insert(id, state.Skill { details })
  id
}

fn check_name_is_free(db: State, name: SkillName, id: SkillId) {
  (holder_id, holder) = db.skills.find(it => it.name, unicode.name_key(name)) else return
  if holder_id != id {
    fail calls.invalid("There's already a skill called “{holder.details.name}”.", field: "name")
  }
}
