// Who may see and do what. Queries and mutations get their rows from these functions, and don't
// test the user themselves. What only a lead may do takes `Staff`, which the server checks.
import calls
import ../share/curriculum { SkillId }
import ./state { Skill, State }

// Everyone who is signed in may see every skill.
pub fn skill(db: State, id: SkillId) -> Skill {
  db.skills.get(id) else fail calls.not_found("There's no such skill.")
}
