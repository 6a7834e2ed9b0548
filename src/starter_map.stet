// Loading the starter skills, which the lead then edits like any others.
import calls
import server/backend { Staff }
import ../share/curriculum { SkillId }
import ./saved_links
import ./skills
import ./starter_skills
import ./state { State }

export mutation load(_: Staff, edit db: State) {
  if db.skills.size() > 0 {
    fail calls.invalid("The map already has skills, so the starter map wasn't added.")
  }

  var ids = Map<Text, SkillId>()
  for starter in starter_skills.all() {
    invariant if saved_links.have_no_circle(old db) { saved_links.have_no_circle(db) }
    invariant skills.have_own_names(db)

    id = skills.add_skill(edit db, starter.details)
    ids[starter.details.name] = id
    for name in starter.builds_on {
      invariant if saved_links.have_no_circle(old db) { saved_links.have_no_circle(db) }
      invariant skills.have_own_names(db)

      skills.add_link(edit db, id, ids.get(name) else panic("a prerequisite is listed first"))
    }
  }
}
