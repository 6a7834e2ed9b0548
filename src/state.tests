// These tests break each rule on purpose. The mutations never do, so nothing else would notice if
// one were weakened or removed.

fn skill_named(name: curriculum.SkillName) -> Skill {
  Skill { details: Details { name, strand: :calculus } }
}

fn sample_state() -> State {
  var sample = State {}
  sample.skills.insert(1, skill_named("Limits"))
  sample.skills.insert(2, Skill { ..skill_named("Derivatives"), builds_on: [1] })
  sample.skills.insert(3, Skill { ..skill_named("Integrals"), builds_on: [2] })
  sample
}

// Whether the rules let someone make this edit to the sample. All but "lead" are tutors.
fn is_allowed(user_id: Str, make_edit: fn(edit State)) -> Bool {
  role: Role = if user_id == "lead" { :lead } else { :tutor }
  before = sample_state()
  var after = copy before, tx = saved_state.fake_tx(user_id, Moment.epoch(), role.rank())
  make_edit(edit after)
  saved_state.run_rules(before, after, edit tx)
  tx.broken_rule is none
}

test "only a lead can set someone else's name" {
  expect is_allowed(each("ann", "lead"), db => db.names.put("ann", "Ann"))
  expect not is_allowed("bo", db => db.names.put("ann", "Ann"))
}

test "only a lead can change the skill map" {
  id = each(1, 9)
  expect is_allowed("lead", db => db.skills.put(id, skill_named("Series")))
  expect not is_allowed("ann", db => db.skills.put(id, skill_named("Series")))
}

test "a skill is never removed" { expect not is_allowed("lead", db => db.skills.remove(1)) }

fn force_link(edit db: State, id: SkillId, prerequisite: SkillId) {
  _ = db.skills.update(id, skill => { skill.builds_on.push(prerequisite) })
}

test "only a lead can change a prerequisite" {
  expect is_allowed("lead", db => force_link(edit db, 3, 1))
  expect not is_allowed("ann", db => force_link(edit db, 3, 1))
}

test "no skill builds on itself, or on one that doesn't exist" {
  expect not is_allowed("lead", db => force_link(edit db, 1, each(1, 2, 3, 9)))
}
