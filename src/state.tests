// These tests break each rule on purpose. The mutations never do, so nothing else would notice if
// one were weakened or removed.
fn skill_named(name: curriculum.SkillName) -> Skill {
  Skill { details: Details { name, strand: :calculus } }
}

fn sample_state() -> State {
  var sample = State {}
  sample.skills.insert(1, skill_named("Limits"))
  sample.skills.insert(2, Skill { ..skill_named("Derivatives"), builds_on: [1] })
  sample.skills.insert(3, Skill { ..skill_named("Integrals"), builds_on: [2] })
  sample.reports.insert("first", report_by("ann"))
  sample
}

fn report_by(tutor_id: Str, topic: SkillId = 2, shaky: SkillId = 1) -> Report {
  marks = Map.of([shaky], id => (id, session.Mark.shaky))
  held = Session { topic, day: time.date(Moment.epoch()), marks }
  Private(tutor_id, SavedSession { session: held })
}

// Whether the rules let someone make this edit to the sample. All but "lead" are tutors.
fn is_allowed(user_id: Str, make_edit: fn(edit State)) -> Bool {
  role: Role = if user_id == "lead" { :lead } else { :tutor }
  before = sample_state()
  var after = copy before, tx = saved_state.fake_tx(user_id, Moment.epoch(), role.rank())
  make_edit(edit after)
  saved_state.run_rules(before, after, edit tx)
  tx.broken_rule is none
}

test "only a lead can set someone else's name" {
  expect is_allowed(each("ann", "lead"), db => db.names.put("ann", "Ann"))
  expect not is_allowed("bo", db => db.names.put("ann", "Ann"))
}

// Returns the id of a new account that has no password.
fn add_account(edit tx: saved_state.Tx, name: Str, role: Role) -> Text {
  id = members.add_account(edit tx, "{name}@example.com", members.no_password(), database).id
  members.set_role(edit tx, id, role.rank(), members.allowed_by_app(), database)
  id
}

test "an invitation's sender is still a lead" {
  var tx = saved_state.fake_tx("lead", Moment.epoch(), Role.lead.rank()), db = State {}
  senders = ["ann", "bo", "cy"].map(name => add_account(edit tx, name, :lead))
  for i in 0..6 {
    db.inviters.put("invitee {i}", Inviter { lead_id: senders[i % 3] })
  }

  saved_state.run_rules(db, db, edit tx)
  expect tx.broken_rule is none

  sender = senders[each(0..3)]
  if each(false, true) {
    members.disable(edit tx, sender, members.allowed_by_app(), database)
  } else {
    members.set_role(edit tx, sender, Role.tutor.rank(), members.allowed_by_app(), database)
  }

  saved_state.run_rules(db, db, edit tx)
  expect tx.broken_rule is not none
}

test "an open invitation keeps its sender" {
  var tx = saved_state.fake_tx("lead", Moment.epoch(), Role.lead.rank()), before = State {}
  (sender, invitee) = (add_account(edit tx, "ann", :lead), add_account(edit tx, "bo", :tutor))
  before.inviters.put(invitee, Inviter { lead_id: sender })
  is_withdrawn = each(false, true)
  if is_withdrawn {
    members.withdraw_invitation(edit tx, invitee, members.allowed_by_app(), database)
  }

  saved_state.run_rules(before, State {}, edit tx)
  expect (tx.broken_rule is none) == is_withdrawn
}

test "only a lead can change the skill map" {
  id = each(1, 9)
  expect is_allowed("lead", db => db.skills.put(id, skill_named("Series")))
  expect not is_allowed("ann", db => db.skills.put(id, skill_named("Series")))
}

test "a skill is never removed" { expect not is_allowed("lead", db => db.skills.remove(1)) }

test "a skill is never given another's name" {
  (id, name) = (each(2, 9), each("Limits", "\u{a0}LIMITS"))
  expect not is_allowed("lead", db => db.skills.put(id, skill_named(name)))
  expect is_allowed("lead", db => db.skills.put(1, skill_named(name)))
}

fn force_link(edit db: State, id: SkillId, prerequisite: SkillId) {
  _ = db.skills.update(id, skill => { skill.builds_on.push(prerequisite) })
}

test "only a lead can change a prerequisite" {
  expect is_allowed("lead", db => force_link(edit db, 3, 1))
  expect not is_allowed("ann", db => force_link(edit db, 3, 1))
}

test "no skill builds on itself, or on one that doesn't exist" {
  expect not is_allowed("lead", db => force_link(edit db, 1, each(1, 2, 3, 9)))
}

fn force_days(edit db: State, numbers: [time.DayNumber]) {
  _ = db.skills.update(1, skill => {
    skill.refresher_days = numbers.map(time.Date.from_day_number)
  })
}

test "only a lead can change a refresher or a start day" {
  starting = Skill { ..skill_named("Limits"), start_day: time.Date.from_day_number(1) }
  expect is_allowed("lead", db => db.skills.put(1, starting))
  expect not is_allowed("ann", db => db.skills.put(1, starting))
  expect is_allowed("lead", db => force_days(edit db, [1]))
  expect not is_allowed("ann", db => force_days(edit db, [1]))
}

test "a skill has up to 100 refresher days, each once and in order" {
  expect is_allowed("lead", db => force_days(edit db, List.filled_by(100, i => i)))
  expect not is_allowed("lead", db => force_days(edit db, List.filled_by(101, i => i)))
  expect not is_allowed("lead", db => force_days(edit db, [1, 3, each(2, 3)]))
}

// A release checks the stored rows as if one change had added them all.
fn would_start_on(stored: State) -> Bool {
  var tx = saved_state.fake_tx("lead", Moment.epoch(), Role.lead.rank())
  saved_state.run_rules(State {}, stored, edit tx)
  tx.broken_rule is none
}

test "a release doesn't start on stored rows that have a circle" {
  var stored = sample_state()
  stored.reports.clear()
  expect would_start_on(stored)
  force_link(edit stored, 1, each(1, 2, 3))
  expect not would_start_on(stored)
}

test "a report is only written or changed by its own tutor" {
  expect is_allowed("ann", db => db.reports.put(each("first", "new"), report_by("ann", topic: 3)))

  other = each("bo", "lead")
  expect not is_allowed(
    other,
    db => db.reports.put(each("first", "new"), report_by("ann", topic: 3)),
  )
  expect not is_allowed(other, db => db.reports.put("first", report_by(other)))
  expect not is_allowed("ann", db => db.reports.put("first", report_by(other)))
}

test "only a lead can delete someone else's report" {
  expect is_allowed(each("ann", "lead"), db => db.reports.remove("first"))
  expect not is_allowed("bo", db => db.reports.remove("first"))
}

test "a report is about skills that exist, and doesn't tick its topic" {
  expect not is_allowed("ann", db => db.reports.put("new", report_by("ann", topic: 9)))
  expect not is_allowed("ann", db => db.reports.put("new", report_by("ann", shaky: each(2, 9))))
}
