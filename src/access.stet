// Who may see and do what. Queries and mutations get their rows from these functions, and don't
// test the user themselves. What only a lead may do takes `Staff`, which the server checks.
import calls
import server/backend { User }
import server/members { Members }
import server/private_rows { Private }
import ../share/curriculum { SkillId }
import ../share/session { Session }
import ./roles
import ./state { Report, SavedSession, Skill, State }

// Everyone who is signed in may see every skill.
pub fn skill(db: State, id: SkillId) -> Skill {
  db.skills.get(id) else fail calls.not_found("There's no such skill.")
}

// A report, with who filed it.
pub data Filed { id: Text, tutor_id: Text, session: Session }

// Looks inside a report, if the user filed it or is a lead.
pub fn open(user: User, report: Report) -> Session? {
  claim (result is not none) == (report.owner == user.id or user.role >= roles.Role.lead.rank())
  claim if result is some(opened) { identical(opened, session_in(report)) }

  if report.owner != user.id and not roles.is_lead(user.role) { return none }
  report.read(private_rows.read_as(report.owner))?.session
}

spec fn may_read(db: State, user: User, id: Str) -> Bool {
  db.reports.row(id) is some(saved)
    and (saved.owner == user.id or user.role >= roles.Role.lead.rank())
}

// A report that the user may read or delete. Another tutor's looks as if it doesn't exist.
pub fn report(db: State, user: User, id: Str) -> Filed {
  claim succeeds == may_read(db, user, id)
  claim if succeeds {
    result.id == id and db.reports.row(id)?.owner == result.tutor_id
  }

  claim if succeeds {
    db.reports.row(id) is some(saved) and identical(result.session, session_in(saved))
  }

  if db.reports.get(id) is some(saved) and open(user, saved) is some(opened) {
    return Filed { id, tutor_id: saved.owner, session: opened }
  }

  fail calls.not_found("There's no such report. It may have been deleted.")
}

pub fn may_correct(user: User, filed: Filed) -> Bool { filed.tutor_id == user.id }

pub fn report_to_correct(db: State, user: User, id: Str) -> Filed {
  filed = report(db, user, id)
  if not may_correct(user, filed) {
    fail calls.forbidden("Only the tutor who filed a report can change it.")
  }

  filed
}

// A tutor's list has only their own reports, so it doesn't say whose each is.
pub fn is_shown_tutors(user: User) -> Bool { roles.is_lead(user.role) }

// Anyone can take any name, so a lead is also shown the address of whoever filed a report.
pub fn tutor_email(accounts: Members, user: User, filed: Filed) -> Text? {
  claim (result is not none) == (user.role >= roles.Role.lead.rank())

  if not is_shown_tutors(user) { return none }
  accounts.get(filed.tutor_id)?.name else panic("only an invitee's account is ever removed")
}

// Every report that the user may read, in the order that they were filed.
pub fn reports(db: State, user: User) -> List<Filed> {
  claim succeeds and every id: Text {
    result.any(filed => filed.id == id) == may_read(db, user, id)
  }

  ids = if roles.is_lead(user.role) {
    db.reports.all().keys()
  } else {
    db.reports.all_with_key(it => it.tutor, user.id).keys()
  }

  ids.map(id => report(db, user, id))
}

// What each saved report says, in the order that they were filed.
pub spec fn saved_sessions(db: State) -> [Session] {
  db.reports.entries().map(((_, saved)) => session_in(saved))
}

fn session_in(saved: Report) -> Session {
  // The code and the claims both call this, so only this claim would notice a mistake in it.
  claim identical(saved, Private(saved.owner, SavedSession { session: result }))

  saved.read(private_rows.read_as(saved.owner))?.session else panic("its owner can read it")
}

// Every session, with nothing to say whose it was. The totals that everyone sees come from these.
pub fn unsigned_sessions(db: State) -> List<Session> {
  claim identical(result, saved_sessions(db))

  db.reports.all().values().map(session_in)
}

// One person's totals show who filed those reports, so only they and the leads may choose them.
pub spec fn may_choose(user: User, person_id: Str) -> Bool {
  person_id == user.id or user.role >= roles.Role.lead.rank()
}

// The refusal is the same whether or not the person exists, or has filed anything.
fn check_may_choose(user: User, person_id: Str) {
  claim succeeds == may_choose(user, person_id)

  if person_id != user.id and not roles.is_lead(user.role) {
    fail calls.forbidden("Only a lead can see the gaps in someone else's sessions.")
  }
}

// What each of a person's saved reports says, in the order that they were filed.
pub spec fn saved_sessions_of(db: State, person_id: Str) -> [Session] {
  db.reports.entries()
    .filter(((_, saved)) => saved.owner == person_id)
    .map(((_, saved)) => session_in(saved))
}

pub fn sessions_of(db: State, user: User, person_id: Str) -> List<Session> {
  claim succeeds == may_choose(user, person_id)
  claim if succeeds { identical(result, saved_sessions_of(db, person_id)) }

  check_may_choose(user, person_id)
  db.reports.all()
    .to_list()
    .filter(((_, saved)) => saved.owner == person_id)
    .map(((_, saved)) => open(user, saved) else panic("the user is its tutor or a lead"))
}

pub spec fn has_filed(db: State, person_id: Str) -> Bool {
  any id: Text { db.reports.row(id)?.owner == person_id }
}

fn has_report(db: State, person_id: Text) -> Bool {
  claim result == has_filed(db, person_id)

  db.reports.count_by(it => it.tutor, person_id) > 0
}

// Those whom the user may choose and who have a report. Whoever is `chosen` needn't have one, so
// that they stay chosen when their last is deleted.
pub fn filer_ids(db: State, user: User, chosen: Text?) -> List<Text> {
  claim succeeds == (chosen is not some(id) or (may_choose(user, id) and db.names.has(id)))
  claim if succeeds {
    every id: Text {
      is_offered = may_choose(user, id) and (has_filed(db, id) or chosen == id)
      if result.has(id) { is_offered } else { not is_offered or not db.names.has(id) }
    }
  }

  if chosen is some(id) {
    check_may_choose(user, id)
    if not db.names.has(id) { fail calls.not_found("There's no such person.") }
  }

  if not roles.is_lead(user.role) {
    return if chosen == user.id or has_report(db, user.id) { [user.id] } else { [] }
  }

  db.names.all().keys().filter(id => chosen == id or has_report(db, id))
}
