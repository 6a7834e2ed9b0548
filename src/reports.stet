// Filing a report, and correcting or deleting it.
import calls { Edit, Seen }
import time
import server/backend { Now, Tx, User }
import server/http
import server/private_rows { Private }
import ../share/curriculum { is_topic }
import ../share/names { contained }
import ../share/session { Session }
import ./access
import ./account
import ./roles { Role }
import ./state { SavedSession, State, database }

pub data Report { key id: Text, session: Session }
pub data OpenReport { report: Report, tutor: Text, may_correct: Bool }

export query one(user: User, db: State, id: Text) -> OpenReport {
  filed = access.report(db, user, id)
  OpenReport {
    report: Report { id, session: filed.session },
    tutor: account.name_of(db, filed.tutor_id),
    may_correct: access.may_correct(user, filed),
  }
}

// This isn't part of `one`, since a query that reads the accounts can't take `db`, and privacy.stet
// can only compare the replies of those that do.
export query tutor_email(user: User, request: http.Request, id: Text) -> Text? {
  claim if user.role < Role.lead.rank() { succeeds and result is none }

  if not access.is_shown_tutors(user) { return none }
  accounts = database.members()
  database.read(request, db => access.tutor_email(accounts, user, access.report(db, user, id)))
}

export query to_correct(user: User, db: State, id: Text) -> Session {
  access.report_to_correct(db, user, id).session
}

export mutation file(user: User, now: Now, edit db: State, edit tx: Tx, held: Session) -> Text {
  claim if succeeds {
    not (old db).reports.has(result) and saves_only(old db, db, result, some(report_of(user, held)))
  }

  check_day(held.day, now)
  check_topic(db, held)
  check_marks(db, held)
  id = tx.new_id()
  db.reports.insert(id, Private(user.id, SavedSession { session: held }))
  id
}

// What isn't being corrected may stay as it is, even if its topic has since been retired.
export mutation correct(
  user: User,
  now: Now,
  edit db: State,
  id: Text,
  change: Edit<Session>,
) -> Session {
  claim if succeeds { saves_only(old db, db, id, some(report_of(user, result))) }

  saved = access.report_to_correct(db, user, id).session
  corrected = change.over(saved)
  if corrected.day != saved.day { check_day(corrected.day, now) }
  if corrected.topic != saved.topic { check_topic(db, corrected) }
  check_marks(db, corrected)
  db.reports.put(id, Private(user.id, SavedSession { session: corrected }))
  corrected
}

export mutation delete(user: User, edit db: State, seen: Seen<Report>) {
  claim if succeeds { saves_only(old db, db, seen.value.id, none) }

  id = seen.value.id
  seen.check_unchanged(Report { id, session: access.report(db, user, id).session })
  db.reports.remove(id)
}

spec fn report_of(user: User, held: Session) -> state.Report {
  Private(user.id, SavedSession { session: held })
}

// The report with this id is now `row`, and nothing else has changed. So no other table can have
// been given a note about the student.
spec fn saves_only(before: State, after: State, id: Str, row: state.Report?) -> Bool {
  identical(after.reports.row(id), row)
    and after.reports.differs_only_at(before.reports, id)
    and identical(after, State { ..before, reports: after.reports })
}

// The server doesn't know a tutor's time zone, and the earliest is 14 hours ahead of UTC.
pub fn latest_today(now: Moment) -> time.Date { time.date(now + 14h) }

fn check_day(day: time.Date, now: Moment) {
  if day > latest_today(now) {
    fail calls.invalid("That day hasn't come yet. Report a session once it's over.", field: "day")
  }

  if time.date(now).day_number() - day.day_number() > 366 {
    fail calls.invalid("That's over a year ago. Is the year right?", field: "day")
  }
}

fn check_topic(db: State, held: Session) {
  topic = access.skill(db, held.topic)
  if not is_topic(topic.details, topic.is_retired) {
    fail calls.invalid(
      "“{contained(topic.details.name)}” isn't one of the calculus topics now. Choose another.",
      field: "topic",
    )
  }
}

// A skill needn't be beneath the topic, and may have been retired while the form was open. What the
// tutor saw is still true.
fn check_marks(db: State, held: Session) {
  for id, _ in held.marks { _ = access.skill(db, id) }
  if held.marks.has(held.topic) {
    fail calls.invalid("Tick the earlier skills, and not the topic itself.")
  }
}
