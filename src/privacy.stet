// Proves that these queries don't tell a tutor who filed someone else's report. Nothing calls this
// code, and main.stet imports it so that `stet prove` finds it.
import server/backend { Now, User }
import server/members { Members }
import server/private_rows { Private }
import ../share/curriculum { SkillId }
import ../share/period { Period }
import ../share/session { Session }
import ./access
import ./evidence
import ./filers
import ./gaps
import ./plan
import ./refreshers
import ./reports
import ./roles { Role }
import ./state { SavedSession, State }

// The queries that a tutor may call and that read reports. Add a case for each new one.
// `report_list.page` is missing, since a proof doesn't know the order of a walk by an index.
// `reports.tutor_email` has a claim of its own, that a tutor's reply is always none.
// `filers.list` reads the accounts, so this asks `filers.listed`, which makes its reply.
pub type Question =
  | overview(period: Period, topic: SkillId?)
  | of_person(period: Period, topic: SkillId?, filed_by: Text?)
  | filers(chosen: Text?)
  | evidence(SkillId)
  | effects(SkillId)
  | plan
  | report(id: Text)
  | report_to_correct(id: Text)

// A report, and two people who might have filed it.
pub data Secret { id: Text, session: Session, one_tutor: Text, another_tutor: Text }

// Whichever of them did, anyone else but a lead gets the same reply, or the same refusal.
pub fn tutor_changes_no_reply(
  db: State,
  accounts: Members,
  secret: Secret,
  user: User,
  now: Now,
  question: Question,
) -> ProofOnly<Bool> fails nothing {
  claim result

  is_either = user.id == secret.one_tutor or user.id == secret.another_tutor
  if is_either or user.role >= Role.lead.rank() { return proof_only(true) }

  one = with_report(db, secret, secret.one_tutor)
  another = with_report(db, secret, secret.another_tutor)
  prove identical(access.saved_sessions(one), access.saved_sessions(another))
  prove identical(one.prerequisites(), another.prerequisites())

  match question {
    :overview(period, topic) =>
      agree(one, another, world => gaps.overview(user, now, world, period, topic))
    :of_person(period, topic, filed_by) => {
      prove identical(
        access.saved_sessions_of(one, user.id),
        access.saved_sessions_of(another, user.id),
      )
      agree(one, another, world => gaps.of_person(user, now, world, period, topic, filed_by))
    }
    :filers(chosen) => {
      prove access.has_filed(one, user.id) == access.has_filed(another, user.id)
      agree(one, another, world => filers.listed(user, world, accounts, chosen))
    }
    :evidence(id) => agree(one, another, world => evidence.about(user, now, world, id))
    :effects(id) => agree(one, another, world => refreshers.effects(user, world, id))
    :plan => agree(one, another, world => plan.whole(user, now, world))
    :report(id) => agree(one, another, world => reports.one(user, world, id))
    :report_to_correct(id) => agree(one, another, world => reports.to_correct(user, world, id))
  }
}

fn with_report(db: State, secret: Secret, tutor_id: Str) -> State {
  var world = copy db
  world.reports.put(secret.id, Private(tutor_id, SavedSession { session: secret.session }))
  world
}

type Outcome<T, E> = replied(T) | refused(E)

fn outcome<T, E>(ask: fn() -> T fails E) -> Outcome<T, E> {
  :replied(ask() catch failure { return :refused(failure) })
}

fn agree<T, E>(one: State, another: State, ask: fn(State) -> T fails E) -> ProofOnly<Bool>
    fails nothing {
  (first, second) = (outcome(() => ask(one)), outcome(() => ask(another)))
  proof_only(identical(first, second))
}
