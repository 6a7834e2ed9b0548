import calls { Edit, Seen }
import server/access_test { Customer }
import server/scenarios { Reply, TestClient, anonymous }
import server/two_worlds
import ./filers
import ./gaps
import ./helpers { id_of, joined, new_skill, session_on, signed_in }
import ./main { play }
import ./people
import ./reports
import ./samples { lead_with_small_map, small }
import ./skills
import ./starter_map

// This fails if a tutor can see or change what's another's, or use what's only for a lead. It finds
// each export by itself, so what's meant to be shared is listed here.
test "each route keeps users apart" with scenarios {
  set_time_limit(5m)
  access_test.run(play, set_up_users, [
    :shared("/_calls/account/join"),
    :shared("/_calls/reset/*"),
    :shared("/_calls/skills/list /_calls/skills/one /_calls/gaps/overview"),
    :shared("/_calls/evidence/about /_calls/refreshers/effects /_calls/plan/whole"),
    // Skills are everyone's.
    // Every tutor reports on the same skills.
    :shared_input("/_calls/reports/file /_calls/reports/correct", "topic"),
    :shared_input("/_calls/reports/file /_calls/reports/correct", "marks"),
  ])
}

// The test above lets a `:shared` route send anything. This one plays a scene twice, changing only
// a secret, and fails if any route then sends an outsider something different.
test "only a lead can tell what a tutor's email address is" with scenarios {
  set_time_limit(5m)
  two_worlds.run(play, worlds => {
    (lead, bo) = (signed_in("lead"), joined("bo"))
    _ = worlds.secretly_either(
      owner: lead,
      outsiders: [copy bo, anonymous()],
      () => lead.post_call(Server.people.invite("Ann", "ann@example.com", :tutor)),
      () => lead.post_call(Server.people.invite("Ann", "amy@example.com", :tutor)),
    )
    expect bo.send(Server.starter_map.load()) fails e and e.kind is :forbidden
  })
}

test "a tutor can't tell which other tutor filed a report" with scenarios {
  set_time_limit(5m)
  two_worlds.run(play, worlds => {
    (lead, ann, bo, cy) = (lead_with_small_map(), joined("ann"), joined("bo"), joined("cy"))
    filing = Server.reports.file(session_on(small.limits, shaky: [small.fractions]))
    _ = worlds.secretly_either(
      owner: lead,
      outsiders: [copy cy, anonymous()],
      () => ann.post_call(filing),
      () => bo.post_call(filing),
    )
    expect cy.send(Server.starter_map.load()) fails e and e.kind is :forbidden
  })
}

type Sequel = corrected | deleted_by_tutor | deleted_by_lead | tutor_disabled

// Ann files two reports in one world, and Bo in the other. Cy, who was once a lead and has a report
// of her own, asks about the second of them after its sequel.
fn expect_tutor_stays_hidden(sequel: Sequel) {
  two_worlds.run(play, worlds => {
    (lead, ann, bo, cy) = (lead_with_small_map(), joined("ann"), joined("bo"), joined("cy", :lead))
    (ann_id, cy_id) = (id_of(lead, "ann"), id_of(lead, "cy"))
    _ = lead.send(Server.people.set_role(cy_id, :tutor))
    (held, amended) =
      (session_on(small.limits, shaky: [small.fractions]), session_on(small.limits, on_day: -9))
    _ = cy.send(Server.reports.file(held))

    filing = worlds.secretly_either(
      owner: lead,
      outsiders: [copy cy, anonymous()],
      () => file_two(ann, held, amended, sequel),
      () => file_two(bo, held, amended, sequel),
    )

    id = filing.text_at("")
    as_filed = Seen.of(reports.Report { id, session: held })
    if sequel is :deleted_by_lead { lead.send(Server.reports.delete(as_filed)) }
    if sequel is :tutor_disabled { _ = lead.send(Server.people.set_disabled(ann_id, true)) }

    // The writes that `run` makes up wouldn't have both the right id and the right ticks.
    for guess in [held, amended] {
      deleting = Server.reports.delete(Seen.of(reports.Report { id, session: guess }))
      expect cy.send(deleting) fails e and e.kind is :not_found
      expect cy.send(Server.reports.correct(id, Edit.of(guess, held))) fails e
        and e.kind is :not_found
    }

    expect cy.send(Server.starter_map.load()) fails e and e.kind is :forbidden
  })
}

// Returns the reply to the second. The first is left as it is, for the lead to tell the worlds by.
fn file_two(tutor: TestClient, held: Session, amended: Session, sequel: Sequel) -> Reply {
  _ = tutor.send(Server.reports.file(held))
  filing = tutor.post_call(Server.reports.file(held))
  id = filing.text_at("")
  if sequel is :corrected {
    _ = tutor.send(Server.reports.correct(id, Edit.of(held, amended)))
  }

  if sequel is :deleted_by_tutor {
    tutor.send(Server.reports.delete(Seen.of(reports.Report { id, session: held })))
  }

  filing
}

test "a tutor can't tell who filed a report that has been corrected" with scenarios {
  set_time_limit(5m)
  expect_tutor_stays_hidden(:corrected)
}

test "a tutor can't tell who filed a report that has been deleted" with scenarios {
  set_time_limit(5m)
  expect_tutor_stays_hidden(each(:deleted_by_tutor, :deleted_by_lead))
}

test "a tutor can't tell whether a report's tutor is the one who has been disabled" with scenarios {
  set_time_limit(5m)
  expect_tutor_stays_hidden(:tutor_disabled)
}

// What a tutor may use comes after `except`, so that a route that's added later is refused too.
const only_for_leads = """
  /_calls/people/* /_calls/starter_map/* /_calls/missing_links/* /_calls/skills/*
  /_calls/calendar/* except /_calls/skills/list /_calls/skills/one
  """

// This is called for each of two tutors, on one server.
fn set_up_users(name: Str) -> Customer {
  (tutor, signed_out, lead) = (joined(name), joined("old-{name}"), signed_in("lead"))
  expect signed_out.post("/_calls/sign_out", "").status() == 204
  leaver = joined("left-{name}", :lead)
  (tutor_id, leaver_id) = (id_of(lead, name), id_of(lead, "left-{name}"))
  topic = new_skill(lead, "Topic of {name}", :calculus)
  skill = new_skill(lead, "Skill of {name}", :algebra)
  other = new_skill(lead, "Other of {name}", :algebra)
  lead.send(Server.skills.link(topic, skill))
  helpers.report(tutor, topic, shaky: [skill], solid: [other])
  helpers.report(leaver, topic, solid: [skill])
  _ = tutor.send(Server.gaps.of_person(:ever, none, tutor_id))
  _ = tutor.send(Server.filers.list(tutor_id))
  Customer {
    people: [copy tutor],
    staff: [copy lead],
    staff_only: [only_for_leads],
    refused: [(signed_out, "/_calls/account/my_name"), (tutor, only_for_leads)],
    leavers: [(leaver, lead.new_call(Server.people.set_disabled(leaver_id, true)))],
  }
}
