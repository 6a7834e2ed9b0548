import server/access_test { Customer }
import server/scenarios { anonymous }
import server/two_worlds
import ../share/curriculum { Details }
import ./account { joined, signed_in }
import ./main { play }
import ./people { invited }
import ./reports { session_on }
import ./skills { fractions, lead_with_map, limits }
import ./starter_map

// This fails if a tutor can see or change what's another's, or use what's only for a lead. It finds
// each export by itself, so what's meant to be shared is listed here.
test "each route keeps users apart" with scenarios {
  set_time_limit(5m)
  access_test.run(play, set_up_users, [
    :shared("/_calls/account/join"),
    :shared("/_calls/reset/*"),
    :shared("/_calls/skills/list /_calls/skills/one /_calls/gaps/overview"),
    :shared("/_calls/evidence/about /_calls/refreshers/effect"),
    // Skills are everyone's.
    // Every tutor reports on the same skills.
    :shared_input("/_calls/reports/file /_calls/reports/correct", "topic"),
    :shared_input("/_calls/reports/file /_calls/reports/correct", "marks"),
  ])
}

// The test above lets a `:shared` route send anything. This one plays a scene twice, changing only
// a secret, and fails if any route then sends an outsider something different.
test "only a lead can tell what a tutor's email address is" with scenarios {
  set_time_limit(5m)
  two_worlds.run(play, worlds => {
    (lead, (bo, _)) = (signed_in("lead"), invited("bo"))
    _ = worlds.secretly_either(
      owner: lead,
      outsiders: [copy bo, anonymous()],
      () => lead.post_call(Server.people.invite("Ann", "ann@example.com", :tutor)),
      () => lead.post_call(Server.people.invite("Ann", "amy@example.com", :tutor)),
    )
    expect bo.send(Server.starter_map.load()) fails e and e.kind is :forbidden
  })
}

test "a tutor can't tell which other tutor filed a report" with scenarios {
  set_time_limit(5m)
  two_worlds.run(play, worlds => {
    (lead, ann, bo, cy) = (lead_with_map(), joined("ann"), joined("bo"), joined("cy"))
    filing = Server.reports.file(session_on(limits, shaky: [fractions]))
    _ = worlds.secretly_either(
      owner: lead,
      outsiders: [copy cy, anonymous()],
      () => ann.post_call(filing),
      () => bo.post_call(filing),
    )
    expect cy.send(Server.starter_map.load()) fails e and e.kind is :forbidden
  })
}

// What a tutor may use comes after `except`, so that a route that's added later is refused too.
const only_for_leads = """
  /_calls/people/* /_calls/starter_map/* /_calls/missing_links/* /_calls/skills/*
  /_calls/refreshers/schedule except /_calls/skills/list /_calls/skills/one
  """

// This is called for each of two tutors, on one server.
fn set_up_users(name: Str) -> Customer {
  (tutor, signed_out, lead) = (joined(name), joined("old-{name}"), signed_in("lead"))
  expect signed_out.post("/_calls/sign_out", "").status() == 204
  (leaver, leaver_id) = invited("left-{name}", :lead)
  topic = lead.send(Server.skills.add(Details { name: "Topic of {name}", strand: :calculus }))
  skill = lead.send(Server.skills.add(Details { name: "Skill of {name}", strand: :algebra }))
  other = lead.send(Server.skills.add(Details { name: "Other of {name}", strand: :algebra }))
  lead.send(Server.skills.link(topic, skill))
  _ = tutor.send(Server.reports.file(session_on(topic, shaky: [skill], solid: [other])))
  _ = leaver.send(Server.reports.file(session_on(topic, solid: [skill])))
  Customer {
    people: [copy tutor],
    staff: [copy lead],
    staff_only: [only_for_leads],
    refused: [(signed_out, "/_calls/account/my_name"), (tutor, only_for_leads)],
    leavers: [(leaver, lead.new_call(Server.people.set_disabled(leaver_id, true)))],
  }
}
