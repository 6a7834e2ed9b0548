import tasks
import test_tabs { open_tab }
import server/scenarios { TestClient, anonymous, checkpoint }
import ./account { mailed_code, signed_in }
import ./main { play }
import ./people
import ./reset
import ./roles { Role }

// Returns someone whom the lead has invited, and their account's id.
pub fn invited(name: Str, role: Role = :tutor) -> (TestClient, Text) {
  (lead, since) = (signed_in("lead"), checkpoint())
  lead.send(Server.people.invite(name, "{name}@example.com", role))
  anonymous().send(Server.reset.set_password(mailed_code(name, since), "a-password"))
  (signed_in(name), id_of(lead, name))
}

pub fn id_of(lead: TestClient, name: Str) -> Text {
  everyone = lead.send(Server.people.list())
  copy (everyone.first_where(it => it.email == "{name}@example.com") else panic("not listed")).id
}

test "a lead invites another, makes them a tutor, and disables them" with scenarios, test_tabs {
  play(() => {
    (office, since) = (signed_in("lead").open_tab("/account"), checkpoint())
    office.click("People")
    office.type("Their name", "ann")
    office.type("Their email", "ann@example.com")
    office.type("Their role", "lead")
    office.click("Invite")
    anonymous().send(Server.reset.set_password(mailed_code("ann", since), "a-password"))

    ann = signed_in("ann")
    expect ann.send(Server.people.list()).size == 2
    office.click("Make ann@example.com tutor")
    expect ann.send(Server.people.list()) fails e and e.kind is :forbidden
    office.click("Disable ann@example.com")
    expect ann.send(Server.people.list()) fails e and e.kind is :signed_out
  })
}

test "a tutor can't invite anyone, give a role or disable anyone" with scenarios {
  play(() => {
    ((ann, ann_id), (_, bo_id)) = (invited("ann"), invited("bo"))
    inviting = Server.people.invite("cy", "cy@example.com", :tutor)
    expect ann.send(inviting) fails e and e.kind is :forbidden
    expect ann.send(Server.people.set_role(ann_id, :lead)) fails e and e.kind is :forbidden
    expect ann.send(Server.people.set_disabled(bo_id, true)) fails e and e.kind is :forbidden
  })
}

test "a lead can disable another, even the first, but not themselves" with scenarios {
  play(() => {
    ((ann, ann_id), first) = (invited("ann", :lead), signed_in("lead"))
    _ = ann.send(Server.people.set_disabled(id_of(ann, "lead"), true))
    expect first.send(Server.people.list()) fails e and e.kind is :signed_out
    expect ann.send(Server.people.set_disabled(ann_id, true)) fails e and e.kind is :forbidden
    expect ann.send(Server.people.set_role(ann_id, :tutor)) fails e and e.kind is :forbidden
  })
}

test "a member can't be invited again or withdrawn, and a withdrawn link doesn't work"
    with scenarios {
  play(() => {
    (lead, (_, ann_id)) = (signed_in("lead"), invited("ann", :lead))
    before = lead.send(Server.people.list())
    expect lead.send(
      Server.people.invite("Amy", each("ann@example.com", "lead@example.com"), :tutor)
    ) fails _
    expect lead.send(Server.people.withdraw(ann_id)) fails _

    since = checkpoint()
    lead.send(Server.people.invite("bo", "bo@example.com", :tutor))
    code = mailed_code("bo", since)
    lead.send(Server.people.withdraw(id_of(lead, "bo")))
    expect anonymous().send(Server.reset.set_password(code, "a-password")) fails _
    expect lead.send(Server.people.list()) == before
  })
}

test "if two leads demote or disable each other at once, one is still a lead" with scenarios {
  is_disabling = each(false, true)
  play(() => {
    simulate(only: [], () => {
      (first, (cy, cy_id)) = (signed_in("lead"), invited("cy", :lead))
      (leads, ids) = ([copy first, cy], [cy_id, id_of(first, "lead")])
      replies = tasks.map_index(2, i => if is_disabling {
        leads[i].post_call(Server.people.set_disabled(ids[i], true))
      } else {
        leads[i].post_call(Server.people.set_role(ids[i], :tutor))
      })

      expect replies.count(reply => reply.status() == 200) == 1
      expect leads.count(it => it.post_call(Server.people.list()).status() == 200) == 1
    })
  })
}
