import tasks
import test_tabs
import server/scenarios { checkpoint }
import ./helpers { accepts, id_of, invite, joined, mailed_code, signed_in }
import ./main { play }
import ./people

test "a lead invites another, makes them a tutor, and disables them" with scenarios, test_tabs {
  play(() => {
    (office, since) = (signed_in("lead").open_tab("/account"), checkpoint())
    office.click("People")
    office.type("Their name", "ann")
    office.type("Their email", "ann@example.com")
    office.type("Their role", "lead")
    office.click("Invite")
    expect accepts(mailed_code("ann", since))

    ann = signed_in("ann")
    expect ann.send(Server.people.list()).size == 2
    office.click("Make ann@example.com tutor")
    expect ann.send(Server.people.list()) fails e and e.kind is :forbidden
    office.click("Disable ann@example.com")
    expect ann.send(Server.people.list()) fails e and e.kind is :signed_out
  })
}

test "a tutor can't invite anyone, give a role or disable anyone" with scenarios {
  play(() => {
    (lead, ann, _) = (signed_in("lead"), joined("ann"), joined("bo"))
    (ann_id, bo_id) = (id_of(lead, "ann"), id_of(lead, "bo"))
    inviting = Server.people.invite("cy", "cy@example.com", :tutor)
    expect ann.send(inviting) fails e and e.kind is :forbidden
    expect ann.send(Server.people.set_role(ann_id, :lead)) fails e and e.kind is :forbidden
    expect ann.send(Server.people.set_disabled(bo_id, true)) fails e and e.kind is :forbidden
  })
}

test "a lead can disable another, even the first, but not themselves" with scenarios {
  play(() => {
    (ann, first) = (joined("ann", :lead), signed_in("lead"))
    ann_id = id_of(first, "ann")
    _ = ann.send(Server.people.set_disabled(id_of(ann, "lead"), true))
    expect first.send(Server.people.list()) fails e and e.kind is :signed_out
    expect ann.send(Server.people.set_disabled(ann_id, true)) fails e and e.kind is :forbidden
    expect ann.send(Server.people.set_role(ann_id, :tutor)) fails e and e.kind is :forbidden
  })
}

test "a member can't be invited again or withdrawn, and a withdrawn link doesn't work"
    with scenarios {
  play(() => {
    (lead, _) = (signed_in("lead"), joined("ann", :lead))
    before = lead.send(Server.people.list())
    expect lead.send(
      Server.people.invite("Amy", each("ann@example.com", "lead@example.com"), :tutor)
    ) fails _
    expect lead.send(Server.people.withdraw(id_of(lead, "ann"))) fails _

    code = invite(lead, "bo")
    lead.send(Server.people.withdraw(id_of(lead, "bo")))
    expect not accepts(code)
    expect lead.send(Server.people.list()) == before
  })
}

test "if two leads demote or disable each other at once, one is still a lead" with scenarios {
  is_disabling = each(false, true)
  play(() => {
    simulate(only: [], () => {
      (first, cy) = (signed_in("lead"), joined("cy", :lead))
      (leads, ids) = ([copy first, cy], [id_of(first, "cy"), id_of(first, "lead")])
      replies = tasks.map_index(2, i => if is_disabling {
        leads[i].post_call(Server.people.set_disabled(ids[i], true))
      } else {
        leads[i].post_call(Server.people.set_role(ids[i], :tutor))
      })

      expect replies.count(reply => reply.status() == 200) == 1
      expect leads.count(it => it.post_call(Server.people.list()).status() == 200) == 1
    })
  })
}
