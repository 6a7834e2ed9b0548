// What becomes of a lead's invitations once that lead is disabled or made a tutor.
import calls
import tasks
import test_tabs { css }
import server/scenarios { TestClient, anonymous, checkpoint, kill, start }
import ./account
import ./helpers { accepts, id_of, invite, joined, signed_in, users }
import ./main { play }
import ./people
import ./reset
import ./roles { Role }

with scenarios

fn is_mailed_a_reset(name: Str) -> Bool {
  scenarios.wait(11m)  // Nobody is mailed twice in ten minutes.
  since = checkpoint()
  anonymous().send(Server.reset.send_link("{name}@example.com"))
  scenarios.wait(20s)
  not since.outgoing_calls("MAIL {name}@example.com").is_empty()
}

test "disabling a lead ends their invitations for good, and nobody else's" with test_tabs {
  play(() => {
    (lead, b) = (signed_in("lead"), joined("b", :lead))
    (to_c, to_d, to_e) = (invite(b, "c", :lead), invite(b, "d"), invite(lead, "e"))
    tab = lead.open_tab("/people")
    tab.click("Disable b@example.com")
    notices = tab.texts(css(".alert"))
    tab.close()

    if each(false, true) {
      kill()
      start([])
    }

    if each(false, true) {
      _ = lead.send(Server.people.set_disabled(id_of(lead, "b"), false))
    }

    expect not accepts(to_c) and not accepts(to_d)
    expect notices == ["These invitations were withdrawn: c@example.com, d@example.com"]
    expect not is_mailed_a_reset("c")
    expect users(lead) == ["lead", "b", "e"]
    expect accepts(to_e) and is_mailed_a_reset("e")

    to_d_again = invite(lead, "d")
    expect not accepts(to_d) and accepts(to_d_again)
  })
}

test "making a lead a tutor ends the invitations that haven't been accepted" with test_tabs {
  play(() => {
    (lead, b) = (signed_in("lead"), joined("b", :lead))
    to_c = invite(b, "c")
    expect accepts(invite(b, "d"))
    tab = lead.open_tab("/people")
    tab.click("Make b@example.com tutor")
    tab.click("Make b@example.com lead")
    expect not accepts(to_c) and users(lead) == ["lead", "b", "d"]
    expect tab.texts(css(".alert")) == ["This invitation was withdrawn: c@example.com"]
    expect signed_in("d").send(Server.account.my_name()) == "d"
  })
}

test "an invitation belongs to whoever sent it last" with test_tabs {
  is_last_from_b = each(false, true)
  play(() => {
    (lead, b) = (signed_in("lead"), joined("b", :lead))
    _ = invite(if is_last_from_b { lead } else { b }, "c")
    latest = invite(if is_last_from_b { b } else { lead }, "c")
    tab = lead.open_tab("/people")
    tab.click("Disable b@example.com")
    expect accepts(latest) == not is_last_from_b
    expect tab.count(css(".alert")) == if is_last_from_b { 1 } else { 0 }
  })
}

test "an invitation that has expired or been disabled is withdrawn too, which frees its address" {
  play(() => {
    (lead, b) = (signed_in("lead"), joined("b", :lead))
    _ = invite(b, "c")
    if each(false, true) {
      scenarios.wait(scenarios.day * 8)
    } else {
      _ = lead.send(Server.people.set_disabled(id_of(lead, "c"), true))
    }

    expect lead.send(Server.people.set_disabled(id_of(lead, "b"), true)) == ["c@example.com"]
    expect accepts(invite(lead, "c"))
  })
}

test "the lead is told what was withdrawn even if the reply is lost, until they're removed too"
    with test_tabs {
  play(() => {
    (lead, a, b) = (signed_in("lead"), joined("a", :lead), joined("b", :lead))
    _ = invite(b, "c")
    tab = a.open_tab("/people")
    tab.set_network(:lost_reply(1))
    tab.click("Disable b@example.com")
    test_tabs.wait(1m)
    expect tab.texts(css(".alert")) == ["This invitation was withdrawn: c@example.com"]

    _ = lead.send(Server.people.set_role(id_of(lead, "a"), :tutor))
    expect test_tabs.becomes_true(15s, () => not tab.screen().contains("c@example.com"))
  })
}

test "an invitation that's sent or accepted as its sender is removed is either in time or gone" {
  set_time_limit(3m)
  is_disabling = each(false, true)
  play(() => {
    simulate(only: [], () => {
      (lead, b) = (signed_in("lead"), joined("b", :lead))
      (b_id, to_c) = (id_of(lead, "b"), invite(b, "c", :lead))
      replies = tasks.map_index(3, i => match i {
        0 => anonymous().post_call(Server.reset.set_password(to_c, "a-password"))
        1 => b.post_call(Server.people.invite("d", "d@example.com", :lead))
        _ if is_disabling => lead.post_call(Server.people.set_disabled(b_id, true))
        else => lead.post_call(Server.people.set_role(b_id, :tutor))
      })

      (has_joined, was_sent) = (replies[0].status() == 200, replies[1].status() == 200)
      expect replies[2].status() == 200 and replies.all(reply => reply.status() < 500)
      expect replies[2].contains("c@example.com") == not has_joined
      expect replies[2].contains("d@example.com") == was_sent
      expect users(lead) == if has_joined { ["lead", "b", "c"] } else { ["lead", "b"] }
    })
  })
}

type Who = a | b | c | d

// The first lead does whatever has no sender.
type Step =
  | invite(sender: Who?, invitee: Who, role: Role)
  | accept(Who)
  | withdraw(Who)
  | set_disabled(Who, is_disabled: Bool)
  | set_role(Who, role: Role)
  | restart

type Steps = List<Step> where 10 <= it.size <= 30

// `sender` is none once they've accepted, and `code` is none if they have no link that should work.
data Account { role: Role, is_disabled: Bool = false, sender: Text? = none, code: Text? = none }

// A plain list of the accounts by name, beside the server's. `codes` has every link ever mailed.
data Model { lead: TestClient, accounts: Map<Text, Account> = Map(), codes: List<Text> = [] }

fn Model.is_lead(self, name: Str) -> Bool {
  @accounts.get(name) is some(it) and it.role is :lead and not it.is_disabled and it.sender is none
}

// A step that its people are in no position to take is skipped.
fn Model.take_step(edit self, step: Step) {
  match step {
    :invite(sender, invitee, role) => @invite(sender?.name else "lead", invitee.name, role)
    :accept(who) => if edit @accounts.get(who.name) is some(it) and it.code.take() is some(code) {
      expect accepts(code)
      it.sender = none
    }
    :withdraw(who) => if @accounts.get(who.name)?.sender is not none {
      @lead.send(Server.people.withdraw(id_of(@lead, who.name)))
      @accounts.retain((name, _) => name != who.name)
    }
    :set_disabled(who, is_disabled) => if edit @accounts.get(who.name) is some(it) {
      it.is_disabled = is_disabled
      if is_disabled { it.code = none }
      @expect_withdrawn(Server.people.set_disabled(id_of(@lead, who.name), is_disabled))
    }
    :set_role(who, role) => if edit @accounts.get(who.name) is some(it) and it.role != role {
      it.role = role
      @expect_withdrawn(Server.people.set_role(id_of(@lead, who.name), role))
    }
    :restart => {
      kill()
      start([])
    }
  }
}

fn Model.invite(edit self, sender: Str, invitee: Str, role: Role) {
  is_taken = @accounts.get(invitee) is some(it) and (it.sender is none or it.is_disabled)
  if is_taken or not @is_lead(sender) { return }
  code = invite(signed_in(sender), invitee, role)
  @codes.push(code)
  @accounts[invitee] = Account { role, sender, code }
}

// Makes the call, which should withdraw every invitation whose sender is no longer a lead.
fn Model.expect_withdrawn<T: Owned>(edit self, call: calls.ExportCall<T>) {
  reply = @lead.post_call(call)
  expect reply.status() == 200
  for name, it in copy @accounts {
    is_orphan = it.sender is some(sender) and not @is_lead(sender)
    if is_orphan { @accounts.retain((other, _) => other != name) }
    expect users(@lead).has(name) == not is_orphan
    expect reply.contains("{name}@example.com") == is_orphan
  }
}

test "whatever is done to whom, an invitation lasts only while its last sender stays a lead" (
  steps: Steps,
) {
  set_time_limit(3m)
  play(() => {
    var model = Model { lead: signed_in("lead") }
    model.accounts["lead"] = Account { role: :lead }
    opening: List<Step> = [
      :invite(none, :a, :lead), :accept(:a), :invite(some(:a), :b, :lead), :accept(:b),
      :invite(some(:a), :c, :lead), :invite(some(:b), :d, :tutor),
    ]

    for step in opening + steps {
      model.take_step(step)
      expect users(model.lead) == model.accounts.keys()
    }

    for code in model.codes {
      expect accepts(code) == model.accounts.any((_, it) => it.code == code)
    }
  })
}
