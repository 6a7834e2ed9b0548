// What becomes of a lead's invitations once that lead is disabled or made a tutor.
import test_tabs { css }
import server/scenarios { TestClient, anonymous, checkpoint, kill, start }
import ./account { mailed_code, signed_in }
import ./main { play }
import ./people { invited }
import ./reset
import ./roles { Role }

with scenarios

// Returns the code in the invitation's link.
fn invite(sender: TestClient, name: Str, role: Role = :tutor) -> Text {
  since = checkpoint()
  sender.send(Server.people.invite(name, "{name}@example.com", role))
  mailed_code(name, since)
}

// Tries a link, and returns whether it let its holder choose a password.
fn accepts(code: Str) -> Bool {
  anonymous().send(Server.reset.set_password(code, "a-password")) catch _ { return false }
  true
}

fn listed(lead: TestClient) -> List<Text> {
  lead.send(Server.people.list()).map(person => Text(person.email.cut('@').0))
}

fn is_mailed_a_reset(name: Str) -> Bool {
  scenarios.wait(11m)  // Nobody is mailed twice in ten minutes.
  since = checkpoint()
  anonymous().send(Server.reset.send_link("{name}@example.com"))
  scenarios.wait(20s)
  not since.outgoing_calls("MAIL {name}@example.com").is_empty()
}

test "disabling a lead ends their invitations for good, and nobody else's" with test_tabs {
  play(() => {
    (lead, (b, b_id)) = (signed_in("lead"), invited("b", :lead))
    (to_c, to_d, to_e) = (invite(b, "c", :lead), invite(b, "d"), invite(lead, "e"))
    tab = lead.open_tab("/people")
    tab.click("Disable b@example.com")
    notices = tab.texts(css(".alert"))
    tab.close()

    if each(false, true) {
      kill()
      start([])
    }

    if each(false, true) { lead.send(Server.people.set_disabled(b_id, false)) }
    expect not accepts(to_c) and not accepts(to_d)
    expect notices == ["These invitations were withdrawn: c@example.com, d@example.com"]
    expect not is_mailed_a_reset("c")
    expect listed(lead) == ["lead", "b", "e"]
    expect accepts(to_e) and is_mailed_a_reset("e")

    to_d_again = invite(lead, "d")
    expect not accepts(to_d) and accepts(to_d_again)
  })
}

test "making a lead a tutor ends the invitations that haven't been accepted" with test_tabs {
  play(() => {
    (lead, (b, _)) = (signed_in("lead"), invited("b", :lead))
    to_c = invite(b, "c")
    expect accepts(invite(b, "d"))
    tab = lead.open_tab("/people")
    tab.click("Make b@example.com tutor")
    tab.click("Make b@example.com lead")
    expect not accepts(to_c) and listed(lead) == ["lead", "b", "d"]
    expect tab.texts(css(".alert")) == ["This invitation was withdrawn: c@example.com"]
    expect signed_in("d").send(Server.account.my_name()) == "d"
  })
}

test "an invitation belongs to whoever sent it last" with test_tabs {
  is_last_from_b = each(false, true)
  play(() => {
    (lead, (b, _)) = (signed_in("lead"), invited("b", :lead))
    _ = invite(if is_last_from_b { lead } else { b }, "c")
    latest = invite(if is_last_from_b { b } else { lead }, "c")
    tab = lead.open_tab("/people")
    tab.click("Disable b@example.com")
    expect accepts(latest) == not is_last_from_b
    expect tab.count(css(".alert")) == if is_last_from_b { 1 } else { 0 }
  })
}
