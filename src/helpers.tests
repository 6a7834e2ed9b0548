// What the scenes share, with one helper for each job. A helper that only one file needs stays
// there.
//
// `Server.FILE.NAME(…)` makes the call that the page would. A client's `send` sends it and returns
// the result, or fails as it would on the page. `post_call` returns the whole reply.
import calls { Edit }
import test_tabs { BrowserTab }
import server/scenarios {
  Checkpoint, TestClient, anonymous, as_user, becomes_true, checkpoint, last_as_reply,
}
import ./account
import ./people
import ./reset
import ./roles { Role }
import ./state { UserName }

// ## People
// The person `user` has the address `user`@example.com, and the password "a-password".

// The settings in `play` add a lead, who is `signed_in("lead")`.
pub fn signed_in(user: Str) -> TestClient {
  signing_in = Server.account.sign_in("{user}@example.com", "a-password")
  as_user(user).with_login(anonymous().post_call(signing_in))
}

pub fn sign_in_by_form(tab: BrowserTab, user: Str, password: Str) {
  tab.type("Email", "{user}@example.com")
  tab.type("Password", password)
  tab.click("Sign in")
}

// Returns someone who has accepted the lead's invitation. They're called `user`, unless they go on
// to take another `name`.
pub fn joined(user: Str, role: Role = :tutor, name: UserName? = none) -> TestClient {
  expect accepts(invite(signed_in("lead"), user, role))
  person = signed_in(user)
  if name is some(taken) { take_name(person, taken) }
  person
}

// Returns the code in the invitation's link.
pub fn invite(sender: TestClient, user: Str, role: Role = :tutor) -> Text {
  since = checkpoint()
  sender.send(Server.people.invite(user, "{user}@example.com", role))
  mailed_code(user, since)
}

// Returns the code that ends the link in the newest mail to them.
pub fn mailed_code(user: Str, since: Checkpoint) -> Text {
  to_them: Text = "MAIL {user}@example.com"
  expect becomes_true(20s, () => not since.outgoing_calls(to_them).is_empty())
  link = copy last_as_reply(since.outgoing_calls(to_them)).body.lines()[0]
  Text(link.cut('#').1 else panic("the mail begins with a link"))
}

// Tries a link, and returns whether it let its holder choose a password.
pub fn accepts(code: Str) -> Bool {
  anonymous().send(Server.reset.set_password(code, "a-password")) catch _ { return false }
  true
}

pub fn take_name(person: TestClient, name: UserName) {
  _ = person.send(Server.account.rename(Edit.of(person.send(Server.account.my_name()), name)))
}

pub fn id_of(lead: TestClient, user: Str) -> Text {
  everyone = lead.send(Server.people.list())
  copy (everyone.first_where(it => it.email == "{user}@example.com") else panic("not listed")).id
}

// Everyone who is listed under People.
pub fn users(lead: TestClient) -> List<Text> {
  lead.send(Server.people.list()).map(person => Text(person.email.cut('@').0))
}
