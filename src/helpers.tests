// What the scenes share, with one helper for each job. A helper that only one file needs stays
// there.
//
// `Server.FILE.NAME(…)` makes the call that the page would. A client's `send` sends it and returns
// the result, or fails as it would on the page. `post_call` returns the whole reply.
import calls { CallError, Edit, ExportCall, Seen }
import test_tabs { BrowserTab, css }
import time
import server/scenarios {
  Checkpoint, TestClient, anonymous, as_user, becomes_true, checkpoint, last_as_reply,
}
import ../share/curriculum { Details, Lesson, QuickCheck, SkillId, SkillName, Strand }
import ../share/session { Mark, Session }
import ./account
import ./calendar
import ./people
import ./plan
import ./reports
import ./reset
import ./roles { Role }
import ./skills
import ./state { UserName }

// Returns the message that a call is refused with, or none if it's accepted.
pub fn refusal<T>(attempt: fn() -> T fails CallError) -> Text? {
  _ = attempt() catch e { return e.message }
  none
}

// ## People
// The person `user` has the address `user`@example.com, and the password "a-password".

// The settings in `play` add a lead, who is `signed_in("lead")`.
pub fn signed_in(user: Str) -> TestClient {
  signing_in = Server.account.sign_in("{user}@example.com", "a-password")
  as_user(user).with_login(anonymous().post_call(signing_in))
}

pub fn sign_in_by_form(tab: BrowserTab, user: Str, password: Str) {
  tab.type("Email", "{user}@example.com")
  tab.type("Password", password)
  tab.click("Sign in")
}

// Returns someone who has accepted the lead's invitation. They're called `user`, unless they go on
// to take another `name`.
pub fn joined(user: Str, role: Role = :tutor, name: UserName? = none) -> TestClient {
  expect accepts(invite(signed_in("lead"), user, role))
  person = signed_in(user)
  if name is some(taken) { take_name(person, taken) }
  person
}

// Returns the code in the invitation's link.
pub fn invite(sender: TestClient, user: Str, role: Role = :tutor) -> Text {
  since = checkpoint()
  sender.send(Server.people.invite(user, "{user}@example.com", role))
  mailed_code(user, since)
}

// Returns the code that ends the link in the newest mail to them.
pub fn mailed_code(user: Str, since: Checkpoint) -> Text {
  to_them: Text = "MAIL {user}@example.com"
  expect becomes_true(20s, () => not since.outgoing_calls(to_them).is_empty())
  link = copy last_as_reply(since.outgoing_calls(to_them)).body.lines()[0]
  Text(link.cut('#').1 else panic("the mail begins with a link"))
}

// Tries a link, and returns whether it let its holder choose a password.
pub fn accepts(code: Str) -> Bool {
  refusal(() => anonymous().send(Server.reset.set_password(code, "a-password"))) is none
}

pub fn take_name(person: TestClient, name: UserName) {
  _ = person.send(Server.account.rename(Edit.of(person.send(Server.account.my_name()), name)))
}

pub fn id_of(lead: TestClient, user: Str) -> Text {
  everyone = lead.send(Server.people.list())
  copy (everyone.first_where(it => it.email == "{user}@example.com") else panic("not listed")).id
}

// Everyone who is listed under People.
pub fn users(lead: TestClient) -> List<Text> {
  lead.send(Server.people.list()).map(person => Text(person.email.cut('@').0))
}

// ## Skills

pub fn new_skill(
  lead: TestClient,
  name: SkillName,
  strand: Strand,
  builds_on: [SkillId] = [],
) -> ignorable SkillId {
  id = lead.send(Server.skills.add(Details { name, strand }))
  for prerequisite in builds_on { lead.send(Server.skills.link(id, prerequisite)) }
  id
}

// Changes what's given, as a lead who is up to date would.
pub fn edit_skill(
  lead: TestClient,
  id: SkillId,
  name: SkillName? = none,
  strand: Strand? = none,
  quick_check: QuickCheck? = none,
  lesson: Lesson? = none,
) {
  saved = lead.send(Server.skills.one(id)).details
  edited = Details {
    name: name else saved.name,
    strand: strand else saved.strand,
    quick_check: quick_check else saved.quick_check,
    lesson: lesson else saved.lesson,
  }

  _ = lead.send(Server.skills.update(id, Edit.of(saved, edited)))
}

// The refusal of a name that this skill has.
pub fn taken_by(name: Str) -> Text { "There's already a skill called “{name}”." }

// ## Days
// A day is a number of days after the scene's today, in UTC, so -1 is yesterday. A scene starts on
// Monday, March 1, 2027, at 09:00.

pub fn day(number: Int) -> time.Date {
  time.date(Clock.now()).plus_days(number) else panic("that's a date")
}

// ## Reports

// What a report would say, for a test that needs the value itself.
pub fn session_on(
  topic: SkillId,
  shaky: [SkillId] = [],
  solid: [SkillId] = [],
  on_day: Int = 0,
) -> Session {
  var marks = Map.of(shaky, skill => (skill, Mark.shaky))
  for skill in solid { marks[skill] = :solid }
  Session { topic, day: day(on_day), marks }
}

// Files such a report so many `times`, and returns the ids.
pub fn report(
  tutor: TestClient,
  topic: SkillId,
  shaky: [SkillId] = [],
  solid: [SkillId] = [],
  on_day: Int = 0,
  times: Int = 1,
) -> ignorable List<Text> {
  held = session_on(topic, shaky: shaky, solid: solid, on_day: on_day)
  List.filled_by(times, _ => tutor.send(Server.reports.file(held)))
}

pub fn delete_report(person: TestClient, id: Text) {
  person.send(Server.reports.delete(Seen.of(person.send(Server.reports.one(id)).report)))
}

// ## The calendar

pub fn add_refreshers(lead: TestClient, id: SkillId, numbers: [Int]) {
  for number in numbers { lead.send(Server.calendar.add_refresher(id, day(number))) }
}

pub fn reschedule(lead: TestClient, id: SkillId, from: Int, to: Int) {
  lead.send(Server.calendar.move_refresher(id, day(from), day(to)))
}

pub fn refresher_days(person: TestClient, id: SkillId) -> List<Int> {
  person.send(Server.skills.one(id)).refresher_days.map(it => time.days_between(day(0), it))
}

// Sets, moves or clears a topic's start, as a lead who is up to date would.
pub fn start_on(lead: TestClient, id: SkillId, number: Int?) {
  _ = lead.send(starting(id, start_of(lead, id), number))
}

// The call for that, from a lead who last saw the start on the day `was`.
pub fn starting(id: SkillId, was: Int?, number: Int?) -> ExportCall<time.Date?> {
  Server.calendar.set_start(id, Edit.of(was.map(day), number.map(day)))
}

pub fn start_of(person: TestClient, id: SkillId) -> Int? {
  start = try person.send(Server.plan.whole()).starts.first_where(it => it.topic == id)
  time.days_between(day(0), start.day)
}

// ## Screens

// Chooses a skill in a field that searches for one.
pub fn pick(tab: BrowserTab, field: Str, name: Str) {
  tab.type(field, name)
  tab.click(css("[role=option]", text: name))
}

// Each row's name, its badges if it has any, and its sessions.
pub fn ranking_rows(tab: BrowserTab) -> List<Text> {
  List.filled_by(tab.count(css("tbody tr")), i => {
    tab.texts(css("tbody tr:nth-child({i + 1}) :is(a, .badge, .helped)")).join(" ")
  })
}

// The tooltip of each ribbon in the flows.
pub fn ribbons(tab: BrowserTab) -> List<Text> {
  List.filled_by(tab.count(css(".flows path")), i => {
    tab.attribute(css(".flows path:nth-child({i + 1})"), "data-tip") else ""
  })
}

// `part` is "ahead" or "past".
pub fn calendar_rows(tab: BrowserTab, part: Str = "ahead") -> List<Text> {
  days = tab.texts(css("#{part} time"))
  names = tab.texts(css("#{part} .entry"))
  List.filled_by(days.size, i => "{days[i]}: {names[i]}")
}

// At this width the screen doesn't scroll sideways, and text that can wrap isn't cut off. On a
// phone, no table scrolls either, each control is in sight, and the navigation bar is along the
// bottom. Whatever matches a selector in `parts` is on the screen, and holds nothing wider than
// itself.
pub fn expect_fit(tab: BrowserTab, width: Int, parts: List<Text> = [], can_wrap: Bool = true) {
  tab.resize(width, 800)
  (is_phone, place) = (width <= 390, "{tab.address()} at {width}")
  var frames: List<Text> = ["html"]
  if can_wrap { frames += ["main", "main p", "dialog"] }
  if can_wrap and is_phone { frames.push(":has(> table)") }
  frames.retain(it => tab.count(css(it)) > 0)
  too_wide = (frames + parts).filter(it => tab.overflows_horizontally(css(it)))
  expect too_wide.map(it => "{it} of {place}").is_empty()

  var in_sight = copy parts
  if is_phone { in_sight.push("button, select, input, [role=listbox]") }
  for selector in in_sight {
    boxes = tab.bounding_boxes(css(selector))
    out_of_sight = boxes.filter(box => box.x < 0.0 or box.x + box.width > F64(width))
    expect out_of_sight.map(box => "{selector} is {box.x} across {place}").is_empty()
  }

  if is_phone {
    bar = tab.bounding_box(css("header nav"))
    expect (bar.x, bar.width, bar.y + bar.height) == (0.0, F64(width), 800.0)
  }
}
