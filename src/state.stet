// What the server saves, and the rules that every change has to follow. Rows are held in memory,
// and each change is synced to a log on disk before the reply is sent.
import time
import unicode
import server/members
import server/private_rows { Private }
import server/saved_state
import server/store
import ../share/chains
import ../share/curriculum { Details, SkillId, max_refresher_days, max_skills }
import ../share/prerequisites { Prerequisites }
import ../share/session { Session }
import ./roles { Role }
import ./saved_links

pub type UserName = Text
  where not it.is_blank() and it.char_count() <= 100, "Enter a name of up to 100 characters."

// A retired skill isn't offered for new reports, but keeps its links and its history.
pub data Skill {
  details: Details,
  builds_on: List<SkillId> = [],
  is_retired: Bool = false,
  refresher_days: List<time.Date> = [],  // The earliest comes first.
  start_day: time.Date? = none,          // It stays if the skill stops being a topic.
}

pub Skill is store.Row {
  version = 2

  fn upgrade(take old: SkillV1) -> Skill {
    Skill {
      details: old.details,
      builds_on: old.builds_on,
      is_retired: old.is_retired,
      refresher_days: if old.refresher_day is some(day) { [day] } else { [] },
    }
  }
}

// A skill as it was saved when it could have only one refresher.
data SkillV1 {
  details: Details,
  builds_on: List<SkillId> = [],
  is_retired: Bool = false,
  refresher_day: time.Date? = none,
}

pub SkillV1 is store.Row

// Two skills' names are the same if they differ only in case and in their white space.
pub fn name_key(name: Str) -> Text { unicode.words(unicode.name_key(name)).join(" ") }

// This isn't unique, since an older map may have two names that differ only in their spaces.
pub data SkillIndexes { name: store.Index<Text> }

pub SkillIndexes is store.Indexes<SkillId, Skill> {
  fn add_keys(edit self, _id: SkillId, skill: Skill) { @name.add(name_key(skill.details.name)) }
}

pub type Skills = store.Table<SkillId, Skill, store.InMemory, SkillIndexes>

pub data SavedSession { session: Session }

// A report can't name a student, since its topic, its day and its ticks are all that there is to
// it. This stops being true if it gains a field, or a mark that holds something.
pub proof fn report_says_nothing_else(a: SavedSession, b: SavedSession) {
  require Int(a.session.topic) == Int(b.session.topic)
  require a.session.day.day_number() == b.session.day.day_number()
  require every skill: SkillId {
    (a.session.marks.get(skill) == :shaky) == (b.session.marks.get(skill) == :shaky)
      and (a.session.marks.get(skill) == :solid) == (b.session.marks.get(skill) == :solid)
  }

  claim a == b
}

// Its owner is the tutor who filed it. access.stet says who may look inside.
pub type Report = Private<SavedSession>

pub data ReportIndexes { tutor: store.Index<Text> }

pub ReportIndexes is store.Indexes<Text, Report> {
  fn add_keys(edit self, _id: Text, report: Report) { @tutor.add(report.owner) }
}

// The lead who last invited someone. The row stays once they've accepted, and an invitation that
// was saved before senders were has none.
pub data Inviter { lead_id: Text }

pub data InviterIndexes { lead: store.Index<Text> }

pub InviterIndexes is store.Indexes<Text, Inviter> {
  fn add_keys(edit self, _invitee_id: Text, inviter: Inviter) { @lead.add(inviter.lead_id) }
}

pub type State {
  pub names: store.Table<Text, UserName> = store.Table(),  // by user id
  pub skills: store.Table<SkillId, Skill, store.InMemory, SkillIndexes> = store.Table(),
  pub reports: store.Table<Text, Report, store.InMemory, ReportIndexes> = store.Table(),  // by id

  // by the invitee's id
  pub inviters: store.Table<Text, Inviter, store.InMemory, InviterIndexes> = store.Table(),
}

pub State is store.Tables

pub const database = saved_state.Database<State>.new()

// Users sign in with an email address that they've shown is theirs. Their session is in a cookie.
pub const store_options: saved_state.Options = saved_state.Options {
  members: members.Options {
    token_transport: :cookie,
    names: :confirmed_emails,
    top_role: Role.lead.rank(),  // So that a lead who leaves can be removed by another.
  },
}

pub State is saved_state.Stored {
  keeps_members = true
  keeps_jobs = true
  staff_role = Role.lead.rank()

  // This runs after every change, and if a rule is broken, nothing is saved. Each `proved require`
  // has the prover show that no mutation ever gets that far.
  fn rules(before: State, after: State, edit tx: saved_state.Tx) {
    State { names, skills, reports, inviters } = after
    is_lead = tx.role >= Role.lead.rank()

    only_own_name = names.all_changes(before.names, (member_id, _, _) => member_id == tx.user_id)
    tx.guard_rule("only a lead can set someone else's name", is_lead or only_own_name)

    // The accounts have no `before`, so this looks at each lead who has invited anyone.
    inviters_are_leads = after.inviting_leads().all(id => {
      tx.members.get(id) is some(lead) and roles.is_lead(lead.role) and not lead.disabled
    })

    tx.guard_rule("an invitation's sender is still a lead", inviters_are_leads)

    none_forgotten = inviters.all_changes(before.inviters, (invitee_id, _, inviter) => {
      inviter is not none or tx.members.get(invitee_id)?.invited != true
    })

    tx.guard_rule("an open invitation keeps its sender", none_forgotten)

    map_is_untouched = skills.all_changes(before.skills, (_, _, _) => false)
    kept_map = tx.keeps_rule("only a lead can change the skill map", is_lead or map_is_untouched)
    proved require kept_map

    all_remain = skills.all_changes(before.skills, (_, _, skill) => skill is not none)
    kept_skills = tx.keeps_rule("a skill is never removed", all_remain)
    proved require kept_skills

    new_names_are_free = skills.all_changes(before.skills, (id, old_skill, new_skill) => {
      name = new_skill?.details.name else return true
      old_skill?.details.name == name
        or skills.all_with_key(it => it.name, name_key(name)).keys().all(holder => holder == id)
    })

    kept_names = tx.keeps_rule("a skill is never given another's name", new_names_are_free)
    proved require kept_names

    // `invariants` would stop a circle from being saved, and this says that it never has to.
    if not tx.skips_proof {
      proved require if saved_links.have_no_circle(before) { saved_links.have_no_circle(after) }
    }

    in_own_name = reports.all_changes(before.reports, (_, old_report, new_report) => {
      report = new_report else return true
      report.owner == tx.user_id and (old_report is none or old_report?.owner == tx.user_id)
    })

    kept_authors =
      tx.keeps_rule("a report is only written or changed by its own tutor", in_own_name)
    proved require kept_authors

    only_own_reports = reports.all_old_rows(before.reports, report => report.owner == tx.user_id)
    kept_reports =
      tx.keeps_rule("only a lead can delete someone else's report", is_lead or only_own_reports)
    proved require kept_reports
  }

  // These run after every change too, and a new release tests them on the rows that it starts with.
  fn invariants(before: State, after: State, edit checks: saved_state.Checks) {
    State { skills, reports, .. } = after

    // A release starts with an empty `before`. It won't start on a circle, and `rules` proves that
    // no change makes one.
    starts_well = before.skills.size() > 0 or after.has_no_circle()
    checks.guard_rule("the map that the server starts with has no circle", starts_well)
    proved require if saved_links.have_no_circle(before) and checks.have_passed() {
      saved_links.have_no_circle(after)
    }

    links_lead_somewhere = skills.all_new_values(
      before.skills,
      skill => skill.builds_on,
      ids => ids.all(id => skills.has(id)),
    )
    checks.guard_rule("a skill only builds on skills that exist", links_lead_somewhere)

    // A new circle has to pass through a skill whose links have changed.
    no_circle = skills.all_changes(before.skills, (id, _, _) => {
      not after.prerequisites().beneath(id).has(id)
    })

    checks.guard_rule("no skill builds on itself, however indirectly", no_circle)

    days_are_in_order = skills.all_new_values(
      before.skills,
      skill => skill.refresher_days,
      days => days.size <= max_refresher_days and days == Set.of(days).keys().sorted(),
    )
    checks.guard_rule(
      "a skill has up to 100 refresher days, each once and in order",
      days_are_in_order,
    )

    reports_make_sense = reports.all_changes(before.reports, (_, _, new_report) => {
      report = new_report else return true
      filed = report.read(private_rows.read_as(report.owner))?.session else return false
      skills.has(filed.topic) and filed.marks.all((id, _) => skills.has(id) and id != filed.topic)
    })

    checks.guard_rule(
      "a report is about skills that exist, and doesn't tick its topic",
      reports_make_sense,
    )
  }
}

// This runs after every change, so it skips from one lead to the next and doesn't read every row.
fn State.inviting_leads(self) -> List<Text> {
  var ids = List<Text>()
  while @inviters.all_by(it => it.lead).after(ids.last()).limit(1).values() is [next] {
    ids.push(next.lead_id)
  }

  ids
}

pub fn State.prerequisites(self) -> Prerequisites {
  // The check for circles, the refusal of a link and all the tracing read the map through this.
  claim saved_links.match_map(self, result)

  var map = Prerequisites {}
  for row in @skills.all() { map.builds_on[row.key()] = row.value().builds_on }
  map
}

fn State.has_no_circle(self) -> Bool {
  claim result == saved_links.have_no_circle(self)

  map = @prerequisites()
  proof saved_links.agree_on_circles(self, map)
  for id in 1..max_skills + 1 {
    invariant every done: SkillId { done >= id or not chains.rests_on(map, done, done) }

    if map.beneath(id).has(id) { return false }
  }

  true
}
