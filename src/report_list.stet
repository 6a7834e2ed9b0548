// The reports that a user may read, a page at a time.
import fields
import text_search
import time
import extra/data_table { Query, ServerPage }
import extra/text_order
import server/backend { User }
import server/http
import server/members { Members }
import ../share/curriculum { SkillId }
import ../share/names { contained }
import ../share/session { Tracer }
import ./access { Filed }
import ./account
import ./people_order { sort_by_name_and_address }
import ./state { State, database }

// For a tutor, `tutor` and `tutor_email` are empty.
pub data ListedReport {
  id: Text,
  day: time.Date,
  topic: Text,
  roots: Text,
  tutor: Text,
  tutor_email: Text,
}

pub ListedReport is fields.Fields

// A query that takes `db` can't read the accounts.
export query page(user: User, request: http.Request, query: Query) -> ServerPage<ListedReport> {
  accounts = database.members()
  database.read(request, db => find_page(user, db, accounts, query))
}

fn find_page(user: User, db: State, accounts: Members, query: Query) -> ServerPage<ListedReport> {
  (tracer, words) = (Tracer(db.prerequisites()), query.search_words())

  // Getting a skill copies all of its refresher days, so that isn't done for each root.
  names = Map.of(db.skills.all().to_list(), ((id, skill)) => (id, contained(skill.details.name)))
  var found =
    access.reports(db, user).map(filed => listed(db, accounts, user, tracer, names, filed))
  found.retain(report => {
    words.all(word => {
      text_search.contains(
        "{report.topic} {report.roots} {report.tutor} {report.tutor_email}",
        word,
      )
    })
  })

  order = query.order("-day")
  match order.field {
    "topic" => text_order.sort_by(edit found, report => report.topic)
    "tutor" => sort_by_name_and_address(edit found, it => it.tutor, it => it.tutor_email)
    else => found.sort_by(report => report.day)
  }

  if order.is_descending { found.reverse() }
  query.page_of(found)
}

fn listed(
  db: State,
  accounts: Members,
  user: User,
  tracer: Tracer,
  names: Map<SkillId, Text>,
  filed: Filed,
) -> ListedReport {
  var root_names = List<Text>()
  for root in tracer.roots(filed.session.marks) { root_names.push(names[root]) }

  ListedReport {
    id: filed.id,
    day: filed.session.day,
    topic: names[filed.session.topic],
    roots: root_names.sorted().join(", "),
    tutor: if access.is_shown_tutors(user) { account.name_of(db, filed.tutor_id) } else { "" },
    tutor_email: access.tutor_email(accounts, user, filed) else "",
  }
}
