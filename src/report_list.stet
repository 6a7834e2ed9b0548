// The reports that a user may read, a page at a time.
import fields
import text_search
import time
import extra/data_table { Query, ServerPage }
import extra/text_order
import server/backend { User }
import ../share/session { Tracer }
import ./access { Filed }
import ./account
import ./state { State }

pub data ListedReport { id: Text, day: time.Date, topic: Text, roots: Text, tutor: Text }

pub ListedReport is fields.Fields

export query page(user: User, db: State, query: Query) -> ServerPage<ListedReport> {
  (tracer, words) = (Tracer(db.prerequisites()), query.search_words())
  var found = access.reports(db, user).map(filed => listed(db, user, tracer, filed))
  found.retain(report => {
    words.all(word => text_search.contains("{report.topic} {report.roots} {report.tutor}", word))
  })

  order = query.order("-day")
  match order.field {
    "topic" => text_order.sort_by(edit found, report => report.topic)
    "tutor" => text_order.sort_by(edit found, report => report.tutor)
    else => found.sort_by(report => report.day)
  }

  if order.is_descending { found.reverse() }
  query.page_of(found)
}

fn listed(db: State, user: User, tracer: Tracer, filed: Filed) -> ListedReport {
  var root_names = List<Text>()
  for root in tracer.roots(filed.session.marks) {
    root_names.push(access.skill(db, root).details.name)
  }

  ListedReport {
    id: filed.id,
    day: filed.session.day,
    topic: access.skill(db, filed.session.topic).details.name,
    roots: root_names.sorted().join(", "),
    tutor: if access.is_shown_tutors(user) { account.name_of(db, filed.tutor_id) } else { "" },
  }
}
