// The people that the first screen offers under "Filed by".
import server/backend { User }
import server/http
import server/members { Members }
import ./access
import ./account
import ./people_order { sort_by_name_and_address }
import ./state { State, database }

pub data Filer { key id: Text, name: Text, email: Text }

// A query that takes `db` can't read the accounts.
export query list(user: User, request: http.Request, chosen: Text?) -> List<Filer> {
  accounts = database.members()
  database.read(request, db => listed(user, db, accounts, chosen))
}

pub fn listed(user: User, db: State, accounts: Members, chosen: Text?) -> List<Filer> {
  var filers = access.filer_ids(db, user, chosen).map(id => Filer {
    id,
    name: account.name_of(db, id),
    email: accounts.get(id)?.name else panic("an account's name goes when it does"),
  })

  sort_by_name_and_address(edit filers, filer => filer.name, filer => filer.email)
  filers
}
