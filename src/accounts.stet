// The people who sign in.
import json { Json }
import sql { Row }
import server/db
import server/http { SignedIn }
import server/row
import server/row_ids { Id }
import server/verbs { Verbs }
import ./access { Accounts, Role }

pub fn add_routes(edit router: http.Router<Text>) { router.read("GET /me", show_caller) }

data Account is Json, Row { id: Id<Accounts>, name: Text, role: Role }

fn show_caller(user: SignedIn<Text>) -> Account {
  row.required(db.find<Account>(access.accounts(), access.account_id(user)))
}
