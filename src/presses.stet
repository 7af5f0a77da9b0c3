// The presses that molds run in.
import error
import json { Json }
import sql { Row }
import server/db { Page, Tx }
import server/http { Created, SignedIn }
import server/row
import server/row_ids { Id }
import server/verbs { Verbs }
import ./access { Presses, Supervisor }
import ./fields { Name, Paging }

pub fn add_routes(edit router: http.Router<Text>) {
  router.read("GET /presses", list_presses)
  router.change("POST /presses", add_press)
  router.change("PATCH /presses/:id", rename_press)
}

data Press is Json, Row { id: Id<Presses>, name: Text }

fn list_presses(_: SignedIn<Text>, paging: Paging) -> Page<Press> {
  db.page<Press>(access.presses(), "id", paging.page())
}

data Named is Json { name: Name }

// If the database refuses a name, here or in a rename, the reply is a 409.
fn add_press(supervisor: Supervisor, edit tx: Tx, new: Named) -> Created<Press> {
  Created(
    row.required(
      tx.execute_one<Press>(
        "insert into {supervisor.presses()} (name) values ({new.name}) returning *"
      )
    )
  )
}

fn rename_press(supervisor: Supervisor, edit tx: Tx, id: Int, new: Named) -> Press {
  error.found(
    tx.execute_one<Press>(
      "update {supervisor.presses()} set name = {new.name} where id = {id} returning *"
    )
  )
}

// For a run or a job that names a press that isn't there.
pub fn unknown(id: Int) -> error.Error {
  error.new(422, "there's no press {id}", code: "unknown_press")
}
