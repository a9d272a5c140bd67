// The district's villages. One is never renamed or removed, so no proposal has to rely on it.
import error
import json { Json }
import sql { Row }
import server/db { Page, Tx }
import server/http { Created }
import server/owned
import server/row
import server/verbs { Verbs }
import ./access { Bearer, Clerk, Supervisor }
import ./names { NewName }

pub fn add_routes(edit router: http.Router<Bearer>) {
  router.query("GET /villages", list_villages)
  router.change("POST /villages", add_village)
}

data Village is Json, Row { id: Int, name: Text }

fn list_villages(_: Clerk, edit tx: Tx, paging: owned.Wanted<200>) -> Page<Village> {
  villages: sql.Rows<Village> = "select id, name from village"
  tx.page<Village>(villages, "id", paging.page())
}

data NewVillage is Json { name: NewName }
data Added is Json, Row { id: Int }

fn add_village(_: Supervisor, edit tx: Tx, new: NewVillage) -> Created<Added> {
  // No index can keep this rule, since Postgres can't make these keys, and an older database may
  // have two villages with the same one. Reading every name makes a rival's insert conflict.
  key = names.key(new.name)
  if tx.all<Text>("select name from village").any(name => names.key(name) == key) {
    fail error.conflict("a village has that name already", code: "name_taken")
  }

  Created(
    row.required(
      tx.execute_one<Added>("insert into village (name) values ({new.name}) returning id")
    )
  )
}

pub fn exists(edit tx: Tx, id: Int) -> Bool {
  tx.one<Int>("select id from village where id = {id}") is not none
}
