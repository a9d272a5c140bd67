// The admin adds accounts, and hands out their tokens. Supervisors may list them too.
import json { Json }
import sql { Row }
import server/auth
import server/db { Page, Tx }
import server/http
import server/owned
import server/row
import server/verbs { Verbs }
import ./access { AccountId, AccountReader, Admin, Bearer, Role }
import ./names { NewName }

pub fn add_routes(edit router: http.Router<Bearer>) {
  router.query("GET /accounts", list_accounts)

  // A token is never stored, so a repeat can't be sent the same one. It gets 409, or a new one.
  router.change("POST /accounts", add_account)
  router.change("POST /accounts/:id/token", replace_token, key: :ignored)
  router.change("DELETE /accounts/:id/token", revoke_token, key: :ignored)
}

data Account is Json, Row { id: Int, name: Text, role: Role, has_token: Bool }

fn list_accounts(_: AccountReader, edit tx: Tx, paging: owned.Wanted<200>) -> Page<Account> {
  rows: sql.Rows<Account> =
    "select id, name, role, token_hash is not null as has_token from account"
  tx.page<Account>(rows, "id", paging.page())
}

// Returns none if there's no such account.
pub fn has_token(edit tx: Tx, id: AccountId) -> Bool? {
  tx.one<Bool>("select token_hash is not null from account where id = {id}")
}

data NewAccount is Json { name: NewName, role: Role }

fn add_account(_: Admin, edit tx: Tx, new: NewAccount) -> http.Response {
  token = auth.new_token()
  id = row.required(tx.execute_one<Int>("""
    insert into account (name, role, token_hash)
    values ({new.name}, {new.role}, {token.hash}) returning id
    """))
  http.json(201, json.object().put("id", id).finish()).with_token("token", token)
}

fn replace_token(_: Admin, edit tx: Tx, id: Int) -> http.Response {
  token = auth.new_token()
  tx.must_change("update account set token_hash = {token.hash} where id = {id}")
  http.json_with_token(201, "token", token)
}

// The account stays, since its proposals and approvals name it.
fn revoke_token(_: Admin, edit tx: Tx, id: Int) {
  tx.must_change("update account set token_hash = null where id = {id}")
}
