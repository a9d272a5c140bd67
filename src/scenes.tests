// Helpers for the tests that run the real server beside an empty database, on a simulated network
// and clock.
import json
import keys { FakeKeys }
import sql
import server/db { Db, Schema }
import server/scenarios { Reply, TestClient, as_user }
import server/test_db
import ./access { Role }
import ./changes { Change }
import ./database
import ./main

const admin_token: Str = "the admin's token for tests"

// The test database accepts any client, so its password is empty.
pub fn fake_keys() -> FakeKeys {
  FakeKeys.with_keys([("DATABASE_URL", "".bytes), ("ADMIN_TOKEN", admin_token.bytes)])
}

pub fn with_server(scene: fn()) { test_db.run(main.main, database.Migrations.steps, scene) }

pub fn with_token(name: Str, token: Str) -> TestClient {
  as_user(name).with_header("authorization", "Bearer {token}")
}

pub fn admin() -> TestClient { with_token("admin", admin_token) }

pub fn hire(name: Str, role: Str) -> TestClient {
  body = json.object().text("name", name).text("role", role).finish()
  with_token(name, admin().post("/accounts", body).text_at("token"))
}

// Replaces the account's token.
pub fn rehire(name: Str, account: Int) -> TestClient {
  with_token(name, admin().post("/accounts/{account}/token", "").text_at("token"))
}

pub fn revoke(account: Int) {
  expect admin().delete("/accounts/{account}/token").status() == 204
}

// The accounts of the office's three, and of the first person who's hired after them.
pub const clerk_id = 1
pub const officer_id = 2
pub const supervisor_id = 3
pub const newcomer_id = 4

pub data Office { clerk: TestClient, officer: TestClient, supervisor: TestClient }

// Also adds the villages 1, 2 and 3.
pub fn with_office(scene: fn(Office)) {
  with_server(() => {
    office = Office {
      clerk: hire("chand", "clerk"),
      officer: hire("omar", "officer"),
      supervisor: hire("sita", "supervisor"),
    }

    for name in ["Amlapur", "Belgaon", "Chikhli"] {
      expect office.supervisor.post("/villages", json.object().text("name", name).finish()).status()
        == 201
    }

    scene(office)
  })
}

pub fn try_to_propose(author: TestClient, list: [Change]) -> Reply {
  author.post("/proposals", json.object().put("changes", list).finish())
}

pub fn propose(author: TestClient, list: [Change]) -> Int {
  try_to_propose(author, list).int_at("id")
}

pub fn approve(officer: TestClient, id: Int, revision: Int = 1) -> Reply {
  officer.post("/proposals/{id}/approve", json.object().put("revision", revision).finish())
}

// The clerk proposes the changes, and whoever has that role approves them.
pub fn Office.enact(self, list: [Change], by: Role = :officer) -> Reply {
  approver = match by {
    :clerk => @clerk
    :officer => @officer
    :supervisor => @supervisor
  }

  reply = approve(approver, propose(@clerk, list))
  expect reply.status() == 200
  reply
}

pub fn Office.proposal(self, id: Int) -> Reply { @clerk.get("/proposals/{id}") }

pub fn Office.file(self, number: Str) -> Reply { @clerk.get("/files/{number}") }

// What blocks the item at this position in village 1's backlog, as JSON.
pub fn Office.blocked_by(self, at: Int) -> Text {
  @supervisor.get("/backlog/1").json_at("items.{at}.blocked_by")
}

// Sends statements straight to the database, in one transaction. If that's refused, returns the
// error's last word, which is the name of the rule or constraint that they broke.
pub fn rule_broken_by(statements: [sql.Statement]) -> Text? {
  with db.Pool = db.new_pool(), Db = test_db.of_scene() {
    db.transaction(tx => {
      for statement in statements { tx.must_change(statement) }
    }) catch e {
      detail: Text = "{e.detail()}"
      return detail.trim_suffix(")").cut_last(' ').1 else detail
    }
  }

  none
}

pub fn database_accepts(statement: sql.Statement) -> Bool { rule_broken_by([statement]) is none }

pub fn reject(officer: TestClient, id: Int, revision: Int = 1) -> Reply {
  body = json.object().put("revision", revision).put("note", "No certificate").finish()
  officer.post("/proposals/{id}/reject", body)
}

pub fn withdraw(author: TestClient, id: Int) -> Reply {
  author.post("/proposals/{id}/withdraw", "")
}

pub fn resubmit(author: TestClient, id: Int, list: [Change]) -> Reply {
  author.post("/proposals/{id}/resubmit", json.object().put("changes", list).finish())
}

pub fn hand_over(supervisor: TestClient, id: Int, to: Int) -> Reply {
  supervisor.post("/proposals/{id}/hand-over", json.object().put("to", to).finish())
}

// The value at this path in each of a page's items, as JSON.
pub fn column(page: Reply, path: Str) -> List<Text> {
  List.filled_by(page.int_at("items.size"), at => page.json_at("items.{at}.{path}"))
}

// Earlier builds, and how many migrations each had run.
pub table Build         | migrations: Int {
  before_duplicate_rule | 18  // It took error closures of survivors, and look-alike names.
  with_first_handovers  | 34  // Of a proposal's writers, it barred only the last from approving it.
}

// Runs the server on rows that an earlier build wrote. The office is the usual one, and its only
// village is 1, Amlapur.
pub fn with_old_office(rows: [Sql], build: Build = :before_duplicate_rule, scene: fn(Office)) {
  office: Sql = """
    insert into account (name, role)
    values ('chand', 'clerk'), ('omar', 'officer'), ('sita', 'supervisor');
    insert into village (name) values ('Amlapur')
    """
  test_db.run(
    main.main,
    database.Migrations.steps[..build.migrations],
    inserts: [office] + rows,
    () => {
      scene(Office {
        clerk: rehire("chand", clerk_id),
        officer: rehire("omar", officer_id),
        supervisor: rehire("sita", supervisor_id),
      })
    },
  )
}

// A reply's status, and its code and field if it has them, as in "409 file_closed at changes[0]".
pub fn refusal(reply: Reply) -> Text {
  body = json.parse(reply.body)
  var text = "{reply.status()}"
  if body.at("code").opt_text() is some(code) { text.add(" {code}") }
  if body.at("field").opt_text() is some(field) { text.add(" at {field}") }
  text
}

// A reply's status, and the state and revision of the proposal in it.
pub fn standing(reply: Reply) -> (Int, Text, Int) {
  (reply.status(), reply.text_at("state"), reply.int_at("revision"))
}
