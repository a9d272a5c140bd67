import keys
import sql
import server/db { Db }
import server/scenarios
import server/test_db
import ./samples { close, nominate, open }
import ./scenes { propose, with_office }

with scenarios
with Keys, keys.KeyChecks = scenes.fake_keys()

fn accepts(statement: sql.Statement) -> Bool {
  with db.Pool = db.new_pool(), Db = test_db.of_scene() {
    db.transaction(tx => tx.must_change(statement)) catch _ { return false }
  }

  true
}

test "the database refuses a write that breaks a rule, whoever sends it" {
  with_office(office => {
    _ = office.enact([open("A"), nominate("A", "N1", 60), open("B"), close("B")])
    _ = propose(office.clerk, [close("A")])

    expect not accepts("update proposal set state = 'approved', decided_by = 1 where id = 2")
    expect not accepts("update proposal set state = 'approved' where id = 2")
    expect not accepts("update proposal set author_id = 3 where id = 2")
    expect accepts("update proposal set state = 'rejected', decided_by = 2 where id = 2")
    expect not accepts("update proposal set state = 'waiting', decided_by = null where id = 2")

    expect not accepts("insert into nominee values ('A', 'N2', 'Mira', 'wife', 41)")
    expect accepts("insert into nominee values ('A', 'N2', 'Mira', 'wife', 40)")

    expect not accepts("update pension_file set close_reason = null where number = 'B'")
    expect accepts("update pension_file set village_id = 2 where number = 'A'")
  })
}
