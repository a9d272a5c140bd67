import keys
import server/scenarios
import ./samples { close, nominate, open }
import ./scenes { database_accepts, propose, with_office }

with scenarios
with Keys, keys.KeyChecks = scenes.fake_keys()

test "the database refuses a write that breaks a rule, whoever sends it" {
  with_office(office => {
    _ = office.enact([open("A"), nominate("A", "N1", 60), open("B"), close("B")])
    _ = propose(office.clerk, [close("A")])

    expect not database_accepts(
      "update proposal set state = 'approved', decided_by = 1 where id = 2"
    )
    expect not database_accepts("update proposal set state = 'approved' where id = 2")
    expect not database_accepts("update proposal set author_id = 3 where id = 2")
    expect database_accepts("update proposal set state = 'rejected', decided_by = 2 where id = 2")
    expect not database_accepts(
      "update proposal set state = 'waiting', decided_by = null where id = 2"
    )

    expect not database_accepts("insert into nominee values ('A', 'N2', 'Mira', 'wife', 41)")
    expect database_accepts("insert into nominee values ('A', 'N2', 'Mira', 'wife', 40)")

    expect not database_accepts("update pension_file set close_reason = null where number = 'B'")
    expect database_accepts("update pension_file set village_id = 2 where number = 'A'")
  })
}
