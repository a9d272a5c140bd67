import keys
import server/scenarios
import ./samples { close, merge, nominate, open, remove }
import ./scenes { database_accepts, propose, rule_broken_by, with_office }

with scenarios
with Keys, keys.KeyChecks = scenes.fake_keys()

test "the database refuses a write that breaks a rule, whoever sends it" {
  with_office(office => {
    _ = office.enact([open("A"), nominate("A", "N1", 60), open("B"), close("B")])
    _ = propose(office.clerk, [close("A")])

    expect rule_broken_by(["update proposal set state = 'approved', decided_by = 1 where id = 2"])
      == "decided_by_another"
    expect rule_broken_by(["update proposal set state = 'approved' where id = 2"])
      == "decided_by_someone"
    expect rule_broken_by(["update proposal set author_id = 3 where id = 2"])
      == "decisions_are_final"
    expect database_accepts("update proposal set state = 'rejected', decided_by = 2 where id = 2")
    expect rule_broken_by(["update proposal set state = 'waiting', decided_by = null where id = 2"])
      == "decisions_are_final"

    expect rule_broken_by(["insert into nominee values ('A', 'N2', 'Mira', 'wife', 41)"])
      == "shares_fit"
    expect database_accepts("insert into nominee values ('A', 'N2', 'Mira', 'wife', 40)")

    expect rule_broken_by(["update pension_file set close_reason = null where number = 'B'"])
      == "only_open_files_change"
    expect database_accepts("update pension_file set village_id = 2 where number = 'A'")
  })
}

test "the database keeps a closed or merged file as it is, with its nominees" {
  with_office(office => {
    _ = office.enact([
      open("OPEN"),
      nominate("OPEN", "N1", 10),
      open("CLOSED"),
      nominate("CLOSED", "N2", 10),
      open("MERGED"),
    ])

    // The approval that ends a file may still change its nominees.
    _ = office.enact([
      remove("CLOSED", "N2"),
      nominate("CLOSED", "N3", 10),
      close("CLOSED"),
      nominate("MERGED", "N4", 10),
      merge("MERGED", "OPEN"),
    ])
    _ = office.enact([open("EMPTY"), close("EMPTY")])

    for file in ["CLOSED", "MERGED", "EMPTY"] {
      expect rule_broken_by(["insert into nominee values ({file}, 'N9', 'Mira', 'wife', 1)"])
        == "only_open_files_change_nominees"
      expect rule_broken_by(["update nominee set file_number = {file} where id_number = 'N1'"])
        == "only_open_files_change_nominees"
      expect rule_broken_by(["update pension_file set village_id = 2 where number = {file}"])
        == "only_open_files_change"
    }

    for file in ["MERGED", "EMPTY"] {
      expect rule_broken_by(["delete from pension_file where number = {file}"]) == "files_are_kept"
    }

    // Writing the file's row too doesn't pass for closing it.
    expect rule_broken_by([
      "update pension_file set name = name where number = 'CLOSED'",
      "delete from nominee where id_number = 'N3'",
    ]) == "only_open_files_change"

    expect rule_broken_by(["update nominee set share = 20 where id_number = 'N3'"])
      == "only_open_files_change_nominees"
    expect rule_broken_by(["update nominee set file_number = 'OPEN' where id_number = 'N3'"])
      == "only_open_files_change_nominees"
    expect rule_broken_by(["delete from nominee where id_number = 'N3'"])
      == "only_open_files_change_nominees"
    expect office.file("CLOSED").text_at("nominees.0.id_number") == "N3"

    expect database_accepts("insert into nominee values ('OPEN', 'N9', 'Mira', 'wife', 1)")
    expect database_accepts("update nominee set share = 20 where id_number = 'N1'")
    expect database_accepts("delete from nominee where id_number = 'N1'")
  })
}

test "the database never frees a file's number" {
  with_office(office => {
    _ = office.enact([open("A")])
    expect rule_broken_by(["delete from pension_file where number = 'A'"]) == "files_are_kept"
    expect rule_broken_by(["update pension_file set number = 'B' where number = 'A'"])
      == "files_keep_their_numbers"
  })
}
