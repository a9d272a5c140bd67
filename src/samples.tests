// Short ways for tests to write changes, and the records that they lead to.
import time { Date }
import ./changes {
  Change, Closure, IdNumbers, Merge, Move, Nomination, Opening, Removal, Reopening, Unmerge,
}
import ./names { Grounds, Name }
import ./plans
import ./records { CloseReason, FileNumber, IdNumber, Nominee, Pensioner, Percent, Records }

pub fn open(file: FileNumber, village: Int = 1, name: Name = "Asha Devi") -> Change {
  pensioner = Pensioner { name, born_on: Date { year: 1950, month: 4, day: 2 } }
  :open(Opening { file, pensioner, village })
}

pub fn nominee(id_number: IdNumber, share: Percent) -> Nominee {
  Nominee { id_number, name: "Ravi", relation: "son", share }
}

pub fn nominate(file: FileNumber, id_number: IdNumber, share: Percent) -> Change {
  :add_nominee(Nomination { file, nominee: nominee(id_number, share) })
}

pub fn nominate_as(
  file: FileNumber,
  name: Name,
  relation: Name,
  id_number: IdNumber = "N1",
  share: Percent = 10,
) -> Change {
  :add_nominee(Nomination { file, nominee: Nominee { id_number, name, relation, share } })
}

pub fn remove(file: FileNumber, id_number: IdNumber) -> Change {
  :remove_nominee(Removal { file, id_number })
}

pub fn move(file: FileNumber, village: Int) -> Change { :move(Move { file, village }) }

pub fn merge(duplicate: FileNumber, survivor: FileNumber) -> Change {
  :merge(Merge { duplicate, survivor })
}

pub fn close(file: FileNumber, reason: CloseReason = :deceased) -> Change {
  :close(Closure { file, reason })
}

pub fn reopen(file: FileNumber, grounds: Grounds = "Seen in person") -> Change {
  :reopen(Reopening { file, grounds })
}

pub fn unmerge(duplicate: FileNumber, survivor: FileNumber, nominees: IdNumbers = []) -> Change {
  :unmerge(Unmerge { duplicate, survivor, nominees, grounds: "Two people" })
}

pub fn records_after(list: [Change], live: Records = Map()) -> Records {
  plans.applied(changes.plan_for(list, live), live) else panic("a new plan holds")
}
