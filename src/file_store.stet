// Keeps the live records in their tables.
import sql { Row }
import server/db { Tx }
import ./records {
  BirthDate, CloseReason, FileNumber, Nominee, Pensioner, Records, Slot, Status, VillageId,
}
import ./names { Name }

data FileRow is Row {
  number: FileNumber,
  name: Name,
  born_on: BirthDate,
  village_id: VillageId,
  close_reason: CloseReason?,
  merged_into: FileNumber?,
}

data NomineeRow is Row { file_number: FileNumber, nominee: Nominee }

fn FileRow.status(self) -> Status {
  if @merged_into is some(survivor) { return :merged_into(survivor) }
  if @close_reason is some(reason) { :closed(reason) } else { :open }
}

// Returns those of these files that exist, and any that they were merged into.
pub fn load(edit tx: Tx, numbers: [FileNumber]) -> Records {
  files = tx.all<FileRow>("""
    select * from pension_file where number = any(
      {numbers}::text[] || array(select merged_into from pension_file where number = any({numbers})))
    """)
  rows = tx.all<NomineeRow>("""
    select * from nominee where file_number = any({files.map(file => copy file.number)})
    order by id_number collate "C"
    """)

  var nominees = Map<FileNumber, List<Nominee>>()
  for row in take rows {
    nominees.get_or_insert(row.file_number, []).push(row.nominee)
  }

  var live: Records = Map()
  for row in files {
    file = row.number
    live[Slot { file, field: :status }] = :status(row.status())
    live[Slot { file, field: :pensioner }] =
      :pensioner(Pensioner { name: row.name, born_on: row.born_on })
    live[Slot { file, field: :village }] = :village(row.village_id)
    live[Slot { file, field: :nominees }] = :nominees(nominees.swap_remove(file) else [])
  }

  live
}
