// Keeps the live records in their tables.
import sql { Row }
import unicode
import server/db { Page, Tx }
import server/http
import ./names { Name, NewName }
import ./plans
import ./proposals { Approval }
import ./records {
  BirthDate, CloseReason, File, FileNumber, Nominee, Pensioner, Records, Slot, Status, VillageId,
}

data FileRow is Row {
  number: FileNumber,
  name: Name,
  born_on: BirthDate,
  village_id: VillageId,
  close_reason: CloseReason?,
  merged_into: FileNumber?,
}

data NomineeRow is Row { file_number: FileNumber, nominee: Nominee }

fn FileRow.status(self) -> Status {
  if @merged_into is some(survivor) { return :merged_into(survivor) }
  if @close_reason is some(reason) { :closed(reason) } else { :open }
}

// Returns those of these files that exist, any that they were merged into, and any that were merged
// into them.
pub fn load(edit tx: Tx, numbers: [FileNumber]) -> Records {
  files = tx.all<FileRow>("""
    select * from pension_file where number = any(
      {numbers}::text[] || array(select merged_into from pension_file where number = any({numbers})))
    union
    select * from pension_file where merged_into = any({numbers})
    order by number
    """)
  rows = tx.all<NomineeRow>("""
    select * from nominee where file_number = any({files.map(file => copy file.number)})
    order by id_number collate "C"
    """)

  var nominees = Map<FileNumber, List<Nominee>>()
  for row in take rows {
    nominees.get_or_insert(row.file_number, []).push(row.nominee)
  }

  var live: Records = Map()
  for row in files {
    file = row.number
    live[Slot { file, field: :status }] = :status(row.status())
    live[Slot { file, field: :pensioner }] =
      :pensioner(Pensioner { name: row.name, born_on: row.born_on })
    live[Slot { file, field: :village }] = :village(row.village_id)
    live[Slot { file, field: :nominees }] = :nominees(nominees.swap_remove(file) else [])
  }

  live
}

// `name` is any part of the pensioner's name, however its accents were typed.
pub data Filter is http.Query { village: VillageId? = none, name: NewName? = none }

pub fn search(edit tx: Tx, filter: Filter, wanted: db.PageRequest) -> Page<File> {
  var rows: sql.Rows<FileRow> = "select * from pension_file"
  if filter.village is some(village) { rows = rows.where("village_id = {village}") }
  if filter.name is some(part) {
    // Most names are in NFC already, and asking is much quicker than converting them.
    rows = rows.where("""
      case when is_normalized(name) then name else normalize(name) end
        ilike '%' || {db.escape_like(unicode.nfc(part))} || '%'
      """)
  }

  page = tx.page<FileRow>(rows, "number", wanted)
  numbers = page.items.map(row => copy row.number)
  live = load(edit tx, numbers)
  items = numbers.map(number => records.file_in(live, number) else panic("it has just been listed"))
  Page { items, next: page.next }
}

// This is the only function that writes the live records.
pub fn apply(edit tx: Tx, approval: Approval) {
  files = plans.changed_files(approval.proposal.plan).map(number => {
    records.file_in(approval.after, number) else panic("no change erases a file")
  })

  // A duplicate refers to its survivor, which may be a new file, so the duplicates go last.
  for file in files.sorted_by(file => file.status is :merged_into(_)) { write(edit tx, file) }
}

fn write(edit tx: Tx, file: File) {
  close_reason: CloseReason? = if file.status is :closed(reason) { reason } else { none }
  merged_into: FileNumber? = if file.status is :merged_into(survivor) { survivor } else { none }
  tx.execute("""
    insert into pension_file (number, name, born_on, village_id, close_reason, merged_into)
    values ({file.number}, {file.pensioner.name}, {file.pensioner.born_on}, {file.village},
      {close_reason}, {merged_into})
    on conflict (number) do update set name = excluded.name, born_on = excluded.born_on,
      village_id = excluded.village_id, close_reason = excluded.close_reason,
      merged_into = excluded.merged_into
    """)

  tx.execute("delete from nominee where file_number = {file.number}")
  for nominee in file.nominees {
    tx.execute("""
      insert into nominee (file_number, id_number, name, relation, share)
      values ({file.number}, {nominee.id_number}, {nominee.name}, {nominee.relation}, {nominee.share})
      """)
  }
}
