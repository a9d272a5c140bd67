// What the live records hold. They're seen as one value for each field of each file, since that's
// the unit that a proposal relies on and changes.
import json { Json }
import sql { Row }
import time { Date }
import ./names { Name }

// A number that's written on paper. It has one spelling, so that equal numbers are equal texts.
type Code = Text where is_code(it), "must be 1 to 32 capital letters, digits and hyphens"

fn is_code(text: Str) -> Bool {
  1 <= text.size <= 32 and text.bytes.all(c => c is 'A'..='Z' | '0'..='9' | '-')
}

// The clerk chooses a file's number, so it doesn't depend on the order of approvals.
pub type FileNumber = Code
pub type IdNumber = Code
pub type VillageId = Int

pub type CloseReason = deceased | left_district | ineligible | opened_in_error
pub CloseReason is Json, Row

pub type Status = open | closed(CloseReason) | merged_into(FileNumber)

pub type BirthDate = Date where it.year >= 1850, "can't be before 1850"
pub data Pensioner { name: Name, born_on: BirthDate }

pub type Percent = Int where 1 <= it <= 100
pub data Nominee is Json, Row { id_number: IdNumber, name: Name, relation: Name, share: Percent }

pub type Field = status | pensioner | village | nominees
pub Field is Json, Row

// Nominees are in order of their id numbers, so the same ones always make an equal value.
pub type Value =
  | status(Status)
  | pensioner(Pensioner)
  | village(VillageId)
  | nominees(List<Nominee>)

pub Value is Json { is_saved = true }

// One field of one file.
pub data Slot { file: FileNumber, field: Field }

// The live values of some files. A file that exists has all four, and any other has none.
pub type Records = Map<Slot, Value>

// All of one file's values.
pub data File is Json {
  number: FileNumber,
  status: Status,
  pensioner: Pensioner,
  village: VillageId,
  nominees: List<Nominee>,
}

pub fn file_in(live: Records, number: FileNumber) -> File? {
  match Field.all.filter_map(field => copy live.get(Slot { file: number, field })) {
    [] => none
    [:status(status), :pensioner(pensioner), :village(village), :nominees(nominees)] => File {
      number,
      status,
      pensioner,
      village,
      nominees,
    }
    else => panic("a file has a value of the right kind in every field")
  }
}

expect is_code("PPO-2027-1") and not is_code(each("", "ppo-1", "PPO 1", "1".repeat(33)))
