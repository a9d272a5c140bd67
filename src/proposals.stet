// A proposal, and who may take it from one state to the next.
import json { Json }
import sql { Row }
import ./access { AccountId }
import ./changes { Change }
import ./plans { Plan }
import ./recheck { Reason }

pub type State = waiting | returned | approved | rejected | withdrawn
pub State is Json, Row

pub data Proposal {
  id: Int,
  author: AccountId,
  state: State = :waiting,
  revision: Int = 1,  // It goes up whenever the changes or the plan are replaced.
  changes: List<Change>,
  plan: Plan,
  return_reasons: List<Reason> = [],
  decided_by: AccountId? = none,
}
