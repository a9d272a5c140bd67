import ./samples { open }

test "neither a proposal's author nor its writer can approve it" {
  list = [open("A")][..]
  plan = changes.plan_for(list, Map())
  proposal = Proposal { id: 1, author: AccountId(1), writer: AccountId(2), changes: list, plan }
  expect proposal.approval(AccountId(each(1, 2)), :supervisor, 1, Map()) fails Denial.own_proposal
  expect proposal.approval(AccountId(3), :officer, 1, Map()) is not none
}
