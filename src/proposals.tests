import ./samples { open }

test "neither a proposal's author nor any of its writers can approve it" {
  list = [open("A")][..]
  plan = changes.plan_for(list, Map())
  proposal = Proposal {
    id: 1,
    author: AccountId(1),
    writers: [AccountId(2), AccountId(4)],
    changes: list,
    plan,
  }

  expect proposal.approval(
    AccountId(each(1, 2, 4)),
    :supervisor,
    1,
    Map(),
  ) fails Denial.own_proposal
  expect proposal.approval(AccountId(3), :officer, 1, Map()) is not none
}
