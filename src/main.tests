// Runs random days at the office on both the server and the model. src/days draws them, and
// src/twin acts them out and compares the two.
import random
import server/scenarios
import ./days { Day, random_busy_edits, random_officer, random_opening, random_step }
import ./model { Edit, Holder }
import ./scenes { clerk_id, officer_id, supervisor_id }
import ./twin { with_twin }

with scenarios
with Keys, keys.KeyChecks = scenes.fake_keys()

test "the server agrees with a plain model of the office" {
  set_time_limit(5m)
  compare_a_day(each(0..24), :ordinary)
}

test "the server agrees with the model on days when closures and merges are undone" {
  set_time_limit(5m)
  compare_a_day(each(0..48), :undoing)
}

test "the server agrees with the model on days when proposals are handed over" {
  set_time_limit(5m)
  compare_a_day(each(0..8), each(:ordinary_with_handovers, :undoing_with_handovers))
}

fn compare_a_day(seed: Int, day: Day) {
  var rng = random.new(seed)
  with_twin(day.supervisors, both => {
    both.enact(random_opening(edit rng, day.work), author: officer_id, approver: supervisor_id)
    for step in 0..70 {
      for (who, act) in random_step(edit rng, day, both.model, step) { _ = both.perform(who, act) }
      if step % 14 == 13 { both.compare_backlog() }
    }

    both.compare()
    both.compare_deciders()
  })
}

test "the server agrees with the model on which proposals a busy file takes" {
  set_time_limit(5m)
  var rng = random.new(each(0..8))
  with_twin(supervisors: 1, both => {
    both.enact(List.filled_by(4, file => Edit.open(file, Holder {}, 1)))

    // Approving one of these returns the rest, so there are some to resubmit.
    moves = List.filled_by(12, _ => both.submit([:move(3, 2)]))
    expect both.perform(officer_id, :approve(moves[0], revision: 1))
    returned = moves[1..]

    merging = both.submit([:merge(1, 0)])
    for file in 0..2 {
      for _ in 0..23 { _ = both.submit([:move(file, 2)]) }
    }

    for step in 0..60 {
      // This redirects file 1's proposals to file 0, and so takes that far past its limit.
      if step == 30 {
        expect both.perform(officer_id, :approve(merging, revision: 1))
      }

      edits = random_busy_edits(edit rng)
      act: twin.Act = match rng.below(6) {
        0 => :withdraw(both.model.papers.size - 1 - rng.below(4))
        1 | 2 => :resubmit(returned[rng.below(returned.size)], edits)
        else => :propose(edits)
      }

      _ = both.perform(clerk_id, act)
    }

    both.compare()
  })
}

// On the days above, few proposals live long enough to have several writers.
test "the server agrees with the model on who may approve a proposal that has gone from hand to hand" {
  set_time_limit(5m)
  var rng = random.new(each(0..8))
  with_twin(supervisors: 4, both => {
    both.enact([:open(0, Holder {}, 1), :open(1, Holder {}, 1), :close(1, :left)])

    var edits: List<Edit> = [:move(0, 3)]
    if rng.below(2) == 0 { edits.push(:reopen(1)) }
    proposer = random_officer(edit rng, both.model)
    at = both.submit(edits, author: proposer)

    for round in 0..10 {
      is_returned = rng.below(3) > 0
      if is_returned { both.enact([:move(0, 3 - both.model.cabinet[0].village)]) }

      for _ in 0..rng.below(3) {
        colleague = random_officer(edit rng, both.model)
        _ = both.perform(supervisor_id, :hand_over(at, colleague))
      }

      if is_returned {
        expect both.perform(both.model.papers[at].author, :resubmit(at, edits))
      }

      // No proposal has revision 0, so this finds who may approve it and leaves it waiting.
      for who in both.model.officers() { expect not both.perform(who, :approve(at, revision: 0)) }

      if round % 2 == 1 { both.compare_backlog() }
    }
  })
}
