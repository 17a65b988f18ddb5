// Finds the accounts that must have the same downtime, so that it's worked out once for them all.
import ./account { Account }
import ./assessment
import ./downtime { SecondCount }
import ./phases { Phase }
import ./spans { Period }

// What's shared stays in memory, so a few accounts are left to work theirs out as they're printed.
const enough_to_share = 16

// All of a phase that bears on its downtime. `needs` has the numbers of its groups, in order,
// without those that were never down.
data Outline { span: Period, allowance: SecondCount, needs: List<Int> }

fn outline(phase: Phase) -> Outline {
  var needs = phase.groups.filter_map(group => if group.is_quiet() { none } else { group.number })
  needs.sort()
  Outline { span: phase.span, allowance: phase.plan.allowance, needs }
}

pub fn share_downtime(edit accounts: List<Account>) {
  var by_outline = Map<List<Outline>, List<Int>>()
  for at, one in accounts {
    by_outline.get_or_insert(one.contract.map(outline), []).push(at)
  }

  for _, positions in by_outline {
    if positions.size < enough_to_share { continue }
    known = Frozen.of(assessment.of(accounts[positions[0]].contract))
    for at in positions { accounts[at].adopt(known) }
  }
}
