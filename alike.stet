// Finds the accounts that must have the same downtime, so that it's worked out once for them all.
import ./account { Account }
import ./assessment { Assessment }
import ./proofs/compared
import ./groups { Catalog, Group }
import ./phases { Phase }
import ./spans { Period, SecondCount }

// What's shared stays in memory, so fewer accounts than this each work out their own when asked.
const enough_to_share = 16

// All of a phase that bears on its downtime. `needs` has the numbers of its groups, sorted, without
// those that were never down.
data Outline { span: Period, allowance: SecondCount, needs: List<Int> }

spec fn are_needs(needs: [Int], groups: [Frozen<Group>]) -> Bool {
  (every number in needs {
    any group in groups { group.number == number }
  })
    and every group in groups {
      needs.has(group.number) or every second: Int { not group.is_down(second) }
    }
}

spec fn Outline.is_of(self, phase: Phase) -> Bool {
  @span == phase.span and @allowance == phase.plan.allowance and are_needs(@needs, phase.groups)
}

spec fn are_outlines_of(all: [Outline], contract: [Phase]) -> Bool {
  all.size == contract.size and every at, phase in contract { all[at].is_of(phase) }
}

fn outline(phase: Phase) -> Outline {
  claim result.is_of(phase)

  var needs = List<Int>()
  for at, group in phase.groups {
    invariant are_needs(needs, phase.groups[..at])

    if not group.is_quiet() { needs.push(group.number) }
  }

  needs.sort()
  Outline { span: phase.span, allowance: phase.plan.allowance, needs }
}

fn outlines(contract: [Phase]) -> List<Outline> {
  claim are_outlines_of(result, contract)

  var all = List<Outline>()
  for phase in contract { all.push(outline(phase)) }
  all
}

// The positions of the accounts that have each outline.
fn by_outline(accounts: [Account]) -> Map<List<Outline>, List<Int>> {
  claim every key, positions in result {
    every at in positions {
      0 <= at < accounts.size and are_outlines_of(key, accounts[at].contract)
    }
  }

  var found = Map<List<Outline>, List<Int>>()
  for at, one in accounts { found.get_or_insert(outlines(one.contract), []).push(at) }
  found
}

// Groups' numbers can be compared only if one catalog made them all.
pub spec fn is_from(contract: [Phase], catalog: Catalog) -> Bool {
  every phase in contract { catalog.has_made(phase.groups) }
}

// Only the time that a statement takes is altered.
pub fn share_downtime(edit accounts: List<Account>, catalog: ProofOnly<Catalog>) {
  proved require every one in accounts { is_from(one.contract, catalog) }
  claim are_unchanged(accounts, old accounts)

  for key, positions in by_outline(accounts) {
    invariant are_unchanged(accounts, old accounts)

    if positions.size < enough_to_share { continue }
    spec model = accounts[positions[0]].contract
    known = Frozen.of(assessment.of(accounts[positions[0]].contract))
    for at in positions {
      proof same_outlines_share(known, key, model, accounts[at].contract, catalog)
      accounts[at].adopt(known)
    }
  }
}

pub spec fn are_unchanged(after: [Account], before: [Account]) -> Bool {
  after.size == before.size and every at, one in before { after[at].is_like(one) }
}

proof fn same_outlines_share(
  known: Assessment,
  key: [Outline],
  a: [Phase],
  b: [Phase],
  catalog: Catalog,
) {
  require known.is_of(a), phases.are_unbroken(b), are_outlines_of(key, a), are_outlines_of(key, b)
  require is_from(a, catalog), is_from(b, catalog), a.size <= Size.max_items()
  claim known.is_of(b)

  prove every at in 0..a.size {
    every second: Int { compared.phases_agree(a[at], b[at], second) }
  } by {
    same_outline_agrees(key[at], a[at], b[at], catalog, second)
  }

  compared.assessment_carries_over(known, a, b)
}

proof fn same_outline_agrees(key: Outline, a: Phase, b: Phase, catalog: Catalog, second: Int) {
  require key.is_of(a), key.is_of(b), catalog.has_made(a.groups), catalog.has_made(b.groups)
  claim compared.phases_agree(a, b, second)
}
