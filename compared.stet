// How the statements of two accounts compare. Only proofs use this module.
import ./account { Account }
import ./parts
import ./phases { Phase }
import ./spans { Second }

pub proof fn excusing_less_pays_no_less(before: Account, after: Account) {
  require before.period == after.period, parts.have_same_prices(before.contract, after.contract)
  require every second: Int {
    phases.is_down(before.contract, second) == phases.is_down(after.contract, second)
  }

  require excuses_no_more(after.contract, before.contract)
  claim before.statement().downtime_seconds <= after.statement().downtime_seconds
  claim before.statement().credit <= after.statement().credit

  covered = phases.extent(before.contract)
  total_is_no_more(after.contract, before.contract, covered.start, covered.end)
  count_same(
    range_list(covered.start, covered.end),
    t => phases.is_down(before.contract, t),
    t => phases.is_down(after.contract, t),
  )
  if before.statement() returns a and after.statement() returns b {
    prove a.downtime_seconds <= b.downtime_seconds
    prove b.availability <= a.availability
    parts.same_prices_line_up(
      a.parts, b.parts, before.contract, after.contract, a.availability, b.availability,
    )
    parts.better_tiers_pay_more(a.parts, b.parts, before.period)
  }
}

pub spec fn excuses_no_more(a: [Phase], b: [Phase]) -> Bool {
  every second: Int, so_far: Int {
    if phases.excuses(a, second, so_far) { phases.excuses(b, second, so_far) }
  }
}

proof fn total_is_no_more(a: [Phase], b: [Phase], from: Second, to: Second) {
  require excuses_no_more(a, b)
  claim phases.excused_seconds(a, from, to)
    <= phases.excused_seconds(b, from, to)
    <= max(to - from, 0)
  decreases to - from

  if to > from { total_is_no_more(a, b, from, to - 1) }
}
