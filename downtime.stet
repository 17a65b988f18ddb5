// Works out when one customer was down in one period.

pub module

import ./batches { Batch, as_outages, batched, is_batched, merged }
import ./events { Notice, Outage, has_down, is_announced, is_out }
import ./spans { SecondCount, Span, SpanSet, total_seconds }
import ./windows { Windows, is_inside, split, timely }

// What happened to one component, for plans that ask for any of `notice_periods`. The private
// fields are worked out once, so that a group needn't go through all the records of a member that
// it shares.
pub type Component {
  pub readonly outages: ProofOnly<List<Outage>>,
  pub readonly notices: ProofOnly<List<Notice>>,
  pub readonly notice_periods: ProofOnly<List<Int>>,
  down: SpanSet,
  batches: List<Batch>,
  windows: Windows,
}
  claim every second: Int { @down.has(second) == is_out(@outages, second) }
  claim every incident: Text, second: Int {
    is_batched(@batches, incident, second) == has_down(@outages, incident, second)
  }

  claim every min_notice in @notice_periods { @windows.agree_with(@notices, @outages, min_notice) }

pub fn Component.new(outages: [Outage], notices: [Notice], notice_periods: [Int]) -> Component {
  proved require notice_periods.is_sorted()
  claim result.outages == outages and result.notices == notices
  claim result.notice_periods == notice_periods

  Component {
    outages: proof_only(outages),
    notices: proof_only(notices),
    notice_periods: proof_only(notice_periods),
    down: SpanSet.of(outages.map(outage => outage.span)),
    batches: batched(merged(outages)),
    windows: Windows(notices, outages, notice_periods),
  }
}

pub type Members = List<Frozen<Component>> where it.size > 0

// Components that stand in for each other, on plans that ask for `min_notice` seconds of notice.
// One with no stand-in is a group of one. When it was down is worked out once, for all who need it.
pub type Group {
  pub readonly members: Members,
  pub readonly min_notice: SecondCount,
  pub readonly number: Int,  // tells it from the other groups of the same records
  down: SpanSet,
  failed: SpanSet,

  // What's to blame while the group is down. `batches` has the outages, merged by incident, without
  // those that a stand-in wholly covered. `work` is whatever had too many pieces to be listed
  // there.
  internal readonly batches: List<Batch>,
  pub readonly work: List<Work>,
}
  claim every second: Int { @down.has(second) == are_all_out(@members, second) }
  claim every second: Int {
    @failed.has(second)
      == (are_all_out(@members, second) and has_any_failed(@members, @min_notice, second))
  }

  claim every incident: Text, second: Int {
    if @down.has(second) {
      (is_batched(@batches, incident, second) or is_at_work(@work, incident, second))
        == is_any_blamed(@members, @min_notice, incident, second)
    }
  }

pub fn Group.new(take members: Members, min_notice: SecondCount, number: Int = 0) -> Group {
  proved require every member in members { member.notice_periods.has(min_notice) }
  claim identical(result.members, old members) and result.min_notice == min_notice
  claim result.number == number

  down = all_out(members)
  var failed = List<Span>(), outages = List<Outage>(), work = List<Work>()
  for at, member in members {
    invariant every second: Int {
      if down.has(second) {
        spans.covers(failed, second) == has_any_failed(members[..at], min_notice, second)
      }
    }

    invariant every incident: Text, second: Int {
      if down.has(second) {
        (has_down(outages, incident, second) or is_at_work(work, incident, second))
          == is_any_blamed(members[..at], min_notice, incident, second)
      }
    }

    Findings { failed: own, others, named } = take member.findings(down, min_notice)
    failed.extend(own.spans)
    outages.append(others)
    if named.is_empty() { continue }

    uncut = Work { outages: named, sound: own.complement() }
    if uncut.pieces() is some(pieces) { outages.append(pieces) } else { work.push(uncut) }
  }

  Group {
    members,
    min_notice,
    number,
    down,
    failed: down.intersection(SpanSet.of(failed)),
    batches: batched(merged(outages)),
    work,
  }
}

// A component's outages that were announced by name. They're only to blame in the seconds that are
// `sound`, when it hadn't also failed.
pub data Work { outages: List<Outage>, sound: SpanSet }

// Each second in which the customer was down is in just one of these.
pub data Downtime {
  unplanned: SpanSet,       // failures, and maintenance that was announced late or overran
  excused: SpanSet,         // announced maintenance, within the allowance
  over_allowance: SpanSet,  // announced maintenance, once the allowance was used up
}

spec fn are_all_out(members: [Frozen<Component>], second: Int) -> Bool {
  every member in members { is_out(member.outages, second) }
}

// A redundant group is down only while all its members are down.
pub spec fn Group.is_down(self, second: Int) -> Bool { are_all_out(@members, second) }

// The incident has one of the group's members down.
pub spec fn Group.is_hit_by(self, incident: Str, second: Int) -> Bool {
  any member in @members { has_down(member.outages, incident, second) }
}

// A customer is down while any group that they depend on is.
pub spec fn is_down(groups: [Frozen<Group>], second: Int) -> Bool {
  any group in groups { group.is_down(second) }
}

// Some outage that has the component down wasn't announced.
pub spec fn Component.has_failed(self, min_notice: Int, second: Int) -> Bool {
  any outage in @outages {
    outage.span.has(second) and not is_announced(@notices, min_notice, outage.incident, second)
  }
}

// An announced outage isn't to blame for a component that another had down unannounced.
pub spec fn Component.blames(self, min_notice: Int, incident: Str, second: Int) -> Bool {
  has_down(@outages, incident, second)
    and not (is_announced(@notices, min_notice, incident, second)
      and @has_failed(min_notice, second))
}

spec fn has_any_failed(members: [Frozen<Component>], min_notice: Int, second: Int) -> Bool {
  any member in members { member.has_failed(min_notice, second) }
}

spec fn is_any_blamed(
  members: [Frozen<Component>],
  min_notice: Int,
  incident: Str,
  second: Int,
) -> Bool {
  any member in members { member.blames(min_notice, incident, second) }
}

pub spec fn Group.blames(self, incident: Str, second: Int) -> Bool {
  is_any_blamed(@members, @min_notice, incident, second)
}

pub spec fn is_at_work(all: [Work], incident: Str, second: Int) -> Bool {
  any work in all {
    work.sound.has(second) and has_down(work.outages, incident, second)
  }
}

// If one member is in maintenance and another fails, it's the failure that takes the group down.
pub spec fn Group.has_failed(self, second: Int) -> Bool {
  @is_down(second) and has_any_failed(@members, @min_notice, second)
}

pub spec fn has_failure(groups: [Frozen<Group>], second: Int) -> Bool {
  any group in groups { group.has_failed(second) }
}

// The customer is down, and announced maintenance is the only reason.
pub spec fn is_maintenance(groups: [Frozen<Group>], second: Int) -> Bool {
  is_down(groups, second) and not has_failure(groups, second)
}

pub spec fn excused_seconds(groups: [Frozen<Group>], period: Span, allowance: SecondCount) -> Int {
  seconds = range_list(period.start, period.end)
  min(allowance, seconds.count(second => is_maintenance(groups, second)))
}

// The whole rule, second by second.
pub spec fn downtime_seconds(groups: [Frozen<Group>], period: Span, allowance: SecondCount) -> Int {
  range_list(period.start, period.end).count(second => is_down(groups, second))
    - excused_seconds(groups, period, allowance)
}

fn all_out(members: Members) -> SpanSet {
  claim every second: Int { result.has(second) == are_all_out(members, second) }

  // An intersection is quickest from the smaller set.
  steadiest = members.min_by(member => member.down.spans.size) else panic("there's a member")
  var down = steadiest.down
  for member in members { down = down.intersection(member.down) }

  down
}

// When a component had failed, and its outages, split by whether a notice announced them by name.
data Findings { failed: SpanSet, named: List<Outage>, others: List<Outage> }

// Only the seconds in `down` matter, so records that have none of those are passed over.
fn Component.findings(self, down: SpanSet, min_notice: Int) -> Findings {
  proved require @notice_periods.has(min_notice)
  claim every second: Int {
    if down.has(second) { result.failed.has(second) == @has_failed(min_notice, second) }
  }

  claim every incident: Text, second: Int {
    if down.has(second) {
      @blames(min_notice, incident, second)
        == (has_down(result.others, incident, second)
          or (has_down(result.named, incident, second) and not result.failed.has(second)))
    }
  }

  (named, others) = split(@outages_during(down), @windows.by_name, min_notice, down)
  for_any = timely(@windows.for_any, min_notice, down)
  failed = SpanSet.of(others.map(outage => outage.span)).without(for_any)

  // What's left in `others` was announced only if a notice for any incident covers it.
  prove every second: Int {
    if down.has(second) { failed.has(second) == @has_failed(min_notice, second) }
  } by {
    prove every outage in others {
      if outage.span.has(second) {
        has_down(others, outage.incident, second)
          and has_down(@outages, outage.incident, second)
          and not is_inside(@windows.by_name, min_notice, outage.incident, second)
      }
    }
  }

  Findings { failed, named, others }
}

fn Component.outages_during(self, down: SpanSet) -> List<Outage> {
  claim every incident: Text, second: Int {
    if down.has(second) {
      has_down(result, incident, second) == has_down(@outages, incident, second)
    }
  }

  var found = List<Outage>()
  for at, batch in @batches {
    invariant every incident: Text, second: Int {
      if down.has(second) {
        has_down(found, incident, second) == is_batched(@batches[..at], incident, second)
      }
    }

    if down.overlaps(batch.reach) {
      found.append(batch.outages.filter(outage => down.overlaps(outage.span)))
    }
  }

  found
}

// Cutting the outages once saves each customer from doing so. But if many overlap, and failures cut
// each of them many times, the pieces could fill the memory, and then this returns none.
fn Work.pieces(self) -> List<Outage>? {
  claim if result is some(found) {
    every incident: Text, second: Int {
      has_down(found, incident, second)
        == (@sound.has(second) and has_down(@outages, incident, second))
    }
  }

  var pieces = List<Outage>()
  for outage in @outages {
    pieces.append(as_outages(outage.incident, @sound.parts_inside(outage.span)))
    if pieces.size > 2 * (@outages.size + @sound.spans.size) { return none }
  }

  pieces
}

pub fn Group.is_quiet(self) -> Bool {
  claim if result {
    every second: Int { not @is_down(second) }
  }

  @down.spans.is_empty()
}

pub fn Group.down_in(self, period: Span) -> SpanSet {
  claim every second: Int {
    result.has(second) == (period.has(second) and @is_down(second))
  }

  SpanSet.of(@down.parts_inside(period))
}

fn down_in(groups: [Frozen<Group>], period: Span) -> SpanSet {
  claim every second: Int {
    result.has(second) == (period.has(second) and is_down(groups, second))
  }

  var down = List<Span>()
  for at, group in groups {
    invariant every second: Int {
      spans.covers(down, second) == (period.has(second) and is_down(groups[..at], second))
    }

    down.extend(group.down_in(period).spans)
  }

  SpanSet.of(down)
}

pub fn Group.failed_in(self, period: Span) -> SpanSet {
  claim every second: Int {
    result.has(second) == (period.has(second) and @has_failed(second))
  }

  SpanSet.of(@failed.parts_inside(period))
}

fn failed_in(groups: [Frozen<Group>], period: Span) -> SpanSet {
  claim every second: Int {
    result.has(second) == (period.has(second) and has_failure(groups, second))
  }

  var failed = List<Span>()
  for at, group in groups {
    invariant every second: Int {
      spans.covers(failed, second) == (period.has(second) and has_failure(groups[..at], second))
    }

    failed.extend(group.failed_in(period).spans)
  }

  SpanSet.of(failed)
}

pub fn assess(groups: [Frozen<Group>], period: Span, allowance: SecondCount) -> Downtime {
  claim every second: Int {
    result.unplanned.has(second) == (period.has(second) and has_failure(groups, second))
  }

  claim every second: Int {
    Int(result.excused.has(second)) + Int(result.over_allowance.has(second))
      == Int(period.has(second) and is_maintenance(groups, second))
  }

  claim total_seconds(result.excused.spans) == excused_seconds(groups, period, allowance)
  claim total_seconds(result.unplanned.spans) + total_seconds(result.over_allowance.spans)
    == downtime_seconds(groups, period, allowance)

  // The allowance is spent on the earliest maintenance.
  claim every second: Int {
    every later: Int {
      if result.over_allowance.has(second) and second < later { not result.excused.has(later) }
    }
  }

  unplanned = failed_in(groups, period)
  maintenance = down_in(groups, period).without(unplanned)
  excused = maintenance.earliest(allowance)
  over_allowance = maintenance.without(excused)

  spec seconds = range_list(period.start, period.end)
  proof spans.each_second_counts_once(unplanned, period)
  proof spans.each_second_counts_once(maintenance, period)
  proof spans.each_second_counts_once(excused, period)
  proof spans.each_second_counts_once(over_allowance, period)
  proof count_same(seconds, t => maintenance.has(t), t => is_maintenance(groups, t))
  proof spans.counts_add(
    seconds,
    t => is_down(groups, t),
    t => unplanned.has(t),
    t => maintenance.has(t),
  )

  Downtime { unplanned, excused, over_allowance }
}

// A second of maintenance is excused if there was less than the allowance before it.
pub proof fn earliest_is_excused(
  groups: [Frozen<Group>],
  period: Span,
  allowance: SecondCount,
  own: Downtime,
  second: Int,
) {
  require identical(own, assess(groups, period, allowance)), period.has(second)

  spec before = range_list(period.start, second)
  claim own.excused.has(second)
    == (is_maintenance(groups, second) and before.count(t => is_maintenance(groups, t)) < allowance)

  spec rest = range_list(second, period.end)
  spans.each_second_counts_once(own.excused, period)
  prove rest[0] == second
  if own.excused.has(second) {
    count_same(before, t => own.excused.has(t), t => is_maintenance(groups, t))
  } else if is_maintenance(groups, second) {
    prove rest.count(t => own.excused.has(t)) == 0
    prove rest.count(t => is_maintenance(groups, t)) > 0
  }
}

// The downtime that counts against the provider.
pub spec fn Downtime.counts(self, second: Int) -> Bool {
  @unplanned.has(second) or @over_allowance.has(second)
}

pub fn Downtime.seconds(self) -> Int { @unplanned.seconds() + @over_allowance.seconds() }
