// A redundant group: the rules for when it's down, when that's a failure and which incidents are to
// blame, and then the code that finds all three.

pub module

part catalog

import ./batches { Batch, batched, is_batched, merged }
import ./components { Component, Findings }
import ./events { Outage, has_down, is_out }
import ./spans { SecondCount, Span, SpanSet }
import ./work { NamedWork, is_work_blamed }

pub type Members = List<Frozen<Component>> where it.size > 0

// Components that stand in for each other, on plans that ask for `min_notice` seconds of notice.
// One with no stand-in is a group of one. When it was down is worked out once, for all who need it.
pub type Group {
  pub readonly members: Members,
  pub readonly min_notice: SecondCount,
  internal readonly number: Int,  // tells it from the other groups that its Catalog made
  down: SpanSet,
  failed: SpanSet,

  // What's to blame while the group is down. `batches` has the outages, merged by incident, without
  // those that a stand-in wholly covered. `work` is whatever had too many pieces to be listed
  // there, and is left uncut.
  internal readonly batches: List<Batch>,
  internal readonly work: List<NamedWork>,
}
  claim every second: Int { @down.has(second) == are_all_out(@members, second) }
  claim every second: Int {
    @failed.has(second)
      == (are_all_out(@members, second) and has_any_failed(@members, @min_notice, second))
  }

  claim every incident: Text, second: Int {
    if @down.has(second) {
      (is_batched(@batches, incident, second) or is_work_blamed(@work, incident, second))
        == is_any_blamed(@members, @min_notice, incident, second)
    }
  }

// A redundant group is down only while all its members are down.
pub spec fn Group.is_down(self, second: Int) -> Bool { are_all_out(@members, second) }

// If one member is in maintenance and another fails, it's the failure that takes the group down.
pub spec fn Group.has_failed(self, second: Int) -> Bool {
  @is_down(second) and has_any_failed(@members, @min_notice, second)
}

pub spec fn Group.blames(self, incident: Str, second: Int) -> Bool {
  is_any_blamed(@members, @min_notice, incident, second)
}

// The incident has one of the group's members down.
pub spec fn Group.is_hit_by(self, incident: Str, second: Int) -> Bool {
  any member in @members { has_down(member.outages, incident, second) }
}

spec fn are_all_out(members: [Frozen<Component>], second: Int) -> Bool {
  every member in members { is_out(member.outages, second) }
}

spec fn has_any_failed(members: [Frozen<Component>], min_notice: Int, second: Int) -> Bool {
  any member in members { member.has_failed(min_notice, second) }
}

spec fn is_any_blamed(
  members: [Frozen<Component>],
  min_notice: Int,
  incident: Str,
  second: Int,
) -> Bool {
  any member in members { member.blames(min_notice, incident, second) }
}

fn Group.new(take members: Members, min_notice: SecondCount, number: Int) -> Group {
  proved require every member in members { member.notice_periods.has(min_notice) }
  claim identical(result.members, old members) and result.min_notice == min_notice
  claim result.number == number

  down = all_out(members)
  var failed = List<Span>(), outages = List<Outage>(), work = List<NamedWork>()
  for at, member in members {
    invariant every second: Int {
      if down.has(second) {
        spans.covers(failed, second) == has_any_failed(members[..at], min_notice, second)
      }
    }

    invariant every incident: Text, second: Int {
      if down.has(second) {
        (has_down(outages, incident, second) or is_work_blamed(work, incident, second))
          == is_any_blamed(members[..at], min_notice, incident, second)
      }
    }

    Findings { failed: own, named, unnamed } = take member.findings(down, min_notice)
    failed.extend(own.spans)
    outages.append(unnamed)
    if named.is_empty() { continue }

    uncut = NamedWork { outages: named, not_failed: own.complement() }
    if uncut.pieces() is some(pieces) { outages.append(pieces) } else { work.push(uncut) }
  }

  Group {
    members,
    min_notice,
    number,
    down,
    failed: down.intersection(SpanSet.of(failed)),
    batches: batched(merged(outages)),
    work,
  }
}

fn all_out(members: Members) -> SpanSet {
  claim every second: Int { result.has(second) == are_all_out(members, second) }

  // An intersection is quickest from the smaller set.
  steadiest = members.min_by(member => member.down.spans.size) else panic("there's a member")
  var down = steadiest.down
  for member in members { down = down.intersection(member.down) }

  down
}

pub fn Group.is_quiet(self) -> Bool {
  claim if result {
    every second: Int { not @is_down(second) }
  }

  @down.spans.is_empty()
}

pub fn Group.down_in(self, period: Span) -> SpanSet {
  claim every second: Int {
    result.has(second) == (period.has(second) and @is_down(second))
  }

  SpanSet.of(@down.parts_inside(period))
}

pub fn Group.failed_in(self, period: Span) -> SpanSet {
  claim every second: Int {
    result.has(second) == (period.has(second) and @has_failed(second))
  }

  SpanSet.of(@failed.parts_inside(period))
}
