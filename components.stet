// One component: the rules for when it had failed and which incidents are to blame, and then the
// code that finds both.

pub module

import ./batches { Batch, batched, is_batched, merged }
import ./events { Notice, Outage, has_down, is_announced, is_out }
import ./spans { SpanSet }
import ./windows { Windows, is_inside, split, timely }

// What happened to one component, for plans that ask for any of `notice_periods`. The last three
// fields are worked out once, so that a group needn't go through all the records of a member that
// it shares.
pub type Component {
  pub readonly outages: ProofOnly<List<Outage>>,
  pub readonly notices: ProofOnly<List<Notice>>,
  pub readonly notice_periods: ProofOnly<List<Int>>,
  internal readonly down: SpanSet,
  batches: List<Batch>,
  windows: Windows,
}
  claim every second: Int { @down.has(second) == is_out(@outages, second) }
  claim every incident: Text, second: Int {
    is_batched(@batches, incident, second) == has_down(@outages, incident, second)
  }

  claim every min_notice in @notice_periods { @windows.agree_with(@notices, @outages, min_notice) }

// Some outage that has the component down wasn't announced.
pub spec fn Component.has_failed(self, min_notice: Int, second: Int) -> Bool {
  any outage in @outages {
    outage.span.has(second) and not is_announced(@notices, min_notice, outage.incident, second)
  }
}

// An announced outage isn't to blame for a component that another had down unannounced.
pub spec fn Component.blames(self, min_notice: Int, incident: Str, second: Int) -> Bool {
  has_down(@outages, incident, second)
    and not (is_announced(@notices, min_notice, incident, second)
      and @has_failed(min_notice, second))
}

pub fn Component.new(outages: [Outage], notices: [Notice], notice_periods: [Int]) -> Component {
  proved require notice_periods.is_sorted()
  claim result.outages == outages and result.notices == notices
  claim result.notice_periods == notice_periods

  Component {
    outages: proof_only(outages),
    notices: proof_only(notices),
    notice_periods: proof_only(notice_periods),
    down: SpanSet.of(outages.map(outage => outage.span)),
    batches: batched(merged(outages)),
    windows: Windows(notices, outages, notice_periods),
  }
}

// When a component had failed, and its outages, split by whether a notice announced them by name.
// The `unnamed` ones were unannounced, or announced by a notice for any incident. They're always to
// blame, since such a notice covers all of a second's outages, and so leaves no failure beside
// them.
internal data Findings { failed: SpanSet, named: List<Outage>, unnamed: List<Outage> }

// Only the seconds in `down` matter, so records that have none of those are passed over.
internal fn Component.findings(self, down: SpanSet, min_notice: Int) -> Findings {
  proved require @notice_periods.has(min_notice)
  claim every second: Int {
    if down.has(second) { result.failed.has(second) == @has_failed(min_notice, second) }
  }

  claim every incident: Text, second: Int {
    if down.has(second) {
      @blames(min_notice, incident, second)
        == (has_down(result.unnamed, incident, second)
          or (has_down(result.named, incident, second) and not result.failed.has(second)))
    }
  }

  (named, unnamed) = split(@outages_during(down), @windows.by_name, min_notice, down)
  for_any = timely(@windows.for_any, min_notice, down)
  failed = SpanSet.of(unnamed.map(outage => outage.span)).without(for_any)

  // What's left in `unnamed` was announced only if a notice for any incident covers it.
  prove every second: Int {
    if down.has(second) { failed.has(second) == @has_failed(min_notice, second) }
  } by {
    prove every outage in unnamed {
      if outage.span.has(second) {
        has_down(unnamed, outage.incident, second)
          and has_down(@outages, outage.incident, second)
          and not is_inside(@windows.by_name, min_notice, outage.incident, second)
      }
    }
  }

  Findings { failed, named, unnamed }
}

fn Component.outages_during(self, down: SpanSet) -> List<Outage> {
  claim every incident: Text, second: Int {
    if down.has(second) {
      has_down(result, incident, second) == has_down(@outages, incident, second)
    }
  }

  var found = List<Outage>()
  for at, batch in @batches {
    invariant every incident: Text, second: Int {
      if down.has(second) {
        has_down(found, incident, second) == is_batched(@batches[..at], incident, second)
      }
    }

    if down.overlaps(batch.reach) {
      found.append(batch.outages.filter(outage => down.overlaps(outage.span)))
    }
  }

  found
}
