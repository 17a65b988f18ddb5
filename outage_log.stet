// Outages in order of time, so that those of one period are found without reading the others.
import ./downtime { Outage }
import ./spans { Second, Span }

// `reach[at]` is the latest end among the outages up to and including the one at `at`.
pub type OutageLog { pub readonly outages: List<Outage>, reach: List<Second> }
  claim is_in_order(@outages) and is_reach_of(@reach, @outages)

pub spec fn has_down(outages: [Outage], incident: Str, second: Int) -> Bool {
  any outage in outages { outage.incident == incident and outage.span.has(second) }
}

spec fn is_in_order(outages: [Outage]) -> Bool {
  every j in 0..outages.size {
    every i in 0..j { outages[i].span.start <= outages[j].span.start }
  }
}

spec fn is_reach_of(reach: [Second], outages: [Outage]) -> Bool {
  reach.size == outages.size and every j in 0..outages.size {
    every i in 0..=j { outages[i].span.end <= reach[j] }
  }
}

pub fn OutageLog.of(take outages: List<Outage>) -> OutageLog {
  claim every incident: Text, second: Int {
    has_down(result.outages, incident, second) == has_down(old outages, incident, second)
  }

  outages.sort_by(outage => outage.span.start)
  var reach = List<Second>()
  for at, outage in outages {
    invariant is_reach_of(reach, outages[..at])

    reach.push(max(reach.last() else outage.span.end, outage.span.end))
  }

  OutageLog { outages, reach }
}

// Every outage that overlaps the period, and perhaps some that lie within a longer one of those.
pub fn OutageLog.around(self, period: Span) -> [Outage] {
  claim every incident: Text, second: Int {
    if period.has(second) {
      has_down(result, incident, second) == has_down(@outages, incident, second)
    }
  }

  to = @outages.partition_point(outage => outage.span.start < period.end)
  from = @reach[..to].partition_point(end => end <= period.start)
  @outages[from..to]
}
