// Merges and batches outages, so that there are fewer to go through. This is only for speed: each
// incident is down in the same seconds as before.
import ./events { Outage, has_down }
import ./spans { Span, SpanSet }

// Outages that start near each other. A short phase of a contract skips the batches that are out of
// its reach, and so doesn't pay for the whole month's outages.
pub type Batch { pub readonly reach: Span, pub readonly outages: List<Outage> }
  claim every outage in @outages {
    @reach.start <= outage.span.start and outage.span.end <= @reach.end
  }

const batch_size = 128

pub spec fn is_batched(batches: [Batch], incident: Str, second: Int) -> Bool {
  any batch in batches { has_down(batch.outages, incident, second) }
}

pub fn as_outages(incident: Str, parts: [Span]) -> List<Outage> {
  claim every other: Text, second: Int {
    has_down(result, other, second) == (other == incident and spans.covers(parts, second))
  }

  parts.map(span => Outage { incident, span })
}

// Joins each incident's outages where they overlap, as when one is reported again at each update.
pub fn merged(outages: [Outage]) -> List<Outage> {
  claim every incident: Text, second: Int {
    has_down(result, incident, second) == has_down(outages, incident, second)
  }

  // `group_by` would copy each outage's name.
  var by_incident = Map<Str, List<Span>>()
  for at, outage in outages {
    invariant every incident: Text, second: Int {
      (by_incident.get(incident) is some(own) and spans.covers(own, second))
        == has_down(outages[..at], incident, second)
    }

    by_incident.get_or_insert(outage.incident, []).push(outage.span)
  }

  var joined = List<Outage>()
  for name, reports in by_incident {
    invariant every incident: Text, second: Int {
      has_down(joined, incident, second)
        == (has_down(outages, incident, second) and not _rest.has(incident))
    }

    joined.append(as_outages(name, SpanSet.of(reports).spans))
  }

  joined
}

pub fn batched(take outages: List<Outage>) -> List<Batch> {
  claim every incident: Text, second: Int {
    is_batched(result, incident, second) == has_down(old outages, incident, second)
  }

  outages.sort_by_int(outage => outage.span.start)
  var batches = List<Batch>()
  while outages.size > batch_size {
    invariant every incident: Text, second: Int {
      (is_batched(batches, incident, second) or has_down(outages, incident, second))
        == has_down(old outages, incident, second)
    }

    batches.push(Batch(outages.split_off(outages.size - batch_size)))
  }

  if not outages.is_empty() { batches.push(Batch(outages)) }
  batches
}

fn Batch.new(take outages: List<Outage>) -> Batch {
  proved require outages.size > 0
  claim result.outages == old outages

  var reach = outages[0].span
  for outage in outages {
    reach = Span {
      start: min(reach.start, outage.span.start),
      end: max(reach.end, outage.span.end),
    }
  }

  Batch { reach, outages }
}
