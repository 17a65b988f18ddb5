// Finds the incidents that are responsible for a customer's downtime.
import ./downtime { Downtime, Group, Terms }
import ./spans { Span, SpanSet }

// Incidents that overlap each answer for the seconds that they share, so their seconds can add up
// to more than the downtime.
pub data Cause { incident: Text, seconds: Int }

// The seconds of counted downtime that a group answers for. Maintenance that ran alongside a
// failure elsewhere isn't among them, since the failure is why those seconds count.
fn charged_to(group: Group, period: Span, terms: Terms, lost: Downtime) -> SpanSet {
  over_allowance = group.down_in(period).intersection(lost.over_allowance)
  group.failed_in(period, terms).union(over_allowance)
}

// `lost` is what `downtime.assess` found for the other arguments. The longest cause comes first.
pub fn causes(groups: [Group], period: Span, terms: Terms, lost: Downtime) -> List<Cause> {
  var by_incident = Map<Text, List<Span>>()
  for group in groups {
    charged = charged_to(group, period, terms, lost)
    for member in group.members {
      for outage in member.outages {
        parts = charged.parts_inside(outage.span)
        if not parts.is_empty() { by_incident.get_or_insert(outage.incident, []).append(parts) }
      }
    }
  }

  var found =
    by_incident.map((incident, parts) => Cause { incident, seconds: SpanSet.of(parts).seconds() })
  found.sort_by(cause => (-cause.seconds, cause.incident[..]))
  found
}
