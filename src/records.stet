// What the provider supplies. Each value checks itself here, and provider.stet checks the names
// by which they refer to each other.
import json { Json }
import time
import ./credit { Money, Tier }

pub data Records {
  components: List<Name>,
  redundant_groups: Map<Text, Names> = Map(),
  plans: Map<Text, Plan>,
  customers: List<Customer>,
  outages: List<Outage>,
  notices: List<Notice> = [],
}

pub data Plan { min_notice: Length, monthly_allowance: Length, tiers: List<Tier> }

// `depends_on` names components and redundant groups, all of which the customer needs.
pub data Customer { id: Name, plan: Name, monthly_fee: Money, depends_on: List<Name> }

// One incident may have many outages, on one component or several.
pub data Outage { incident: Name, component: Name, start: Time, end: Time }
  where start <= end, "ends before it starts"

pub data Notice { components: Names, sent: Time, start: Time, end: Time }
  where start <= end, "ends before it starts"

pub type Name = Text where not it.is_empty(), "can't be empty"
pub type Names = List<Name> where not it.is_empty(), "needs at least one component"

// Rounding a fraction either way could change a credit, so that's left to the provider.
pub type Time = time.Timestamp where it.to_parts().1 == 0, "must be a whole second"

// A length of time, written as 30m, 72h, 7d or 1h30m.
pub data Length { seconds: Int } where seconds >= 0

pub Length is Shown {
  fn text(self) -> Text { "{@seconds}s" }
}

pub Length is FromText {
  misfit = "must be a length of time in whole seconds, such as 90s, 30m, 72h or 7d"

  fn read(text: Str) -> Length? {
    duration = try time.parse_duration(text)
    if duration < 0s or duration.micros() % 1_000_000 != 0 { return none }
    Length { seconds: duration.seconds() }
  }
}

pub Records is Json

// An unknown field is refused, since a misspelled "notices" would silently excuse nothing.
pub fn from_json(source: [u8]) -> Records { json.decode_strict<Records>(source) }
