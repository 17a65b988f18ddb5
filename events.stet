// One component's outages and notices, in seconds, and the rules for when it's down and when that
// was announced.

pub module

import ./spans { Second, Span }

pub data Outage { incident: Text, span: Span }

// With no `incident`, it announces any outage. The name is shared by all the notice's components.
pub data Notice { sent: Second, window: Span, incident: Frozen<Text>? = none }

pub spec fn is_out(outages: [Outage], second: Int) -> Bool {
  any outage in outages { outage.span.has(second) }
}

pub spec fn has_down(outages: [Outage], incident: Str, second: Int) -> Bool {
  any outage in outages { outage.incident == incident and outage.span.has(second) }
}

// It was sent in time, and the second is inside its window.
pub spec fn Notice.covers(self, min_notice: Int, second: Int) -> Bool {
  @sent + min_notice <= @window.start and @window.has(second)
}

// Each notice stands alone, so any one is enough.
pub spec fn is_announced(notices: [Notice], min_notice: Int, incident: Str, second: Int) -> Bool {
  any notice in notices {
    notice.covers(min_notice, second)
      and if notice.incident is some(named) { named.value == incident } else { true }
  }
}
