// When a contract had its customer down, and why. It's the part of a statement that takes the time,
// and has nothing to do with money.
import ./downtime { Downtime }
import ./incidents { Cause }
import ./phases { Phase }

pub data Assessment { timeline: Downtime, causes: List<Cause> }

pub spec fn Assessment.is_of(self, contract: [Phase]) -> Bool {
  phases.are_unbroken(contract)
    and phases.is_timeline_of(@timeline, contract)
    and incidents.are_causes_of(@causes, contract, @timeline)
}

// The contract's timeline, and then the incidents that answer for it.
pub fn of(contract: [Phase]) -> Assessment {
  proved require phases.are_unbroken(contract)
  claim result.is_of(contract)

  timeline = phases.timeline_of(contract)
  Assessment { timeline, causes: incidents.causes(contract, timeline) }
}
