// When a contract had its customer down, and why. It's the part of a statement that takes the time,
// and has nothing to do with money.
import ./downtime { Downtime }
import ./incidents { Cause }
import ./phases { Phase }

pub data Assessment { timeline: Downtime, causes: List<Cause> }

pub fn of(contract: [Phase]) -> Assessment {
  proved require phases.are_unbroken(contract)

  timeline = phases.assess(contract)
  Assessment { timeline, causes: incidents.causes(contract, timeline) }
}
