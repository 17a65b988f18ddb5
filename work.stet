// Holds work that was announced by name, whose blame a failure may interrupt many times. This is
// only for speed and memory: the rule is `Component.blames`.
import ./batches { as_outages }
import ./events { Outage, has_down }
import ./spans { SpanSet }

// A component's outages that were announced by name. They're only to blame in the seconds when it
// hadn't also failed.
pub data NamedWork { outages: List<Outage>, not_failed: SpanSet }

pub spec fn is_work_blamed(all: [NamedWork], incident: Str, second: Int) -> Bool {
  any work in all {
    work.not_failed.has(second) and has_down(work.outages, incident, second)
  }
}

// Outages that don't overlap make fewer pieces than there are outages and spans together. Twice
// that leaves room for two jobs at a time, and keeps the memory in proportion to the records.
const most_growth = 2

// Cutting the outages once saves each customer from doing so. But if many overlap, and failures cut
// each of them many times, the pieces could fill the memory, and then this returns none.
pub fn NamedWork.pieces(self) -> List<Outage>? {
  claim if result is some(found) {
    every incident: Text, second: Int {
      has_down(found, incident, second)
        == (@not_failed.has(second) and has_down(@outages, incident, second))
    }
  }

  var pieces = List<Outage>()
  for outage in @outages {
    pieces.append(as_outages(outage.incident, @not_failed.parts_inside(outage.span)))
    if pieces.size > most_growth * (@outages.size + @not_failed.spans.size) { return none }
  }

  pieces
}
