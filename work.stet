// Holds work that was announced by name, whose blame a failure may interrupt many times. This is
// only for speed and memory: the rule is `Component.blames`.
import ./batches { as_outages }
import ./events { Outage, has_down }
import ./spans { SpanSet }

// A component's outages that were announced by name. They're only to blame in the seconds that are
// `sound`, when it hadn't also failed.
pub data Work { outages: List<Outage>, sound: SpanSet }

pub spec fn is_at_work(all: [Work], incident: Str, second: Int) -> Bool {
  any work in all {
    work.sound.has(second) and has_down(work.outages, incident, second)
  }
}

// Cutting the outages once saves each customer from doing so. But if many overlap, and failures cut
// each of them many times, the pieces could fill the memory, and then this returns none.
pub fn Work.pieces(self) -> List<Outage>? {
  claim if result is some(found) {
    every incident: Text, second: Int {
      has_down(found, incident, second)
        == (@sound.has(second) and has_down(@outages, incident, second))
    }
  }

  var pieces = List<Outage>()
  for outage in @outages {
    pieces.append(as_outages(outage.incident, @sound.parts_inside(outage.span)))
    if pieces.size > 2 * (@outages.size + @sound.spans.size) { return none }
  }

  pieces
}
