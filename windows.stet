// Indexes a component's notices, so that a group needn't go through them all. This is only for
// speed: the windows announce just what `events.is_announced` says that the notices do.
import ./batches { as_outages }
import ./events { Notice, Outage, has_down, is_announced }
import ./spans { Span, SpanSet }

// The windows that were announced for any incident, or for one by name.
pub data Windows { for_any: List<Layer>, by_name: Map<Text, List<Layer>> }

// Windows that are in time for the notice period `lead`, but for no plan's that's longer. They can
// be merged, since no customer tells them apart.
pub data Layer { lead: Int, seconds: SpanSet }

pub spec fn is_timely(layers: [Layer], min_notice: Int, second: Int) -> Bool {
  any layer in layers { layer.lead >= min_notice and layer.seconds.has(second) }
}

pub spec fn is_inside(
  windows: Map<Text, List<Layer>>,
  min_notice: Int,
  incident: Str,
  second: Int,
) -> Bool {
  windows.get(incident) is some(own) and is_timely(own, min_notice, second)
}

// They announce just the outages that the notices do.
pub spec fn Windows.agree_with(
  self,
  notices: [Notice],
  outages: [Outage],
  min_notice: Int,
) -> Bool {
  every incident: Text, second: Int {
    if has_down(outages, incident, second) {
      is_announced(notices, min_notice, incident, second)
        == (is_timely(@for_any, min_notice, second)
          or is_inside(@by_name, min_notice, incident, second))
    }
  }
}

pub fn Windows.new(notices: [Notice], outages: [Outage], notice_periods: [Int]) -> Windows {
  proved require notice_periods.is_sorted()
  claim every min_notice in notice_periods { result.agree_with(notices, outages, min_notice) }

  // A notice for an incident that has no outage here would only take up memory.
  named = notices.group_by(notice => notice.incident?.value)
  var by_name = Map<Text, List<Layer>>()
  for at, outage in outages {
    invariant every done in outages[..at] {
      by_name.has(done.incident) == named.has(some(done.incident))
    }

    invariant every name, layers in by_name {
      named.get(some(name)) is some(own) and are_layers_of(layers, own, notice_periods)
    }

    if not by_name.has(outage.incident) and named.get(some(outage.incident)) is some(own) {
      by_name[outage.incident] = layered(own, notice_periods)
    }
  }

  Windows { for_any: layered(named.get(none) else [], notice_periods), by_name }
}

spec fn are_layers_of(layers: [Layer], notices: [Notice], notice_periods: [Int]) -> Bool {
  every min_notice in notice_periods {
    every second: Int {
      is_timely(layers, min_notice, second)
        == any notice in notices { notice.covers(min_notice, second) }
    }
  }
}

fn layered(notices: [Notice], notice_periods: [Int]) -> List<Layer> {
  proved require notice_periods.is_sorted()
  claim are_layers_of(result, notices, notice_periods)

  by_period = notices.group_by(notice => longest_met(notice, notice_periods))
  var layers = List<Layer>()
  for period, met in by_period {
    invariant every min_notice: Int, second: Int {
      is_timely(layers, min_notice, second) == any key, group in by_period {
        not _rest.has(key)
          and key is some(lead)
          and lead >= min_notice
          and has_window(group, second)
      }
    }

    lead = period else continue
    seconds = SpanSet.of(met.map(notice => notice.window))
    layers.push(Layer { lead, seconds })
  }

  layers
}

spec fn has_window(notices: [Notice], second: Int) -> Bool {
  any notice in notices { notice.window.has(second) }
}

// The longest of the notice periods that the notice is in time for.
fn longest_met(notice: Notice, notice_periods: [Int]) -> Int? {
  claim if notice_periods.is_sorted() {
    every min_notice in notice_periods {
      (result is some(longest) and longest >= min_notice)
        == (notice.sent + min_notice <= notice.window.start)
    }
  }

  lead = notice.window.start - notice.sent
  notice_periods.get(notice_periods.partition_point(period => period <= lead) - 1)
}

// What was announced in time, as far as the seconds in `down` go.
pub fn timely(layers: [Layer], min_notice: Int, down: SpanSet) -> SpanSet {
  claim every second: Int {
    if down.has(second) { result.has(second) == is_timely(layers, min_notice, second) }
  }

  var found = List<Span>()
  for at, layer in layers {
    invariant every second: Int {
      if down.has(second) {
        spans.covers(found, second) == is_timely(layers[..at], min_notice, second)
      }
    }

    if layer.lead >= min_notice { found.append(layer.seconds.near(down)) }
  }

  SpanSet.of(found)
}

// The parts of the outages that are inside their own incident's windows, and the rest.
pub fn split(
  take outages: List<Outage>,
  windows: Map<Text, List<Layer>>,
  min_notice: Int,
  down: SpanSet,
) -> (List<Outage>, List<Outage>) {
  claim every incident: Text, second: Int {
    if down.has(second) {
      has_down(result.0, incident, second)
        == (has_down(old outages, incident, second)
          and is_inside(windows, min_notice, incident, second))
    }
  }

  claim every incident: Text, second: Int {
    if down.has(second) {
      has_down(result.1, incident, second)
        == (has_down(old outages, incident, second)
          and not is_inside(windows, min_notice, incident, second))
    }
  }

  if windows.is_empty() { return ([], outages) }
  var inside = List<Outage>(), outside = List<Outage>()
  by_incident = outages.group_by(outage => outage.incident)
  for name, reports in by_incident {
    invariant every incident: Text, second: Int {
      if down.has(second) {
        has_down(inside, incident, second)
          == (has_down(outages, incident, second)
            and is_inside(windows, min_notice, incident, second)
            and not _rest.has(incident))
      }
    }

    invariant every incident: Text, second: Int {
      if down.has(second) {
        has_down(outside, incident, second)
          == (has_down(outages, incident, second)
            and not is_inside(windows, min_notice, incident, second)
            and not _rest.has(incident))
      }
    }

    out = SpanSet.of(reports.map(outage => outage.span))
    prove every second: Int { out.has(second) == has_down(outages, name, second) }
    announced = timely(windows.get(name) else [], min_notice, down)
    inside.append(as_outages(name, out.intersection(announced).spans))
    outside.append(as_outages(name, out.without(announced).spans))
  }

  (inside, outside)
}
