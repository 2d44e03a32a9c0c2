// Decides the fate of each message: when it arrives, and whether it's lost or repeated.
import random { Rng }
import ./scenario { Conditions, Outage }
import ./protocol { GatewayId, LinkId }

pub type Journey = to_carrier(LinkId) | from_carrier(LinkId) | between(GatewayId, GatewayId)

// What an outage can break. A gateway has one uplink for all its talk with the others.
type Wire = to_carrier(LinkId) | from_carrier(LinkId) | uplink(GatewayId)

// An outage that never ends has no `until`.
type Span { from: Duration, until: Duration? }

pub type Network {
  conditions: Conditions,
  rng: Rng,
  breaks: Map<Wire, List<Span>>,  // Each list is in order, and its spans don't overlap.
}

fn wires_broken_by(outage: Outage) -> List<Wire> {
  match outage.fault {
    :link_down(link) => [:to_carrier(link), :from_carrier(link)]
    :acks_lost(link) => [:from_carrier(link)]
    :gateway_cut_off(gateway) => [:uplink(gateway)]
  }
}

pub fn Network.new(conditions: Conditions, outages: [Outage]) -> Network {
  var breaks = Map<Wire, List<Span>>()
  for outage in outages.sorted_by(outage => outage.from) {
    for wire in wires_broken_by(outage) {
      add_span(edit breaks.get_or_insert(wire, []), Span { from: outage.from, until: outage.until })
    }
  }

  Network { conditions, rng: random.new(conditions.seed), breaks }
}

fn Span.lasts_past(self, time: Duration) -> Bool {
  @until is none or (@until is some(end) and end > time)
}

fn add_span(edit spans: List<Span>, span: Span) {
  if edit spans.last() is some(last) and last.lasts_past(span.from) {
    if last.until is some(end) and span.lasts_past(end) { last.until = span.until }
  } else {
    spans.push(span)
  }
}

// Returns the times at which copies of a message that's sent now will arrive. A copy is lost if a
// wire is broken at any moment of its journey.
pub fn Network.arrivals(edit self, journey: Journey, now: Duration) -> List<Duration> {
  var times = List<Duration>()
  copies = if @rng.chance(@conditions.repeats) { 2 } else { 1 }
  for _ in 0..copies {
    arrival = now + @conditions.delay + @rng.below(@conditions.jitter.micros() + 1) * 1us
    is_lost = @rng.chance(@conditions.loss) or @is_interrupted(journey, now, arrival)
    if not is_lost { times.push(arrival) }
  }

  times
}

fn Network.is_interrupted(self, journey: Journey, from: Duration, to: Duration) -> Bool {
  match journey {
    :to_carrier(link) => @is_broken(:to_carrier(link), from, to)
    :from_carrier(link) => @is_broken(:from_carrier(link), from, to)
    :between(a, b) => @is_broken(:uplink(a), from, to) or @is_broken(:uplink(b), from, to)
  }
}

fn Network.is_broken(self, wire: Wire, from: Duration, to: Duration) -> Bool {
  spans = @breaks.get(wire) else return false
  started = spans.partition_point(span => span.from <= to)
  started > 0 and spans[started - 1].lasts_past(from)
}
