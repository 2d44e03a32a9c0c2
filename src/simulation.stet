// Runs the gateways, carriers and phones on one simulated clock, and records what happens.
import ./gateway { Gateway }
import ./network { Journey, Network }
import ./phone { Phone }
import ./protocol { AttemptId, GatewayId, Input, LinkId, Note, Part, PhoneId, TextId }
import ./scenario { Scenario, longest_time }

// A run ends when nothing is left to do. If something is stuck for good, it ends at this time,
// which is long after the last that a scenario can name, and near the most that a Duration holds.
const end_of_time = longest_time * 1000

pub data Event { at: Duration, what: Happening }

pub type Happening = sent(LinkId, Part) | shown(Assembled) | noted(GatewayId, Note)

// A text that a phone put together.
pub data Assembled { phone: PhoneId, text: TextId, attempt: AttemptId, body: Text }

pub type Place = at(GatewayId) | between(from: GatewayId, to: GatewayId)

// A text that was found in a gateway, or in a handover that never arrived, when the run ended.
pub data Leftover { text: TextId, place: Place }

pub data Run { events: List<Event>, leftovers: List<Leftover> }

type Step = input(GatewayId, Input) | alarm(GatewayId) | part(LinkId, Part) | probe(LinkId)

// `order` keeps steps that are due at the same time in the order that they were scheduled.
type Scheduled { at: Duration, order: Int, step: Step }

fn is_sooner(a: Scheduled, b: Scheduled) -> Bool { (a.at, a.order) < (b.at, b.order) }

type World {
  scenario: read Scenario,
  gateways: List<Gateway>,
  alarms: List<Duration?>,  // When each gateway is next woken.
  phones: List<Phone>,
  network: Network,
  agenda: Heap<Scheduled> = Heap(),
  scheduled_count: Int = 0,
  now: Duration = 0s,
  events: List<Event> = [],
}

pub fn run(scenario: Scenario) -> Run {
  var world = World {
    scenario,
    gateways: List.filled_by(scenario.gateways.size, _ => Gateway.new(scenario.policy)),
    alarms: List.filled_by(scenario.gateways.size, _ => none),
    phones: List.filled_by(scenario.phones.size, _ => Phone.new()),
    network: Network.new(scenario.network, scenario.outages),
  }

  for id, link in scenario.links {
    world.gateways[Int(link.gateway)].add_link(LinkId(id), link.carrier, link.rate)
    for other, edit gateway in world.gateways {
      if GatewayId(other) != link.gateway { gateway.add_peer(link.gateway, link.carrier) }
    }
  }

  for text in scenario.texts {
    world.schedule(text.at, :input(text.gateway, :request(text.request)))
  }

  while world.agenda.pop(is_sooner) is some(next) and next.at <= end_of_time {
    world.now = next.at
    world.take_step(next.step)
  }

  leftovers = leftovers_in(world.gateways)
  Run { events: take world.events, leftovers }
}

fn leftovers_in(gateways: [Gateway]) -> List<Leftover> {
  var leftovers = List<Leftover>()
  for position, gateway in gateways {
    id = GatewayId(position)
    for text in gateway.texts() { leftovers.push(Leftover { text, place: :at(id) }) }
    for each in gateway.handovers.unanswered {
      if gateways[Int(each.peer)].handovers.has_taken(id, each.handover.serial) { continue }
      for job in each.handover.jobs {
        leftovers.push(Leftover { text: job.text, place: :between(id, each.peer) })
      }
    }
  }

  leftovers
}

fn World.schedule(edit self, at: Duration, take step: Step) {
  @agenda.push(Scheduled { at, order: @scheduled_count, step }, is_sooner)
  @scheduled_count += 1
}

fn World.transmit(edit self, journey: Journey, step: Step) {
  arrivals = @network.arrivals(journey, @now)
  for at in arrivals { @schedule(at, step) }
}

fn World.record(edit self, take what: Happening) { @events.push(Event { at: @now, what }) }

fn World.take_step(edit self, step: Step) {
  match step {
    :input(gateway, input) => @run_gateway(gateway, input)
    :alarm(gateway) => if @alarms[Int(gateway)] == @now {
      @alarms[Int(gateway)] = none
      @run_gateway(gateway, :wake)
    }
    :part(link, part) => @deliver(link, part)
    :probe(link) => @answer(link, :probe_answer(link))
  }
}

fn World.run_gateway(edit self, id: GatewayId, input: Input) {
  outputs = @gateways[Int(id)].handle(input, @now)
  for output in outputs {
    match output {
      :part(link, part) => {
        @record(:sent(link, part))
        @transmit(:to_carrier(link), :part(link, part))
      }
      :probe(link) => @transmit(:to_carrier(link), :probe(link))
      :message(peer, message) => @transmit(:between(id, peer), :input(peer, :message(id, message)))
      :note(note) => @record(:noted(id, note))
    }
  }

  wake = @gateways[Int(id)].next_wake(@now) else return
  if @alarms[Int(id)] is some(alarm) and alarm <= wake { return }
  @alarms[Int(id)] = wake
  @schedule(wake, :alarm(id))
}

// The carrier passes a part to the phone and acknowledges it, even if it has seen it before.
fn World.deliver(edit self, link: LinkId, part: Part) {
  if @phones[Int(part.phone)].receive(part) is some(whole) {
    body = whole.map(each => each.content).join("")
    @record(:shown(Assembled { phone: part.phone, text: part.text, attempt: part.attempt, body }))
  }

  @answer(link, :ack(link, part.ack()))
}

fn World.answer(edit self, link: LinkId, take input: Input) {
  @transmit(:from_carrier(link), :input(@scenario.links[Int(link)].gateway, input))
}
