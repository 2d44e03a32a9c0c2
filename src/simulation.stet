// Runs the gateways, carriers and phones on one simulated clock, and records what happens.
import ./gateway { Gateway }
import ./handovers { Unanswered }
import ./link { Link, is_counted }
import ./network { Journey, Network }
import ./phone { Phone }
import ./protocol {
  Ack, AttemptId, GatewayId, Handover, Input, Job, LinkId, Message, Note, Output, Part, PhoneId,
  Request, Sending, TextId, all_true_to, confirms, copies_in, endings_in, sendings_in,
}
import ./scenario { Scenario, longest_time }

part simulation_rules, simulation_proof, handover_proof, confirmation_proof, order_proof

// A run ends when nothing is left to do. If something is stuck for good, it ends at this time,
// which is long after the last that a scenario can name, and near the most that a Duration holds.
const end_of_time = longest_time * 1000

pub data Event { at: Duration, what: Happening }

pub type Happening = sent(LinkId, Part) | shown(Assembled) | noted(GatewayId, Note)

// A text that a phone put together.
pub data Assembled { phone: PhoneId, text: TextId, attempt: AttemptId, body: Text }

pub type Place = at(GatewayId) | between(from: GatewayId, to: GatewayId)

// A text that was found in a gateway, or in a handover that never arrived, when the run ended.
pub data Leftover { text: TextId, place: Place }

pub data Run { events: List<Event>, leftovers: List<Leftover> }

type Step = input(GatewayId, Input) | alarm(GatewayId) | part(LinkId, Part) | probe(LinkId)

// `order` keeps steps that are due at the same time in the order that they were scheduled.
type Scheduled { at: Duration, order: Int, step: Step }

fn is_sooner(a: Scheduled, b: Scheduled) -> Bool { (a.at, a.order) < (b.at, b.order) }

type World {
  scenario: read Scenario,
  gateways: List<Gateway>,
  alarms: List<Duration?>,  // When each gateway is next woken.
  phones: List<Phone>,
  network: Network,
  agenda: Heap<Scheduled> = Heap(),
  scheduled_count: Int = 0,
  now: Duration = 0s,
  events: List<Event> = [],
}

pub fn run(scenario: Scenario) -> Run {
  proved require scenario.is_consistent()
  claim phones_show_what_was_written(scenario, result.events)
  claim attempts_keep_to_one_link(result.events)
  claim links_keep_to_their_rates(scenario, result.events)
  claim links_keep_to_their_bursts(scenario, result.events)
  claim parts_are_fit_to_send(scenario, result.events)
  claim no_text_vanishes(scenario, result) and none_expires_early(scenario, result.events)
  claim showings_are_whole_attempts(result.events)
  claim confirmed_texts_were_shown(result.events)
  claim receipts_keep_order(scenario, result.events)

  var world = World.new(scenario)
  proof fresh_gateways_have_no_texts(world.gateways)
  world.schedule_texts()
  world.run_to_end()

  proof sent_parts_keep_rules(scenario, world.gateways, world.events)
  leftovers = leftovers_in(world.gateways)
  Run { events: take world.events, leftovers }
}

fn World.new(scenario: Scenario) -> World {
  World {
    scenario,
    gateways: gateways_for(scenario),
    alarms: List.filled_by(scenario.gateways.size, _ => none),
    phones: List.filled_by(scenario.phones.size, _ => Phone.new()),
    network: Network.new(scenario.network, scenario.outages),
  }
}

fn gateways_for(scenario: Scenario) -> List<Gateway> {
  claim is_wired(scenario, result) and every gateway in result { gateway.is_fresh() }
  claim rooms_are_right(scenario, result)

  var gateways =
    List.filled_by(scenario.gateways.size, id => Gateway.new(GatewayId(id), scenario.policy))
  for id, link in scenario.links {
    invariant is_wired(scenario, gateways) and every gateway in gateways { gateway.is_fresh() }

    gateways[Int(link.gateway)].add_link(LinkId(id), link.carrier, link.rate, link.burst)
    for other, edit gateway in gateways {
      if GatewayId(other) != link.gateway { gateway.add_peer(link.gateway, link.carrier) }
    }
  }

  gateways
}

fn leftovers_in(gateways: [Gateway]) -> List<Leftover> {
  claim every text: TextId { times_left(result, text) == copies_with_all(gateways, text) }

  var leftovers = List<Leftover>()
  for position, gateway in gateways {
    invariant every text: TextId {
      times_left(leftovers, text) == copies_with_first(position, gateways, text)
    }

    id = GatewayId(position)
    leftovers.append(left_at(:at(id), gateway.texts()))
    leftovers.append(untaken_from(id, gateway.handovers.unanswered, gateways))
  }

  leftovers
}

fn untaken_from(giver: GatewayId, handovers: [Unanswered], gateways: [Gateway]) -> List<Leftover> {
  claim every text: TextId {
    times_left(result, text) == in_transit(gateways, giver, handovers, text)
  }

  var leftovers = List<Leftover>()
  for done, each in handovers {
    invariant every text: TextId {
      times_left(leftovers, text) == in_transit(gateways, giver, handovers[..done], text)
    }

    if gateways[Int(each.peer)].handovers.has_taken(giver, each.handover.serial) { continue }
    leftovers.append(left_at(:between(giver, each.peer), each.handover.jobs.map(job => job.text)))
  }

  leftovers
}

fn left_at(place: Place, texts: [TextId]) -> List<Leftover> {
  claim every text: TextId { times_left(result, text) == texts.count_of(text) }

  texts.map(text => Leftover { text, place })
}

fn World.schedule_texts(edit self) {
  proved require @is_sound([])
  claim @is_sound([])
  claim every text: TextId {
    @copies(text) == old @copies(text) + Int(0 <= Int(text) < @scenario.texts.size)
  }

  for done, text in @scenario.texts {
    invariant every id: TextId { @copies(id) == old @copies(id) + Int(0 <= Int(id) < done) }

    @schedule(text.at, :input(text.gateway, :request(text.request)))
  }
}

fn World.run_to_end(edit self) {
  proved require @is_sound([])
  claim @is_sound([])
  claim @agenda.items().is_empty()
  claim every text: TextId { @copies(text) == old @copies(text) }

  while @agenda.pop(is_sooner) is some(next) {
    invariant every text: TextId { @copies(text) == old @copies(text) }
    invariant @is_sound([])

    if next.at < @now { panic("the clock never goes back") }
    @now = next.at
    @take_step(next.step)
  }
}

fn World.schedule(edit self, at: Duration, take step: Step) {
  proved require @may_happen(step) and is_on_time(@scenario, step, at)
  claim if old @is_agenda_sound() { @is_agenda_sound() }
  claim every text: TextId {
    @copies(text) == old @copies(text) + if at <= end_of_time { (old step).copies(text) } else { 0 }
  }

  if at > end_of_time { return }
  @agenda.push(Scheduled { at, order: @scheduled_count, step }, is_sooner)
  @scheduled_count += 1
}

fn World.transmit(edit self, journey: Journey, step: Step) {
  proved require @may_happen(step)
  proved require step is not :input(_, :request(_))
  claim if old @is_agenda_sound() { @is_agenda_sound() }
  claim every text: TextId { @copies(text) == old @copies(text) }

  arrivals = @network.arrivals(journey, @now)
  for at in arrivals { @schedule(at, step) }
}

fn World.record(edit self, take what: Happening) {
  claim every text: TextId { was_shown(@events, text) or not was_shown(old @events, text) }
  claim if receipts_keep_order(@scenario, old @events)
      and not ((old what) is :sent(_, part)
        and is_too_soon(@scenario, old @events, part.text, @now)) {
    receipts_keep_order(@scenario, @events)
  }

  @events.push(Event { at: @now, what })
}

fn World.take_step(edit self, step: Step) {
  proved require @is_sound([]) and @may_happen(step) and is_on_time(@scenario, step, @now)
  claim @is_sound([])
  claim every text: TextId { @copies(text) == old @copies(text) + step.copies(text) }

  match step {
    :input(gateway, input) => @run_gateway(gateway, input)
    :alarm(gateway) => if @alarms[Int(gateway)] == @now {
      @alarms[Int(gateway)] = none
      @run_gateway(gateway, :wake)
    }
    :part(link, part) => @deliver(link, part)
    :probe(link) => @answer(link, :probe_answer(link))
  }
}

fn World.run_gateway(edit self, id: GatewayId, input: Input) {
  proved require @is_sound([]) and @may_happen(:input(id, input))
  proved require is_on_time(@scenario, :input(id, input), @now)
  claim @is_sound([])
  claim every text: TextId {
    @copies(text) == old @copies(text) + requested_by(input, text)
  }

  outputs = @hand_in(id, input)
  for done, output in outputs {
    invariant @is_sound(outputs[done..])
    invariant every text: TextId {
      @copies(text) + endings_in(outputs[done..], text)
        == old @copies(text) + requested_by(input, text)
    }

    @carry_out(id, output, proof_only(outputs[done + 1..]))
  }

  wake = @gateways[Int(id)].next_wake(@now) else return
  if @alarms[Int(id)] is some(alarm) and alarm <= wake { return }
  @alarms[Int(id)] = wake
  @schedule(wake, :alarm(id))
}

fn World.hand_in(edit self, id: GatewayId, input: Input) -> List<Output> {
  proved require @is_sound([]) and @may_happen(:input(id, input))
  proved require is_on_time(@scenario, :input(id, input), @now)
  claim @is_sound(result)
  claim every output in result { @may_put_out(id, output) }
  claim every text: TextId {
    @copies(text) == old @copies(text) + requested_by(input, text) - endings_in(result, text)
  }

  proof sent_parts_are_genuine(@scenario, @gateways, @events)
  prove have_genuine_parts(@scenario, @gateways, @phones)
  spec before = @gateways
  outputs = @gateways[Int(id)].handle(input, @now)
  proof handovers_stay_right(before, @gateways, id, input)
  prove count_only_received(@gateways, @phones)
  prove every text: TextId {
    if confirms(outputs, text) { was_shown(@events, text) }
  } by {
    if confirms(outputs, text) and input is :ack(link, ack) {
      finished_text_was_shown(@scenario, before, @phones, @events, id, link, ack, text)
    }
  }

  proof handling_keeps_order(@scenario, before, @gateways, @events, id, input, @now)
  prove every text: TextId {
    copies_with_all(@gateways, text) + endings_in(outputs, text)
      == copies_with_all(before, text) + requested_by(input, text)
  } by {
    handling_loses_none(before, @gateways, id, input, text, outputs)
  }

  outputs
}

fn World.carry_out(edit self, id: GatewayId, output: Output, later: ProofOnly<List<Output>>) {
  proved require @is_sound([output] + later) and @may_put_out(id, output)
  claim @is_sound(later)
  claim every text: TextId {
    @copies(text) == old @copies(text) + endings_in([output], text)
  }

  prove every text: TextId {
    if confirms(later, text) { confirms([output] + later, text) }
  }

  prove if output is :note(:confirmed(text)) { confirms([output] + later, text) }
  match output {
    :part(link, part) => {
      prove log_of(@scenario, @gateways, link).has(Sending { at: @now, part })
      prove part.attempt.link == link
      proof logged_part_is_not_early(@scenario, @gateways, @events, link, part, @now)
      @record(:sent(link, part))
      @transmit(:to_carrier(link), :part(link, part))
    }
    :probe(link) => @transmit(:to_carrier(link), :probe(link))
    :message(peer, message) => @transmit(:between(id, peer), :input(peer, :message(id, message)))
    :note(note) => @record(:noted(id, note))
  }
}

// The carrier passes a part to the phone and acknowledges it, even if it has seen it before.
fn World.deliver(edit self, link: LinkId, part: Part) {
  proved require @is_sound([]) and @may_happen(:part(link, part))
  claim @is_sound([])
  claim every text: TextId { @copies(text) == old @copies(text) }

  // The phone forgets nothing, so an attempt that it has shown can't be completed again.
  spec phones_before = @phones
  spec events_before = @events
  proof sent_parts_are_genuine(@scenario, @gateways, @events)
  prove have_genuine_parts(@scenario, @gateways, @phones)
  received = @phones[Int(part.phone)].receive(part)

  // An attempt that was whole stays whole.
  prove every other: Part {
    if has_whole(phones_before, other) { has_whole(@phones, other) }
  }

  prove every id: LinkId {
    every ack: Ack {
      if was_received(phones_before, id, ack) { was_received(@phones, id, ack) }
    }
  }

  prove phones_keep_what_they_showed(@phones, @events)
  if received is some(whole) {
    body = whole.map(each => each.content).join("")
    shown = Assembled { phone: part.phone, text: part.text, attempt: part.attempt, body }
    proof one_attempt_spells_its_text(@scenario, @gateways, part, whole, shown)
    prove every event in @events {
      if event.what is :shown(earlier) { earlier.attempt != part.attempt }
    }

    spec last = whole[part.count - 1]
    prove was_sent(@events, last) and completes(last, shown) and has_whole(@phones, last)
    @record(:shown(shown))
  }

  proof receiving_shows_whole_texts(
    @scenario, @gateways, phones_before, @phones, events_before, @events, part,
  )
  @answer(link, :ack(link, part.ack()))
}

fn World.answer(edit self, link: LinkId, take input: Input) {
  proved require input is :probe_answer(_)
    or (input is :ack(on, ack) and was_received(@phones, on, ack))
  claim if old @is_agenda_sound() { @is_agenda_sound() }
  claim every text: TextId { @copies(text) == old @copies(text) }

  @transmit(:from_carrier(link), :input(@scenario.links[Int(link)].gateway, input))
}
