// What holds of a World between steps, and why the rules follow from it. None of this runs.
part of simulation

// `pending` is what a gateway has put out that hasn't been carried out yet.
spec fn World.is_sound(self, pending: [Output]) -> Bool {
  @scenario.is_consistent()
    and is_wired(@scenario, @gateways)
    and are_true(@scenario, @gateways)
    and logs_match(@scenario, @gateways, @events, pending, @now)
    and trade_rightly(@scenario, @gateways)
    and takers_are_right(@gateways)
    and phones_have_only_sent_parts(@phones, @events)
    and phones_show_what_was_written(@scenario, @events)
    and phones_keep_what_they_showed(@phones, @events)
    and none_expires_early(@scenario, @events)
    and attempts_are_shown_once(@events)
    and @confirms_truly(pending)
    and @keeps_order()
    and @is_agenda_sound()
}

// A gateway has no link but those that the scenario gives it.
spec fn is_wired(scenario: Scenario, gateways: [Gateway]) -> Bool {
  every position, gateway in gateways {
    every id: LinkId {
      if gateway.link(id) is some(link) {
        scenario.links.get(Int(id)) is some(plan)
          and Int(plan.gateway) == position
          and plan.carrier == link.carrier
          and plan.rate == link.pacer.rate
          and plan.burst == link.pacer.burst
      }
    }
  }
}

spec fn are_true(scenario: Scenario, gateways: [Gateway]) -> Bool {
  every text in scenario.texts {
    every gateway in gateways { gateway.is_true_to(text.request) }
  }
}

spec fn link_of(scenario: Scenario, gateways: [Gateway], id: LinkId) -> Link? {
  plan = try scenario.links.get(Int(id))
  gateway = try gateways.get(Int(plan.gateway))
  gateway.link(id)
}

spec fn log_of(scenario: Scenario, gateways: [Gateway], id: LinkId) -> [Sending] {
  link = link_of(scenario, gateways, id) else return []
  link.log
}

// What the run records of a link is that link's own log.
spec fn logs_match(
  scenario: Scenario,
  gateways: [Gateway],
  events: [Event],
  pending: [Output],
  now: Duration,
) -> Bool {
  every id: LinkId {
    log_of(scenario, gateways, id) == sent_on(events, id) + sendings_in(pending, id, now)
  }
}

spec fn trade_rightly(scenario: Scenario, gateways: [Gateway]) -> Bool {
  every gateway in gateways {
    every each in gateway.handovers.unanswered { has_link(scenario, each.peer, each.carrier) }
  }
}

spec fn was_sent(events: [Event], part: Part) -> Bool {
  any event in events { event.what is :sent(_, sent) and sent == part }
}

spec fn phones_have_only_sent_parts(phones: [Phone], events: [Event]) -> Bool {
  every phone in phones {
    every _, part in phone.parts { was_sent(events, part) }
  }
}

spec fn phones_keep_what_they_showed(phones: [Phone], events: [Event]) -> Bool {
  every event in events {
    if event.what is :shown(shown) {
      any other in events {
        other.what is :sent(_, part) and completes(part, shown) and has_whole(phones, part)
      }
    }
  }
}

// The part's phone has every part of its attempt.
spec fn has_whole(phones: [Phone], part: Part) -> Bool {
  phone = phones.get(Int(part.phone)) else return false
  every index in 0..part.count { phone.parts.has((part.attempt, index)) }
}

spec fn World.is_agenda_sound(self) -> Bool {
  every next in @agenda.items() {
    @may_happen(next.step) and is_on_time(@scenario, next.step, next.at)
  }
}

spec fn World.may_happen(self, step: Step) -> Bool {
  match step {
    :input(_, :request(request)) =>
      @scenario.texts.get(Int(request.text)) is some(text) and text.request == request
    :input(to, :message(from, message)) => may_say(@scenario, from, to, message)
      and is_backed(@gateways, from, to, message)
      and is_true_word(@events, message)
    :input(_, :ack(link, ack)) => was_received(@phones, link, ack)
    :part(link, part) => was_sent(@events, part) and part.attempt.link == link
    else => true
  }
}

spec fn World.may_put_out(self, from: GatewayId, output: Output) -> Bool {
  match output {
    :message(to, message) => may_say(@scenario, from, to, message)
      and is_backed(@gateways, from, to, message)
      and is_true_word(@events, message)
    :note(:expired(text)) => has_expired(@scenario, text, @now)
    else => true
  }
}

spec fn may_say(scenario: Scenario, from: GatewayId, to: GatewayId, message: Message) -> Bool {
  match message {
    :offer(carrier, _) => has_link(scenario, from, carrier)
    :handover(handover) => goes_to_its_carrier(scenario, to, handover)
      and every text in scenario.texts { all_true_to(handover.jobs, text.request) }
    else => true
  }
}

proof fn sent_parts_keep_rules(scenario: Scenario, gateways: [Gateway], events: [Event]) {
  require scenario.is_consistent(), is_wired(scenario, gateways), are_true(scenario, gateways)
  require every id: LinkId { log_of(scenario, gateways, id) == sent_on(events, id) }
  claim attempts_keep_to_one_link(events)
  claim links_keep_to_their_rates(scenario, events)
  claim links_keep_to_their_bursts(scenario, events)
  claim parts_are_fit_to_send(scenario, events)

  prove every id, plan in scenario.links {
    earns_its_turns(sent_on(events, LinkId(id)), plan.rate, plan.burst)
  } by {
    if link_of(scenario, gateways, LinkId(id)) is some(link) { link_earns_its_turns(link) }
  }

  prove every event in events {
    if event.what is :sent(id, part) {
      is_logged(scenario, gateways, id, event.at, part)
        and is_fit_to_send(scenario, id, part, event.at)
    }
  } by {
    if event.what is :sent(id, part) {
      sent_part_is_logged(scenario, gateways, events, event, id, part)
      logged_part_is_fit(scenario, gateways, id, event.at, part)
    }
  }
}

proof fn link_earns_its_turns(link: Link) {
  claim earns_its_turns(link.log, link.pacer.rate, link.pacer.burst)

  spec log = link.log
  spec pacer = link.pacer
  prove every i in 0..log.size {
    every j in i + 1..log.size {
      extra = j - i + 1 - pacer.burst
      extra <= 0 or (log[j].at.micros() - log[i].at.micros()) * pacer.rate >= extra * 60_000_000
    }
  } by {
    gaps_make_up_minutes(
      log[j].at.micros() - log[i].at.micros(),
      j - i + 1 - pacer.burst,
      pacer.gap.micros(),
      pacer.rate,
    )
  }
}

proof fn gaps_make_up_minutes(time: Int, count: Int, gap: Int, rate: Int) {
  require rate > 0, gap * rate >= 60_000_000, time >= count * gap
  claim count <= 0 or time * rate >= count * 60_000_000
}

// The part is in its link's log, and so is a part of a job that's true to the scenario.
spec fn is_logged(
  scenario: Scenario,
  gateways: [Gateway],
  id: LinkId,
  at: Duration,
  part: Part,
) -> Bool {
  plan = scenario.links.get(Int(id)) else return false
  link = link_of(scenario, gateways, id) else return false
  job = link.started.get(part.attempt.serial) else return false
  part.attempt.link == id
    and part.is_from(job)
    and job.carrier == plan.carrier
    and (job.expires is none or (job.expires is some(end) and at < end))
    and every text in scenario.texts { job.is_true_to(text.request) }
}

proof fn sent_part_is_logged(
  scenario: Scenario,
  gateways: [Gateway],
  events: [Event],
  event: Event,
  id: LinkId,
  part: Part,
) {
  require is_wired(scenario, gateways), are_true(scenario, gateways)
  require log_of(scenario, gateways, id) == sent_on(events, id)
  require events.has(event), event.what == :sent(id, part)
  claim is_logged(scenario, gateways, id, event.at, part)

  prove sent_on(events, id).has(Sending { at: event.at, part })
}

proof fn logged_part_is_fit(
  scenario: Scenario,
  gateways: [Gateway],
  id: LinkId,
  at: Duration,
  part: Part,
) {
  require scenario.is_consistent(), is_logged(scenario, gateways, id, at, part)
  claim is_fit_to_send(scenario, id, part, at)

  if scenario.texts.get(Int(part.text)) is some(text) {
    prove text.request.text == part.text
    prove part.phone == text.request.phone
    prove text.request.expires is none or (text.request.expires is some(end) and at < end)
    prove scenario.links.get(Int(id)) is some(link) and link.carrier == text.request.carrier
  }
}

spec fn job_of(scenario: Scenario, gateways: [Gateway], attempt: AttemptId) -> Job? {
  link = try link_of(scenario, gateways, attempt.link)
  link.started.get(attempt.serial)
}

spec fn is_genuine(scenario: Scenario, gateways: [Gateway], part: Part) -> Bool {
  job = job_of(scenario, gateways, part.attempt) else return false
  part.is_from(job) and every text in scenario.texts { job.is_true_to(text.request) }
}

proof fn sent_parts_are_genuine(scenario: Scenario, gateways: [Gateway], events: [Event]) {
  require is_wired(scenario, gateways), are_true(scenario, gateways)
  require every id: LinkId { log_of(scenario, gateways, id) == sent_on(events, id) }
  claim every event in events {
    if event.what is :sent(_, part) { is_genuine(scenario, gateways, part) }
  } by {
    if event.what is :sent(id, part) {
      sent_part_is_logged(scenario, gateways, events, event, id, part)
    }
  }
}

proof fn one_attempt_spells_its_text(
  scenario: Scenario,
  gateways: [Gateway],
  part: Part,
  whole: [Part],
  shown: Assembled,
) {
  require scenario.is_consistent(), is_genuine(scenario, gateways, part), whole.size == part.count
  require every index, each in whole {
    each.attempt == part.attempt and each.index == index and is_genuine(scenario, gateways, each)
  }

  require shown.text == part.text, shown.phone == part.phone
  require shown.body == whole.map(each => each.content).join("")
  claim is_as_written(scenario, shown)

  if job_of(scenario, gateways, part.attempt) is some(job) {
    prove whole.map(each => each.content) == job.parts
  }
}

// Counts the text wherever it may be: yet to be handed in, with the gateways, or ended.
spec fn World.copies(self, text: TextId) -> Int {
  @agenda.items().sum(next => next.step.copies(text))
    + copies_with_all(@gateways, text)
    + times_ended(@events, text)
}

spec fn Step.copies(self, text: TextId) -> Int {
  if self is :input(_, input) { requested_by(input, text) } else { 0 }
}

proof fn fresh_gateways_have_no_texts(gateways: [Gateway]) {
  require every gateway in gateways { gateway.is_fresh() }
  claim every text: TextId {
    every count in 0..=gateways.size { copies_with_first(count, gateways, text) == 0 }
  }
}
