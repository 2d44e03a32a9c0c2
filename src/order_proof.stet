// Why no receipt is sent too soon. A gateway only knows of confirmations that are true, so until
// the earlier receipt is shown or patience runs out, the later one is in no line, handover or link.
// None of this runs.
part of simulation

spec fn World.keeps_order(self) -> Bool {
  rooms_are_right(@scenario, @gateways)
    and know_truly(@gateways, @events)
    and early_texts_stay_out(@scenario, @gateways, @events, @now)
    and receipts_keep_order(@scenario, @events)
}

spec fn rooms_are_right(scenario: Scenario, gateways: [Gateway]) -> Bool {
  every gateway in gateways {
    gateway.waiting_room.patience == (scenario.policy.order_patience else 0s)
      and every text in scenario.texts {
        gateway.waiting_room.is_right_about(text.request, text.at)
      }
  }
}

spec fn know_truly(gateways: [Gateway], events: [Event]) -> Bool {
  every gateway in gateways {
    every text: TextId {
      if gateway.waiting_room.is_confirmed(text) { was_shown(events, text) }
    }
  }
}

spec fn early_texts_stay_out(
  scenario: Scenario,
  gateways: [Gateway],
  events: [Event],
  now: Duration,
) -> Bool {
  every text: TextId {
    if is_too_soon(scenario, events, text, now) {
      every gateway in gateways { gateway.lines_lack(text) }
    }
  }
}

spec fn is_true_word(events: [Event], message: Message) -> Bool {
  :letter(letter) = message else return true
  every word in letter.words {
    if word is :confirmed(text) { was_shown(events, text) }
  }
}

// A text is handed in at the time that the scenario gives.
spec fn is_on_time(scenario: Scenario, step: Step, at: Duration) -> Bool {
  :input(_, :request(request)) = step else return true
  scenario.texts.get(Int(request.text)) is some(text) and text.at == at
}

// One gateway has handled an input, and still knows only what's so.
proof fn handling_keeps_order(
  scenario: Scenario,
  before: [Gateway],
  after: [Gateway],
  events: [Event],
  id: GatewayId,
  input: Input,
  now: Duration,
) {
  require scenario.is_consistent(), has_handled(before, after, id, input)
  require rooms_are_right(scenario, before), early_texts_stay_out(scenario, before, events, now)
  require every text in scenario.texts { input.is_right_about(text.request, text.at, now) }
  require after[Int(id)].keeps_order(before[Int(id)], input, now), know_truly(after, events)
  claim rooms_are_right(scenario, after)
  claim early_texts_stay_out(scenario, after, events, now)

  prove every text: TextId {
    if is_too_soon(scenario, events, text, now) { after[Int(id)].lines_lack(text) }
  } by {
    if is_too_soon(scenario, events, text, now) and scenario.texts.get(Int(text)) is some(plan) {
      if input is :message(from, :handover(handover))
          and is_unanswered(before, from, id, handover) {
        lacking_jobs(before[Int(from)], handover.jobs, plan.request)
      }
    }
  }
}

// No job is true to two requests for its text that differ.
proof fn lacking_jobs(gateway: Gateway, jobs: [Job], request: Request) {
  require gateway.lines_lack(request.text)
  require every other: Request {
    if gateway.lines_are_true_to(other) { all_true_to(jobs, other) }
  }

  claim every job in jobs { job.text != request.text }

  prove all_true_to(jobs, Request { ..request, kind: :code })
  prove all_true_to(jobs, Request { ..request, kind: :receipt })
}

proof fn logged_part_is_not_early(
  scenario: Scenario,
  gateways: [Gateway],
  events: [Event],
  id: LinkId,
  part: Part,
  now: Duration,
) {
  require scenario.is_consistent(), early_texts_stay_out(scenario, gateways, events, now)
  require log_of(scenario, gateways, id).has(Sending { at: now, part })
  claim not is_too_soon(scenario, events, part.text, now)

  if is_too_soon(scenario, events, part.text, now)
      and scenario.texts.get(Int(part.text)) is some(text)
      and link_of(scenario, gateways, id) is some(link) {
    gateway = gateways[Int(scenario.links[Int(id)].gateway)]
    lacking_jobs(gateway, link.started, text.request)
  }
}
