// The rules in NOTES.md, as statements about a run's record. `run` claims them.
part of simulation

// Rule 1.
pub spec fn phones_show_what_was_written(scenario: Scenario, events: [Event]) -> Bool {
  every event in events {
    if event.what is :shown(shown) { is_as_written(scenario, shown) }
  }
}

pub spec fn is_as_written(scenario: Scenario, shown: Assembled) -> Bool {
  text = scenario.texts.get(Int(shown.text)) else return true
  shown.body == text.request.body and shown.phone == text.request.phone
}

// Rule 2. An attempt also stays with one text.
pub spec fn attempts_keep_to_one_link(events: [Event]) -> Bool {
  every first in events {
    every second in events {
      if first.what is :sent(link, part) and second.what is :sent(other_link, other) {
        if part.attempt == other.attempt { link == other_link and part.text == other.text }
      }
    }
  }
}

// Rule 3. No minute, wherever it starts, holds more parts than the link's rate.
pub spec fn links_keep_to_their_rates(scenario: Scenario, events: [Event]) -> Bool {
  every id, link in scenario.links { is_within_rate(sent_on(events, LinkId(id)), link.rate) }
}

pub spec fn is_within_rate(sent: [Sending], rate: Int) -> Bool {
  rate > 0 and every i in 0..sent.size - rate {
    sent[i + rate].at.micros() - sent[i].at.micros() >= 60_000_000
  }
}

// Rule 3, for stretches of any length.
pub spec fn links_keep_to_their_bursts(scenario: Scenario, events: [Event]) -> Bool {
  every id, link in scenario.links {
    is_within_burst(sent_on(events, LinkId(id)), link.burst)
      and earns_its_turns(sent_on(events, LinkId(id)), link.rate, link.burst)
  }
}

// Any more parts than the burst don't all go in one instant.
pub spec fn is_within_burst(sent: [Sending], burst: Int) -> Bool {
  burst > 0 and every i in 0..sent.size {
    every j in i + burst..sent.size { sent[j].at > sent[i].at }
  }
}

// In any stretch of time, each part beyond the burst takes its share of a minute. So with a burst
// of 1, no two parts are closer than that.
pub spec fn earns_its_turns(sent: [Sending], rate: Int, burst: Int) -> Bool {
  every i in 0..sent.size {
    every j in i + 1..sent.size {
      extra = j - i + 1 - burst
      extra <= 0 or (sent[j].at.micros() - sent[i].at.micros()) * rate >= extra * 60_000_000
    }
  }
}

pub spec fn sent_on(events: [Event], id: LinkId) -> [Sending] {
  events.flat_map(event => {
    if event.what is :sent(link, part) and link == id {
      [Sending { at: event.at, part }]
    } else {
      []
    }
  })
}

// Rules 4 and 5. A part goes before its text expires, on a link to its phone's carrier.
pub spec fn parts_are_fit_to_send(scenario: Scenario, events: [Event]) -> Bool {
  every event in events {
    if event.what is :sent(id, part) { is_fit_to_send(scenario, id, part, event.at) }
  }
}

pub spec fn is_fit_to_send(scenario: Scenario, id: LinkId, part: Part, at: Duration) -> Bool {
  link = scenario.links.get(Int(id)) else return false
  if scenario.texts.get(Int(part.text)) is some(text) {
    (text.request.expires is none or (text.request.expires is some(end) and at < end))
      and part.phone == text.request.phone
      and scenario.phones.get(Int(part.phone)) is some(phone)
      and link.carrier == phone.carrier
  } else {
    true
  }
}

// Rule 5, between gateways. A handover leaves no trace of its own in the record, so
// `World.schedule` requires this of each one that travels.
spec fn goes_to_its_carrier(scenario: Scenario, to: GatewayId, handover: Handover) -> Bool {
  every job in handover.jobs { has_link(scenario, to, job.carrier) }
}

spec fn has_link(scenario: Scenario, gateway: GatewayId, carrier: Str) -> Bool {
  any link in scenario.links { link.gateway == gateway and link.carrier == carrier }
}

// Rule 6. Each text is confirmed, expires or is left over, and just one of those, once.
pub spec fn no_text_vanishes(scenario: Scenario, run: Run) -> Bool {
  every text: TextId {
    times_ended(run.events, text) + times_left(run.leftovers, text)
      == Int(0 <= Int(text) < scenario.texts.size)
  }
}

// And none is dropped as expired before its time, or if it has none.
pub spec fn none_expires_early(scenario: Scenario, events: [Event]) -> Bool {
  every event in events {
    if event.what is :noted(_, :expired(id)) { has_expired(scenario, id, event.at) }
  }
}

pub spec fn has_expired(scenario: Scenario, id: TextId, at: Duration) -> Bool {
  text = scenario.texts.get(Int(id)) else return true
  text.request.expires is some(end) and end <= at
}

pub spec fn times_ended(events: [Event], text: TextId) -> Int {
  events.count(event => event.what is :noted(_, note) and note.ends(text))
}

pub spec fn times_left(leftovers: [Leftover], text: TextId) -> Int {
  leftovers.count(leftover => leftover.text == text)
}

// Rule 7 rests on this. Each showing is of another attempt, whose last part went out.
pub spec fn showings_are_whole_attempts(events: [Event]) -> Bool {
  were_sent = every event in events {
    if event.what is :shown(shown) {
      any other in events { other.what is :sent(_, part) and completes(part, shown) }
    }
  }

  were_sent and attempts_are_shown_once(events)
}

pub spec fn completes(part: Part, shown: Assembled) -> Bool {
  part.attempt == shown.attempt and part.text == shown.text and part.index == part.count - 1
}

pub spec fn attempts_are_shown_once(events: [Event]) -> Bool {
  every j in 0..events.size {
    every i in 0..j {
      if events[i].what is :shown(first) and events[j].what is :shown(second) {
        first.attempt != second.attempt
      }
    }
  }
}

// Rule 8. By rule 1, what was shown was the whole text, on its own phone.
pub spec fn confirmed_texts_were_shown(events: [Event]) -> Bool {
  every event in events {
    if event.what is :noted(_, :confirmed(text)) { was_shown(events, text) }
  }
}

pub spec fn was_shown(events: [Event], text: TextId) -> Bool {
  any event in events { event.what is :shown(shown) and shown.text == text }
}

// Rule 11. It goes by the earlier receipt that each request names.
pub spec fn receipts_keep_order(scenario: Scenario, events: [Event]) -> Bool {
  every j in 0..events.size {
    if events[j].what is :sent(_, part) {
      not is_too_soon(scenario, events[..j], part.text, events[j].at)
    }
  }
}

pub spec fn is_too_soon(scenario: Scenario, so_far: [Event], id: TextId, now: Duration) -> Bool {
  patience = scenario.policy.order_patience else return false
  text = scenario.texts.get(Int(id)) else return false
  earlier = text.request.earlier else return false
  now < text.at + patience and not was_shown(so_far, earlier.text)
}
