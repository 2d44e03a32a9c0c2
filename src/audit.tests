// Checks a run's record against the rules in NOTES.md. It calls none of the nodes' code.
import ./outcomes { tally }
import ./protocol { AttemptId, GatewayId, LinkId, TextId }
import ./scenario { Scenario, TextPlan }
import ./simulation { Event, Place, Run }

pub fn audit(scenario: Scenario, run: Run) {
  audit_parts(scenario, run)
  audit_rates(scenario, run)
  audit_phones(scenario, run)
  audit_outcomes(scenario, run)
  audit_tally(scenario, run)
  audit_restarts(scenario, run)
  audit_second_copies(scenario, run)
  audit_custody(scenario, run)
  audit_order(scenario, run)
  audit_waiting(scenario, run)
}

pub fn times_shown(run: Run, text: Int) -> Int {
  run.events.count(event => event.what is :shown(shown) and shown.text == TextId(text))
}

pub fn times_confirmed(run: Run, text: Int) -> Int {
  run.events.count(event => event.what is :noted(_, :confirmed(id)) and id == TextId(text))
}

// Rules 2, 4 and 5.
fn audit_parts(scenario: Scenario, run: Run) {
  var owners = Map<AttemptId, (LinkId, TextId)>()
  for event in run.events {
    :sent(link, part) = event.what else continue
    text = scenario.texts[Int(part.text)]
    expect owners.get_or_insert(part.attempt, (link, part.text)) == (link, part.text)
    expect event.at >= text.at
    if text.request.expires is some(end) { expect event.at < end }
    expect scenario.links[Int(link)].carrier == scenario.phones[Int(text.request.phone)].carrier
  }
}

pub fn times_sent(run: Run, link: Int) -> List<Duration> {
  run.events.filter_map(event => {
    if event.what is :sent(on, _) and on == LinkId(link) { event.at } else { none }
  })
}

// Rule 3. Each part also spends a turn, which is worth a minute of credit. With a burst of 1, that
// means that the parts are evenly spaced.
fn audit_rates(scenario: Scenario, run: Run) {
  for id, link in scenario.links {
    times = times_sent(run, id)
    var credit = 1m * link.burst, last = 0s
    for position, at in times {
      if position >= link.rate { expect at - times[position - link.rate] >= 1m }
      if position >= link.burst { expect at > times[position - link.burst] }
      credit = min(credit + (at - last) * link.rate, 1m * link.burst) - 1m
      expect credit >= 0s
      last = at
    }
  }
}

// Rule 1.
fn audit_phones(scenario: Scenario, run: Run) {
  var sent = Map<AttemptId, Map<Int, Text>>(), finished = Set<AttemptId>()
  for event in run.events {
    if event.what is :sent(_, part) {
      sent.get_or_insert(part.attempt, Map()).put(part.index, part.content)
    }

    :shown(shown) = event.what else continue
    request = scenario.texts[Int(shown.text)].request
    expect shown.phone == request.phone and shown.body == request.body
    expect sent[shown.attempt].values().join("") == shown.body
    expect not finished.has(shown.attempt)
    finished.add(shown.attempt)
  }
}

// Rule 6. Each text has exactly one ending, or is still there when the run ends.
fn audit_outcomes(scenario: Scenario, run: Run) {
  for id, text in scenario.texts {
    var endings = times_confirmed(run, id)
    if endings > 0 { expect times_shown(run, id) > 0 }
    for event in run.events {
      if event.what is :noted(_, :expired(expired)) and expired == TextId(id) {
        expect text.request.expires is some(end) and event.at >= end
        endings += 1
      }
    }

    expect endings + run.leftovers.count(leftover => leftover.text == TextId(id)) == 1
  }
}

// Rules 6 and 7, for what the report is made from.
fn audit_tally(scenario: Scenario, run: Run) {
  for id, outcome in tally(scenario, run) {
    expect (outcome.status is :confirmed) == (times_confirmed(run, id) == 1)
    if outcome.status is not :confirmed {
      expect (outcome.status is :stuck) == (scenario.texts[id].request.expires is none)
    }

    expect outcome.times_shown == times_shown(run, id)
    if outcome.times_shown > 1 { expect outcome.may_have_arrived_twice() }
  }
}

// A text has one attempt at a time. It's only taken off a link that answers if the attempts that
// are open there could need more turns than it has before the text expires (rule 14).
fn audit_restarts(scenario: Scenario, run: Run) {
  var current = Map<TextId, AttemptId>(), abandoned = Set<AttemptId>(), silent = Set<LinkId>()
  for position, event in run.events {
    match event.what {
      :sent(link, part) => {
        expect current.get_or_insert(part.text, part.attempt) == part.attempt
        expect not abandoned.has(part.attempt) and not silent.has(link)
      }
      :noted(_, :silent(link)) => { silent.add(link) }
      :noted(_, :answering(link)) => { silent.swap_remove(link) }
      :noted(_, :restarted(text, link)) => {
        if not silent.has(link) {
          end = scenario.texts[Int(text)].request.expires
            else panic("it had all the time it needed")
          expect all_sent_by(scenario, run.events[..position], link, event.at) >= end
        }

        abandoned.add(current.swap_remove(text) else panic("it was never started"))
      }
      else => {}
    }
  }
}

// Returns a time by which the link could have sent the rest of each attempt that it had open, even
// if it had to repeat the latest part of each.
fn all_sent_by(scenario: Scenario, events: [Event], link: LinkId, now: Duration) -> Duration {
  var parts_left = Map<TextId, Int>(), times = List<Duration>()
  for event in events {
    match event.what {
      :sent(on, part) if on == link => {
        parts_left[part.text] = part.count - part.index
        times.push(event.at)
      }
      :noted(_, :confirmed(text) | :expired(text)) => { parts_left.swap_remove(text) }
      :noted(_, :restarted(text, _)) if event.at < now => { parts_left.swap_remove(text) }
      else => {}
    }
  }

  // Even with no turns saved, a part can go a gap after the last, and a minute after its place.
  rate = scenario.links[Int(link)].rate
  for _ in 0..parts_left.values().sum() {
    has_room_at = times.get(times.size - rate).map(at => at + 1m) else now
    times.push([times[times.size - 1] + 1m / rate + 1us, has_room_at, now].max() else now)
  }

  times[times.size - 1]
}

// A receipt that may have arrived, and never expires, is only given up to go at that very moment on
// another link, or to another gateway.
fn audit_second_copies(scenario: Scenario, run: Run) {
  var in_doubt = Set<TextId>(), given_up = Map<TextId, (Duration, LinkId)>()
  for event in run.events {
    match event.what {
      :sent(link, part) => {
        if given_up.swap_remove(part.text) is some((at, old_link)) {
          expect event.at == at and link != old_link
        }

        request = scenario.texts[Int(part.text)].request
        if part.is_last() and request.expires is none { in_doubt.add(part.text) }
      }
      :noted(_, :restarted(text, link)) => if in_doubt.has(text) {
        given_up[text] = (event.at, link)
      }
      :noted(_, :handed_over(text, _)) => if given_up.swap_remove(text) is some((at, _)) {
        expect event.at == at
      }
      else => {}
    }
  }

  expect given_up.is_empty()
}

// A text is with one gateway at a time, and only moves to one that serves its carrier (rule 5). It
// ends where it was last taken.
fn audit_custody(scenario: Scenario, run: Run) {
  var places: List<Place> = scenario.texts.map(text => :at(text.gateway))
  for event in run.events {
    match event.what {
      :sent(link, part) => expect places[Int(part.text)] == :at(scenario.links[Int(link)].gateway)
      :noted(giver, :handed_over(text, taker)) => {
        carrier = scenario.texts[Int(text)].request.carrier
        expect scenario.links.any(link => link.gateway == taker and link.carrier == carrier)
        expect places[Int(text)] == :at(giver)
        places[Int(text)] = :between(giver, taker)
      }
      :noted(taker, :took_over(text)) => {
        expect places[Int(text)] is :between(_, to) and to == taker
        places[Int(text)] = :at(taker)
      }
      else => {}
    }
  }

  for leftover in run.leftovers { expect leftover.place == places[Int(leftover.text)] }
  expect tally(scenario, run).map(outcome => outcome.last_place) == places
}

// Finds the receipt just before this one from the scenario's times, and not from what it came with.
pub fn just_before(scenario: Scenario, id: TextId) -> TextId? {
  text = scenario.texts[Int(id)]
  if not is_lasting_receipt(text) { return none }
  var found: TextId? = none, found_at = 0s
  for position, other in scenario.texts {
    if not is_lasting_receipt(other) or other.request.phone != text.request.phone { continue }
    is_before = other.at < text.at or (other.at == text.at and position < Int(id))
    if is_before and other.at >= found_at {
      found = TextId(position)
      found_at = other.at
    }
  }

  found
}

fn is_lasting_receipt(text: TextPlan) -> Bool {
  text.request.kind is :receipt and text.request.expires is none
}

// Rule 11.
fn audit_order(scenario: Scenario, run: Run) {
  patience = scenario.policy.order_patience else return
  var shown_so_far = Set<TextId>()
  for event in run.events {
    if event.what is :shown(shown) { shown_so_far.add(shown.text) }
    :sent(_, part) = event.what else continue
    earlier = just_before(scenario, part.text) else continue
    expect shown_so_far.has(earlier) or event.at >= scenario.texts[Int(part.text)].at + patience
  }
}

// Rule 12. A wait starts as its receipt is handed in, and ends once, in the same gateway. Nothing
// is done with the receipt in between.
fn audit_waiting(scenario: Scenario, run: Run) {
  patience = scenario.policy.order_patience else 0s
  var waiting = Map<TextId, (GatewayId, TextId)>(), confirmed = Set<TextId>()
  for event in run.events {
    match event.what {
      :noted(gateway, :keeps_waiting(text, earlier)) => {
        plan = scenario.texts[Int(text)]
        expect patience > 0s and just_before(scenario, text) == earlier
        expect event.at == plan.at and gateway == plan.gateway
        expect waiting.put(text, (gateway, earlier)) is none
      }
      :noted(gateway, :lets_follow(text, earlier)) => {
        expect waiting.swap_remove(text) == (gateway, earlier) and confirmed.has(earlier)
        expect event.at <= scenario.texts[Int(text)].at + patience
      }
      :noted(gateway, :lets_go_ahead(text, earlier)) => {
        expect waiting.swap_remove(text) == (gateway, earlier)
        expect event.at == scenario.texts[Int(text)].at + patience
      }
      :noted(_, :confirmed(text)) => { confirmed.add(text) }
      :noted(_, :handed_over(text, _)) => expect not waiting.has(text)
      :sent(_, part) => expect not waiting.has(part.text)
      else => {}
    }
  }

  expect waiting.is_empty()
}
