// Texts whose time is short get through when a link could have carried them.
import random { Rng }
import ./audit { times_confirmed }
import ./drafts { Draft, audited_run, count_confirmed, plan_for, with_first_link_down }
import ./protocol { GatewayId, Kind, LinkId, TextId }
import ./scenario { Conditions, Scenario }
import ./simulation { Run }
import ./worlds { pick }

fn count_sent(run: Run) -> Int { run.events.count(event => event.what is :sent(_, _)) }

// Returns texts like this one, evenly spaced, that each have the same time to get through.
fn stream_of(draft: Draft, count: Int, spacing: Duration, lifetime: Duration) -> List<Draft> {
  List.filled_by(count, id => Draft { ..draft, at: spacing * id, expires: spacing * id + lifetime })
}

test "a link with twice the codes that it can carry gets half of them through" {
  codes = stream_of(Draft { parts: 2 }, 400, spacing: 150ms, lifetime: 6s)
  run = audited_run(plan_for([[400]], codes))
  expect count_confirmed(run) >= 200
  expect count_sent(run) == count_confirmed(run) * 2
}

test "an overloaded link spends nine tenths of its rate on texts that get through" (seed: u32) {
  var rng = random.new(seed)
  rate = pick(edit rng, [6, 60, 400, 6000])
  gap = 1m / rate
  network = Conditions {
    delay: gap * rng.below(40) / 10,
    jitter: gap * pick(edit rng, [0, 0, 1, 3]),
    seed,
  }

  // Each text has ample time if it's started at once, but they come twice as fast as they can go.
  draft = Draft { kind: pick(edit rng, Kind.all), parts: 2 + rng.below(3) }
  slowest_part = (network.delay + network.jitter) * 2 + gap
  lifetime = slowest_part * draft.parts * (20 + rng.below(10)) / 10
  texts = stream_of(draft, 400, spacing: gap * draft.parts / 2, lifetime)
  run = audited_run(plan_for([[rate]], texts, network))
  expect count_confirmed(run) >= 180
  expect count_confirmed(run) * draft.parts * 10 >= count_sent(run) * 9
}

test "one slow acknowledgment doesn't stop a link from sending long codes for good" {
  codes = stream_of(Draft { parts: 2 }, 100, spacing: 20s, lifetime: 10s)
  run = audited_run(plan_for([[600]], codes, Conditions { jitter: 6s, seed: 3 }))

  // Nine round trips in ten take less than 10 seconds.
  expect count_confirmed(run) >= 80
}

test "an idle link starts any text that its rate allows, whatever went before" (seed: u32) {
  var rng = random.new(seed)
  rate = pick(edit rng, [6, 60, 600])
  network = Conditions { delay: rng.below(30) * 100ms, jitter: rng.below(10) * 1s, seed }
  texts = List.filled_by(10, id => {
    at = id * 1h
    expires = at + rng.below(300) * 100ms
    Draft { kind: pick(edit rng, Kind.all), parts: 1 + rng.below(4), at, expires }
  })

  run = audited_run(plan_for([[rate]], texts, network))
  for text in texts {
    is_started = run.events.any(event => event.at == text.at and event.what is :sent(_, _))
    last_part_at = text.at + 1m / rate * (text.parts - 1)
    expect is_started == (text.expires is some(end) and last_part_at < end)
  }
}

fn is_all_confirmed(plan: Scenario) -> Bool {
  count_confirmed(audited_run(plan)) == plan.texts.size
}

test "a code that would expire waiting for its link's turn moves to an idle link as slow" {
  expect is_all_confirmed(plan_for([[2], [2]], [Draft { expires: 20s }, Draft { expires: 20s }]))
}

test "a code that's too long for each of several slow links moves to one that's faster" {
  expect is_all_confirmed(plan_for([[6, 6, 6, 6], [20]], [Draft { parts: 2, expires: 9s }]))
}

test "a code whose turn is about to come isn't moved to a faster link that has just sent" {
  expect is_all_confirmed(
    plan_for(
      [[1], [2]],
      [
        Draft { kind: :receipt },
        Draft { kind: :receipt, at: 55s, gateway: 1 },
        Draft { at: 57s, expires: 77s },
      ],
    )
  )
}

test "a code isn't moved if its turn would come while it was on its way" {
  texts = [Draft { kind: :receipt }, Draft { expires: 16s }]
  expect is_all_confirmed(plan_for([[4], [600]], texts, Conditions { delay: 6s }))
}

test "a code isn't moved to a link that's sooner but still too late, when a third would do" {
  expect is_all_confirmed(
    plan_for(
      [[2], [3], [6, 2]],
      [
        Draft { kind: :receipt, at: 38s },
        Draft { kind: :receipt, parts: 2, at: 42500ms, gateway: 1 },
        Draft { parts: 2, at: 60s, expires: 94s, gateway: 1 },
      ],
      Conditions { delay: 3s },
    )
  )
}

test "a long text that's better off where it is doesn't keep a short one from moving" {
  texts = [
    Draft { kind: :receipt, parts: 3 },
    Draft { expires: 20s },
    Draft { parts: 12, expires: 300s },
  ]

  expect is_all_confirmed(plan_for([[6], [4]], texts))
}

// Returns some gateways, and receipts that leave most of their links busy at 60 seconds.
fn busy_links(edit rng: Rng) -> (List<List<Int>>, List<Draft>) {
  rates = List.filled_by(2 + rng.below(2), _ => {
    List.filled_by(1 + rng.below(3), _ => pick(edit rng, [1, 1, 2, 2, 2, 3, 3, 6, 20, 600]))
  })

  var receipts = List<Draft>()
  for gateway, links in rates {
    if rng.chance(0.25) { continue }
    at = 59s - rng.below(20) * pick(edit rng, [1s, 3s]) / 2
    for _ in links {
      receipts.push(Draft { kind: :receipt, parts: pick(edit rng, [1, 1, 2]), at, gateway })
    }
  }

  (rates, receipts)
}

// Returns a time by which some link could have sent all of the code, going by a run without it.
fn soonest_sending(plan: Scenario, code: Draft) -> Duration {
  delay = plan.network.delay
  events = simulation.run(plan).events
  times = List.filled_by(plan.links.size, id => {
    link = plan.links[id]
    gap = 1m / link.rate
    last = events.last_where(event => event.what is :sent(on, _) and on == LinkId(id))

    // Each move takes a round and three messages, and has to gain a second.
    moves = if link.gateway == GatewayId(code.gateway) { 0 } else { plan.gateways.size - 1 }
    start = max(last.map(event => event.at + gap) else 0s, code.at + (1s + delay * 3) * moves)
    start + 1s * moves + max(gap, delay * 4) * (code.parts - 1)
  })

  times.min() else panic("there's always a link")
}

test "a code gets through if any gateway has a link that could send it in time" (seed: u32) {
  var rng = random.new(seed)
  (rates, receipts) = busy_links(edit rng)
  network = Conditions { delay: pick(edit rng, [0s, 100ms, 400ms, 3s]) }
  for gateway in 0..rates.size {
    for parts in 1..=3 {
      code = Draft { parts, at: 60s, gateway }
      expires = soonest_sending(plan_for(rates, receipts, network), code) + 1ms
      expect is_all_confirmed(plan_for(rates, receipts + [Draft { ..code, expires }], network))
    }
  }
}

test "a less urgent code never costs a code its chance" (seed: u32) {
  var rng = random.new(seed)
  rates: List<List<Int>> = List.filled_by(2, _ => [pick(edit rng, [1, 4, 6, 20, 60])])
  receipt = Draft { kind: :receipt, parts: 1 + rng.below(10), at: 59s }
  code = Draft { parts: 1 + rng.below(3), at: 60s }
  urgent = Draft { ..code, expires: soonest_sending(plan_for(rates, [receipt]), code) + 1ms }
  for parts in [1, 3, 20] {
    run = audited_run(plan_for(rates, [receipt, urgent, Draft { ..code, parts, expires: 1h }]))
    expect times_confirmed(run, 1) == 1
  }
}

test "a half-sent code waits for its link if the only other is too slow to send it in time" {
  rates: List<List<Int>> = if each(true, false) { [[6, 1]] } else { [[6], [1]] }
  plan = plan_for(rates, [Draft { parts: 5, expires: 60s }])
  expect is_all_confirmed(with_first_link_down(plan, 39s, 50s))
}

test "a half-sent code starts afresh at another gateway if the spare here is too slow" {
  plan = plan_for([[6, 1], [60]], [Draft { parts: 5, expires: 60s }])
  expect is_all_confirmed(with_first_link_down(plan, 39s, none))
}

test "a working spare link never costs a lone text its chance in an outage" (seed: u32) {
  var rng = random.new(seed)
  rate = pick(edit rng, [6, 20, 60])
  parts = 1 + rng.below(6)
  sending_time = 1m / rate * (parts - 1)
  from = sending_time * rng.below(11) / 10
  until = from + (1 + rng.below(20)) * 1s
  text = Draft { kind: pick(edit rng, Kind.all), parts, expires: sending_time + rng.below(40) * 1s }
  if not is_all_confirmed(with_first_link_down(plan_for([[rate]], [text]), from, until)) { return }

  for spare in [1, 2, 6, 20, 60] {
    rates: List<List<Int>> = if rng.chance(0.5) { [[rate, spare]] } else { [[rate], [spare]] }
    expect is_all_confirmed(with_first_link_down(plan_for(rates, [text]), from, until))
  }
}

test "an idle link takes a code, though its gateway holds one that's too long to send" {
  hopeless = Draft { parts: 5, expires: 100s, gateway: 1 }
  texts = [Draft { kind: :receipt }, hopeless, Draft { expires: 20s }]
  expect times_confirmed(audited_run(plan_for([[2], [2]], texts)), 2) == 1
}

test "texts that no link can send never keep a code from an idle link" (seed: u32) {
  var rng = random.new(seed)
  rates: List<List<Int>> = List.filled_by(2, _ => {
    List.filled_by(1 + rng.below(2), _ => pick(edit rng, [1, 2, 6, 20]))
  })

  receipts = rates[0].map(_ => Draft { kind: :receipt, parts: 1 + rng.below(5), at: 59s })
  hopeless = List.filled_by(rng.below(4), _ => {
    Draft { kind: pick(edit rng, Kind.all), parts: 200, expires: 500s, gateway: 1 }
  })

  code = Draft { parts: 1 + rng.below(3), at: 60s }
  expires = soonest_sending(plan_for(rates, receipts), code) + 1ms
  run = audited_run(plan_for(rates, receipts + hopeless + [Draft { ..code, expires }]))
  expect count_confirmed(run) == receipts.size + 1
}

// Returns the times at which a link has a turn to spare for codes that come at 60 seconds, going by
// a run without them. Other gateways are given time to trade, and to send a part that they start
// meanwhile.
fn spare_times(plan: Scenario, count: Int) -> List<Duration> {
  events = simulation.run(plan).events
  traded_at = 60s + (2s + plan.network.delay * 6) * plan.gateways.size
  var times = List<Duration>()
  for id, link in plan.links {
    gap = 1m / link.rate
    last = events.last_where(event => event.what is :sent(on, _) and on == LinkId(id))
    first = max(last.map(event => event.at + gap) else 0s, traded_at + gap)
    for gaps in 0..count { times.push(first + gap * gaps) }
  }

  copy times.sorted().first_items(count)
}

test "urgent codes all get through if the links have a turn for each, whatever can wait" (
  seed: u32,
) {
  var rng = random.new(seed)
  (rates, receipts) = busy_links(edit rng)
  network = Conditions { delay: pick(edit rng, [0s, 100ms, 400ms]) }
  times = spare_times(plan_for(rates, receipts, network), 1 + rng.below(30))
  var codes = times.map(time => Draft { at: 60s, expires: time + 1ms })
  for gateway in 0..rates.size {
    for _ in 0..pick(edit rng, [0, 1, 5, 40]) {
      codes.push(Draft { at: 60s, expires: 10h, gateway })
    }
  }

  rng.shuffle(edit codes)
  expect is_all_confirmed(plan_for(rates, receipts + codes, network))
}

fn is_moved(run: Run, text: Int) -> Bool {
  run.events.any(event => event.what is :noted(_, :handed_over(id, _)) and id == TextId(text))
}

test "a code moves just if the codes that go before it there leave it time" (seed: u32) {
  var rng = random.new(seed)
  far_rates = List.filled_by(1 + rng.below(3), _ => pick(edit rng, [2, 3, 6, 20]))
  network = Conditions { delay: pick(edit rng, [0s, 100ms]) }
  code = Draft { parts: 1 + rng.below(2), at: 1s, expires: (5 + rng.below(90)) * 1s + 500ms }
  var others = far_rates.map(_ => Draft { kind: :receipt, parts: 1 + rng.below(3), gateway: 1 })
  for _ in 0..rng.below(12) {
    expires = pick(edit rng, [code.expires, rng.below(100) * 1s + 500ms, 1h])
    others.push(Draft { at: rng.below(2) * 1s, expires, gateway: 1 })
  }

  // The first gateway's link is taken for hours, so the code should fare as if it had been handed
  // in at the second.
  others.push(Draft { kind: :receipt, parts: 200 })
  rates: List<List<Int>> = [[1], far_rates]
  if_there = audited_run(plan_for(rates, others + [Draft { ..code, gateway: 1 }], network))
  run = audited_run(plan_for(rates, others + [code], network))
  id = others.size
  expect times_confirmed(run, id) == times_confirmed(if_there, id)
  expect is_moved(run, id) == (times_confirmed(run, id) == 1)
}

test "a code moves if its link would pass it over for codes that can wait" {
  var texts: List<Draft> = [Draft { kind: :receipt }, Draft { parts: 2, at: 20s, expires: 27500ms }]
  for _ in 0..5 { texts.push(Draft { at: 20s, expires: 27s }) }
  for id in 0..35 {
    texts.push(Draft { at: 20s, expires: 600s, gateway: Int(id >= 5) })
  }

  expect is_all_confirmed(plan_for([[60], [120]], texts, Conditions { delay: 800ms }))
}

test "later codes aren't in a code's way because a link there is too slow to take them" {
  later = List.filled_by(20, _ => Draft { parts: 12, expires: 600s, gateway: 1 })
  urgent = Draft { parts: 2, at: 1s, expires: 31s }
  run = audited_run(plan_for([[1], [60, 1]], [urgent, Draft { kind: :receipt }] + later))
  expect count_confirmed(run) == 22
}

test "an urgent code is saved from far down a long line, and from in front of one" {
  // The first link has turns for 300 of these, and the second for the rest.
  urgent = List.filled(450, Draft { expires: 30s })
  later_here = each(0, 500, 2000)
  later = List.filled_by(2000, id => Draft { expires: 1h, gateway: Int(id >= later_here) })
  run = simulation.run(plan_for([[600], [600]], urgent + later))
  expect count_confirmed(run) == 2450
}
