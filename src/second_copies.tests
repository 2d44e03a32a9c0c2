// A receipt that may have arrived is sent afresh when another link can take it, and not before.
import random { Rng }
import ./audit { times_shown }
import ./drafts { Draft, audited_run, count_confirmed, plan_for }
import ./protocol { Kind, LinkId, TextId }
import ./scenario { Conditions, Outage, Scenario }
import ./simulation { Run }
import ./worlds { pick }

// The first link is fast, and loses its acknowledgments from the start.
fn in_doubt_until(
  until: Duration?,
  rates: [List<Int>],
  texts: [Draft],
  delay: Duration,
) -> Scenario {
  outage = Outage { fault: :acks_lost(LinkId(0)), from: 0s, until }
  Scenario { ..plan_for(rates, texts, Conditions { delay }), outages: [outage] }
}

// Returns some gateways, and texts that keep all links but the first busy for a while. The first
// `count` texts are receipts that go out on that link before it's found to be silent.
fn busy_elsewhere(edit rng: Rng, count: Int) -> (List<List<Int>>, List<Draft>) {
  var rates: List<List<Int>> = [[60_000]]
  if rng.chance(0.7) { rates.push([]) }
  for _ in 0..1 + rng.below(3) { rates[rates.size - 1].push(pick(edit rng, [1, 2, 6, 20])) }

  var texts = List.filled_by(count, id => Draft { kind: :receipt, at: id * 10ms })
  for _ in 0..rng.below(8) {
    kind = pick(edit rng, [Kind.code, Kind.receipt])
    texts.push(Draft {
      kind,
      parts: 1 + rng.below(4),
      at: 40s,
      expires: if kind is :code { 1h } else { none },
      gateway: rates.size - 1,
    })
  }

  (rates, texts)
}

// Returns when the text was first sent on any link but the first.
fn fresh_start(run: Run, text: Int) -> Duration? {
  run.events.first_where(event => {
    event.what is :sent(link, part) and link != LinkId(0) and part.text == TextId(text)
  })?.at
}

test "a receipt shows once if its link answers before any other could start it" (seed: u32) {
  var rng = random.new(seed)
  (rates, texts) = busy_elsewhere(edit rng, 1)
  delay = pick(edit rng, [0s, 100ms, 400ms])
  run = audited_run(in_doubt_until(none, rates, texts, delay))
  start = fresh_start(run, 0) else panic("another link takes it in the end")

  // It may be handed over five seconds early, and a probe takes a few to be answered.
  until = start - 7s - start / 100
  expect times_shown(audited_run(in_doubt_until(until, rates, texts, delay)), 0) == 1
}

test "receipts are held only until another link is free, and don't queue for it elsewhere" (
  seed: u32,
) {
  var rng = random.new(seed)
  count = 1 + rng.below(6)
  (rates, texts) = busy_elsewhere(edit rng, count)
  plan = in_doubt_until(none, rates, texts, pick(edit rng, [0s, 100ms, 400ms]))
  run = audited_run(plan)
  expect count_confirmed(run) == texts.size

  starts = List.filled_by(count, text => fresh_start(run, text) else panic("it's confirmed"))
  expect starts.is_sorted() and starts[0] >= 62s
  for event in run.events {
    :noted(_, :took_over(text)) = event.what else continue
    if Int(text) < count { expect starts[Int(text)] <= event.at + 5s }
  }

  // No other link stands idle while one is held, but for a round and a trade.
  last_start = starts[count - 1]
  for id, link in plan.links {
    if id == 0 { continue }
    var free_at = 0s
    for event in run.events {
      if event.what is :sent(on, _) and on == LinkId(id) and free_at < last_start {
        expect min(event.at, last_start) <= max(free_at, 62s) + 3s + last_start / 100
        free_at = event.at + 1m / link.rate
      }
    }

    expect last_start <= max(free_at, 62s) + 3s + last_start / 100
  }
}

test "a receipt that may have arrived is held in its second attempt too, though that's half-sent" {
  // The third link dies under the second attempt, while the second is busy until 660 seconds.
  texts = [Draft { kind: :receipt, parts: 2 }, Draft { kind: :receipt, parts: 10, at: 60s }]
  outages: List<Outage> = [
    Outage { fault: :acks_lost(LinkId(0)), from: 1s, until: none },
    Outage { fault: :link_down(LinkId(2)), from: 63s, until: 100s },
  ]

  run = audited_run(Scenario { ..plan_for([[60, 1, 60]], texts), outages })
  expect run.events.count(event => event.what is :noted(_, :restarted(_, _))) == 1
  expect count_confirmed(run) == 2
}
