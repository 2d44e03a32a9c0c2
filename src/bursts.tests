// Whole runs on links that save up turns.
import random { Rng }
import ./audit { times_confirmed, times_sent }
import ./drafts { Draft, audited_run, count_confirmed, plan_for, with_bursts, with_first_link_down }
import ./protocol { Kind, TextId }
import ./scenario { Conditions }
import ./simulation { Run }
import ./worlds { pick }

test "a part that would overfill a minute waits, though its link has a turn" {
  run = audited_run(with_bursts(plan_for([[30]], List.filled(34, Draft { kind: :receipt })), [3]))
  expect times_sent(run, 0)[28..] == [52s, 54s, 60s, 60s, 60s, 62s]
}

test "a year's rest saves no more than a burst, even if acknowledgments take no time" {
  texts = [Draft { kind: :receipt }, Draft { kind: :receipt, parts: 5, at: 8760h }]
  run = audited_run(with_bursts(plan_for([[30]], texts, Conditions { delay: 0s }), [3]))
  expect times_sent(run, 0)[1..].map(at => at - 8760h) == [0s, 0s, 0s, 2s, 4s]
}

test "a link spends all its turns on a waiting line before the next link is tried" {
  codes = List.filled(5, Draft { expires: 60s })
  run = audited_run(with_bursts(plan_for([[], [30, 30]], codes), [3, 3]))
  expect times_sent(run, 0) == [300ms, 300ms, 300ms] and times_sent(run, 1) == [300ms, 300ms]
  expect count_confirmed(run) == 5
}

test "a code that only saved turns can finish keeps its place in line" {
  texts = [
    Draft { kind: :receipt },
    Draft { at: 30s, expires: 90s },
    Draft { parts: 2, at: 30s, expires: 35s },
  ]

  // Both codes are in line when the link answers again.
  run = audited_run(with_first_link_down(with_bursts(plan_for([[6]], texts), [4]), 0s, 31s))
  sent = run.events.filter_map(event => {
    if event.what is :sent(_, part) { Int(part.text) } else { none }
  })

  expect sent == [0, 0, 2, 1, 2]
}

test "a code isn't started if the minute has no room for its last part" {
  texts = List.filled(5, Draft { kind: :receipt }) + [Draft { parts: 2, at: 30s, expires: 60s }]
  run = audited_run(with_bursts(plan_for([[6]], texts), [6]))
  expect times_sent(run, 0).size == 5 and times_confirmed(run, 5) == 0
}

test "a lone code is started just if its last part would go in time" (seed: u32) {
  var rng = random.new(seed)
  rate = pick(edit rng, [2, 6, 7, 30])
  bursts = [1 + rng.below(rate)]
  network = Conditions { delay: 0s }
  earlier =
    List.filled_by(rng.below(rate * 2), _ => Draft { kind: :receipt, at: rng.below(60) * 1s })
  busy = times_sent(audited_run(with_bursts(plan_for([[rate]], earlier, network), bursts)), 0)
  at = (busy.last() else 0s) + 1ms + rng.below(pick(edit rng, [5, 70])) * 1s
  code = Draft { parts: 1 + rng.below(rate * 2), at, expires: 1h }
  unhurried = audited_run(with_bursts(plan_for([[rate]], earlier + [code], network), bursts))
  last_part_at = times_sent(unhurried, 0).last() else panic("the code had an hour")

  for spare_time in [0s, 1us] {
    texts = earlier + [Draft { ..code, expires: last_part_at + spare_time }]
    run = audited_run(with_bursts(plan_for([[rate]], texts, network), bursts))
    expect times_sent(run, 0).size == earlier.size + if spare_time > 0s { code.parts } else { 0 }
  }
}

test "a stalled code starts afresh on a slow spare link that has saved enough turns" {
  plan = with_bursts(plan_for([[60, 6]], [Draft { parts: 3, expires: 15s }]), [1, 3])
  run = audited_run(with_first_link_down(plan, 500ms, none))
  expect times_sent(run, 1) == [6s, 6200ms, 6400ms] and count_confirmed(run) == 1
}

test "a stalled code waits for its link if the spare's minute has no room for it" {
  // The spare has earned back a turn for each of the code's parts by the time that it's stalled.
  texts = List.filled(7, Draft { kind: :receipt }) + [Draft { parts: 2, at: 20s, expires: 55s }]
  plan = with_bursts(plan_for([[60, 6]], texts), [2, 6])
  run = audited_run(with_first_link_down(plan, 20250ms, 40s))
  expect times_sent(run, 1).size == 5 and count_confirmed(run) == 8
  expect not run.events.any(event => event.what is :noted(_, :restarted(_, _)))
}

test "half of 30 two-part codes get through a minute of 30 turns, whatever the burst" {
  codes = List.filled(30, Draft { parts: 2, expires: 60s })
  run = audited_run(with_bursts(plan_for([[30]], codes), [each(1, 2, 7, 29, 30)]))
  expect count_confirmed(run) == 15 and times_sent(run, 0).size == 30
}

// Returns a text that comes on a whole second, often along with others.
fn any_text(edit rng: Rng) -> Draft {
  at = rng.below(pick(edit rng, [1, 3, 90])) * 1s
  kind = pick(edit rng, Kind.all)
  expires = at + rng.below(pick(edit rng, [15, 150])) * 1s + 500ms
  does_expire = kind is :code or rng.chance(0.3)
  Draft { kind, parts: 1 + rng.below(5), at, expires: if does_expire { expires } else { none } }
}

// Returns when each of the text's parts went.
fn parts_sent(run: Run, text: Int) -> List<Duration> {
  run.events.filter_map(event => {
    if event.what is :sent(_, part) and part.text == TextId(text) { event.at } else { none }
  })
}

test "on a quick network, a link with a burst finishes every text that it starts" (seed: u32) {
  var rng = random.new(seed)
  rates: List<List<Int>> =
    List.filled_by(1 + rng.below(2), _ => [pick(edit rng, [2, 3, 6, 12, 30])])
  bursts = rates.map(links => 2 + rng.below(links[0] - 1))
  texts = List.filled_by(rng.below(40), _ => any_text(edit rng))
  network = Conditions { delay: pick(edit rng, [0s, 100us]) }
  run = audited_run(with_bursts(plan_for(rates, texts, network), bursts))
  for id, text in texts {
    expect parts_sent(run, id).size == text.parts * times_confirmed(run, id)
  }
}

test "texts that would all finish in time start together, with no time to spare" (seed: u32) {
  var rng = random.new(seed)
  rate = pick(edit rng, [6, 7, 30, 600])
  bursts = [2 + rng.below(min(rate, 30) - 1)]
  network = Conditions { delay: pick(edit rng, [0s, 100ms, 3s]) }

  // With no expiry times, each of these starts as it's handed in.
  var texts = List<Draft>(), unhurried = audited_run(plan_for([[rate]], []))
  for text in List.filled_by(12, _ => any_text(edit rng)).sorted_by(text => text.at) {
    more = texts + [Draft { ..text, kind: :receipt, expires: none }]
    run = audited_run(with_bursts(plan_for([[rate]], more, network), bursts))
    if parts_sent(run, texts.size)[0] == text.at { (texts, unhurried) = (more, run) }
  }

  hurried = List.filled_by(texts.size, id => {
    Draft { ..texts[id], expires: parts_sent(unhurried, id)[texts[id].parts - 1] + 1us }
  })

  expect audited_run(with_bursts(plan_for([[rate]], hurried, network), bursts)) == unhurried
}

test "a held receipt waits while a code needs the spare link's saved turns" {
  // The spare has a turn for the receipt at 62 seconds, but has just started the code.
  texts = [Draft { kind: :receipt }, Draft { parts: 3, at: 61900ms, expires: 65s }]
  run = audited_run(with_first_link_down(with_bursts(plan_for([[60, 6]], texts), [1, 3]), 0s, none))
  expect times_sent(run, 1) == [61900ms, 62100ms, 62300ms, 71900ms] and count_confirmed(run) == 2
}

test "a one-second outage loses none of a burst of codes, with a spare here or elsewhere" {
  rates: List<List<Int>> = if each(true, false) { [[30, 60]] } else { [[30], [60]] }
  plan = with_bursts(plan_for(rates, List.filled(30, Draft { expires: 45s })), [30, 1])
  expect count_confirmed(audited_run(with_first_link_down(plan, 0s, 1s))) == 30
}

test "a code that the minute has no room for is traded, even to a link that's no faster" {
  codes = List.filled(3, Draft { parts: 2, expires: 60s })
  expect count_confirmed(audited_run(with_bursts(plan_for([[5], [5]], codes), [5, 1]))) == 3
}
