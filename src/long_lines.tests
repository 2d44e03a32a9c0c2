// Trading a long line takes work in proportion to its length, and still gets it sent as soon.
import ./drafts { Draft, count_confirmed, plan_for, with_first_link_down }
import ./protocol { Kind, LinkId, TextId }
import ./scenario { Conditions, Outage, Scenario }
import ./simulation { Run }

const text_count = 3000

// The texts are shared among three gateways with links of 30 a minute, and have a day to spare.
fn payday(kind: Kind, links_each: Int) -> Scenario {
  expires = if kind is :code { 24h } else { none }
  texts = List.filled_by(text_count, id => Draft { kind, expires, gateway: id % 3 })
  plan_for(List.filled(3, List.filled(links_each, 30)), texts)
}

fn count_moves(run: Run) -> Int {
  run.events.count(event => event.what is :noted(_, :handed_over(_, _)))
}

// Returns when the last text in line was started.
fn last_start(run: Run) -> Duration {
  var started = Set<TextId>(), last = 0s
  for event in run.events {
    if event.what is :sent(_, part) and started.add(part.text) { last = event.at }
  }

  last
}

type Trouble = loss | short_outages

test "links that keep falling silent for a moment don't have long lines passed around" {
  var plan = payday(each(Kind.all), links_each: each(1, 2))
  match each(Trouble.all) {
    :loss => plan.network = Conditions { loss: 0.02, jitter: 200ms, seed: each(1, 2) }
    :short_outages => plan.outages = List.filled_by(40, id => {
      Outage { fault: :link_down(LinkId(id % 3)), from: id * 20s, until: id * 20s + 2s }
    })
  }

  run = simulation.run(plan)
  expect count_confirmed(run) == text_count and count_moves(run) <= text_count * 2
}

test "a long line behind a dead link is sent as soon as the other links can" {
  links_each = each(1, 2)
  run = simulation.run(with_first_link_down(payday(each(Kind.all), links_each), 0s, none))
  expect count_confirmed(run) == text_count
  expect last_start(run) <= 2s * text_count / (links_each * 3 - 1) + 10s
}

test "an urgent code is rescued at once from a gateway that has long been backed up" {
  kind = each(Kind.all)
  expires = if kind is :code { 24h } else { none }
  line = List.filled_by(3000, id => Draft { kind, expires, gateway: id % 2 })

  // The code is too long for the first gateway's link.
  at = each(1000s, 2011s, 3023s)
  run = simulation.run(plan_for([[6], [30]], line + [Draft { parts: 2, at, expires: at + 6s }]))
  expect count_confirmed(run) == 3001
}
