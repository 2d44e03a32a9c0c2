import ./audit { audit, times_confirmed, times_shown }
import ./drafts { Draft, plan_for }
import ./policy { Policy }
import ./protocol { Kind }
import ./scenario { Conditions, LinkPlan, Outage, PhoneEntry, TextPlan }
import ./worlds { calm_scenario, stormy_scenario, with_any_bursts, with_any_order, with_order }

// This covers the texts that never expire, and whose carrier has a link somewhere.
fn expect_receipts_confirmed(plan: Scenario, outcome: Run) {
  for id, text in plan.texts {
    has_link = plan.links.any(link => link.carrier == text.request.carrier)
    if has_link and text.request.expires is none { expect times_confirmed(outcome, id) == 1 }
  }
}

test "on a calm network the rules hold, and nothing arrives twice" (seed: u32) {
  plan = calm_scenario(seed)
  outcome = run(plan)
  audit(plan, outcome)
  expect_receipts_confirmed(plan, outcome)
  for id in 0..plan.texts.size { expect times_shown(outcome, id) <= 1 }
}

test "the rules hold whatever the network does" (seed: u32) {
  plan = stormy_scenario(seed, all_outages_end: false)
  audit(plan, run(plan))
}

test "once the outages end, every receipt that can be is confirmed" (seed: u32) {
  plan = stormy_scenario(seed, all_outages_end: true)
  outcome = run(plan)
  audit(plan, outcome)
  expect_receipts_confirmed(plan, outcome)
}

test "the rules hold when receipts wait for each other" (seed: u32, all_outages_end: Bool) {
  plan = with_any_order(stormy_scenario(seed, all_outages_end), seed)
  outcome = run(plan)
  audit(plan, outcome)
  if all_outages_end { expect_receipts_confirmed(plan, outcome) }
}

test "the rules hold when links save up turns" (seed: u32, all_outages_end: Bool, has_order: Bool) {
  var plan = with_any_bursts(stormy_scenario(seed, all_outages_end), seed)
  if has_order { plan = with_any_order(plan, seed) }
  outcome = run(plan)
  audit(plan, outcome)
  if all_outages_end { expect_receipts_confirmed(plan, outcome) }
}

test "with no patience for order, a run is just as it is without the setting" (seed: u32) {
  plan = stormy_scenario(seed, all_outages_end: false)
  expect run(with_order(plan, 0s)) == run(plan)
}

test "a scenario always runs the same way" (seed: u32) {
  plan = stormy_scenario(seed, all_outages_end: true)
  expect run(plan) == run(plan)
}

test "the longest delay that's allowed doesn't outlast the run" {
  calm = calm_scenario(u32(each(0..5)))
  texts = calm.texts.map(text => TextPlan { ..text, at: longest_time })
  network = Conditions { delay: longest_time, jitter: longest_time }
  plan = Scenario { ..calm, texts, network, policy: Policy { ack_timeout: longest_time * 5 } }
  expect_receipts_confirmed(plan, run(plan))
}

// Counts the messages and alarms of a run. Unlike its time, that's the same on any machine.
fn count_steps(scenario: Scenario) -> Int {
  var world = World.new(scenario)
  world.schedule_texts()
  world.run_to_end()
  world.scheduled_count
}

test "gateways that stay backed up talk less than a third as often as every second" {
  gateway_count = each(4, 10)
  lifetime: Duration? = each(10m, 1h, none)
  texts = List.filled_by(gateway_count * 300, id => {
    at = 8s * id / gateway_count
    kind = if lifetime is none { Kind.receipt } else { Kind.code }
    expires = lifetime.map(time => at + time)
    Draft { kind, parts: 1 + id % 3, at, expires, gateway: id % gateway_count }
  })

  plan = plan_for(List.filled(gateway_count, [6]), texts)
  seconds = (run(plan).events.last()?.at else 0s).seconds()

  // Each has a round every second, and a part takes two steps and an alarm in every ten.
  own_work = gateway_count * seconds * 3 / 2
  asks_and_offers = gateway_count * (gateway_count - 1) * 2 * seconds
  expect count_steps(plan) <= own_work + asks_and_offers / 3
}

type Trap = no_link | dead_link | link_at_lost_gateway | lost_handover

// Returns a receipt at the first gateway every five minutes, after one that's stuck there for good.
fn quiet_days(trap: Trap, count: Int) -> Scenario {
  var plan =
    plan_for([[30], []], List.filled_by(count, id => Draft { kind: :receipt, at: 5m * id }))
  plan.phones.push(PhoneEntry { number: "0722", carrier: "Safaricom" })
  plan.texts[0].request = Request {
    ..plan.texts[0].request,
    phone: PhoneId(1),
    carrier: "Safaricom",
  }

  if trap is :no_link { return plan }

  gateway = GatewayId(if trap is :dead_link { 0 } else { 1 })
  plan.links.push(LinkPlan { name: "other", gateway, carrier: "Safaricom", rate: 30 })
  plan.outages.push(Outage {
    fault: if trap is :dead_link { :link_down(LinkId(1)) } else { :gateway_cut_off(gateway) },
    from: if trap is :lost_handover { 250ms } else { 0s },
    until: none,
  })

  plan
}

test "a stuck receipt adds nothing to the work of later ones, however it's stuck" {
  trap = each(Trap.all)
  expect run(quiet_days(trap, 500)).leftovers.size == 1

  // Each is handed in, sent and acknowledged, with an alarm or two.
  expect count_steps(quiet_days(trap, 1000)) - count_steps(quiet_days(trap, 500)) <= 500 * 6
}
