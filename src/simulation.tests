import ./audit { audit, times_confirmed, times_shown }
import ./policy { Policy }
import ./scenario { Conditions, TextPlan }
import ./worlds { calm_scenario, stormy_scenario, with_any_bursts, with_any_order, with_order }

// This covers the texts that never expire, and whose carrier has a link somewhere.
fn expect_receipts_confirmed(plan: Scenario, outcome: Run) {
  for id, text in plan.texts {
    has_link = plan.links.any(link => link.carrier == text.request.carrier)
    if has_link and text.request.expires is none { expect times_confirmed(outcome, id) == 1 }
  }
}

test "on a calm network the rules hold, and nothing arrives twice" (seed: u32) {
  plan = calm_scenario(seed)
  outcome = run(plan)
  audit(plan, outcome)
  expect_receipts_confirmed(plan, outcome)
  for id in 0..plan.texts.size { expect times_shown(outcome, id) <= 1 }
}

test "the rules hold whatever the network does" (seed: u32) {
  plan = stormy_scenario(seed, all_outages_end: false)
  audit(plan, run(plan))
}

test "once the outages end, every receipt that can be is confirmed" (seed: u32) {
  plan = stormy_scenario(seed, all_outages_end: true)
  outcome = run(plan)
  audit(plan, outcome)
  expect_receipts_confirmed(plan, outcome)
}

test "the rules hold when receipts wait for each other" (seed: u32, all_outages_end: Bool) {
  plan = with_any_order(stormy_scenario(seed, all_outages_end), seed)
  outcome = run(plan)
  audit(plan, outcome)
  if all_outages_end { expect_receipts_confirmed(plan, outcome) }
}

test "the rules hold when links save up turns" (seed: u32, all_outages_end: Bool, has_order: Bool) {
  var plan = with_any_bursts(stormy_scenario(seed, all_outages_end), seed)
  if has_order { plan = with_any_order(plan, seed) }
  outcome = run(plan)
  audit(plan, outcome)
  if all_outages_end { expect_receipts_confirmed(plan, outcome) }
}

test "with no patience for order, a run is just as it is without the setting" (seed: u32) {
  plan = stormy_scenario(seed, all_outages_end: false)
  expect run(with_order(plan, 0s)) == run(plan)
}

test "a scenario always runs the same way" (seed: u32) {
  plan = stormy_scenario(seed, all_outages_end: true)
  expect run(plan) == run(plan)
}

test "the longest delay that's allowed doesn't outlast the run" {
  calm = calm_scenario(u32(each(0..5)))
  texts = calm.texts.map(text => TextPlan { ..text, at: longest_time })
  network = Conditions { delay: longest_time, jitter: longest_time }
  plan = Scenario { ..calm, texts, network, policy: Policy { ack_timeout: longest_time * 5 } }
  expect_receipts_confirmed(plan, run(plan))
}
