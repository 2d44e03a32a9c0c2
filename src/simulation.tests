import ./audit { audit, times_confirmed, times_shown }
import ./worlds { calm_scenario, stormy_scenario }

test "on a calm network the rules hold, and nothing arrives twice" (seed: u32) {
  plan = calm_scenario(seed)
  outcome = run(plan)
  audit(plan, outcome)
  for id, text in plan.texts {
    expect times_shown(outcome, id) <= 1
    has_link = plan.links.any(link => link.carrier == text.request.carrier)
    if has_link and text.request.expires is none { expect times_confirmed(outcome, id) == 1 }
  }
}

test "the rules hold whatever the network does" (seed: u32) {
  plan = stormy_scenario(seed, all_outages_end: false)
  audit(plan, run(plan))
}

test "once the outages end, every receipt that can be is confirmed" (seed: u32) {
  plan = stormy_scenario(seed, all_outages_end: true)
  outcome = run(plan)
  audit(plan, outcome)
  for id, text in plan.texts {
    has_link = plan.links.any(link => link.carrier == text.request.carrier)
    if has_link and text.request.expires is none { expect times_confirmed(outcome, id) == 1 }
  }
}

test "a scenario always runs the same way" (seed: u32) {
  plan = stormy_scenario(seed, all_outages_end: true)
  expect run(plan) == run(plan)
}
