import ./audit { audit, times_confirmed, times_shown }
import ./worlds { calm_scenario }

test "on a calm network the rules hold, and nothing arrives twice" (seed: u32) {
  plan = calm_scenario(seed)
  outcome = run(plan)
  audit(plan, outcome)
  for id, text in plan.texts {
    expect times_shown(outcome, id) <= 1
    has_link = plan.links.any(link => {
      link.carrier == text.request.carrier and link.gateway == text.gateway
    })

    if has_link and text.request.expires is none { expect times_confirmed(outcome, id) == 1 }
  }
}
