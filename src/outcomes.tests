import sim
import tasks
import ./simulation { Leftover }
import ./worlds { calm_scenario }

fn is_refused(plan: Scenario, run: Run) -> Bool {
  _ = tasks.isolated(() => tally(plan, run)) catch _ { return true }
  false
}

test "a run that has lost a text, or has one twice, isn't reported" {
  sim.allow_panics(2)
  plan = calm_scenario(1)
  leftovers = plan.texts.map(text => Leftover { text: text.request.text, place: :at(text.gateway) })
  expect not is_refused(plan, Run { events: [], leftovers })
  expect is_refused(plan, Run { events: [], leftovers: leftovers[1..] })
  expect is_refused(plan, Run { events: [], leftovers: leftovers + [leftovers[0]] })
}
