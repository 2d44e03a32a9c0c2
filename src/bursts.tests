// Whole runs on links that save up turns.
import ./audit { times_sent }
import ./orders { Order, audited_run, count_confirmed, plan_for }
import ./scenario { Conditions, LinkPlan, Scenario }

fn with_bursts(plan: Scenario, bursts: [Int]) -> Scenario {
  links = List.filled_by(bursts.size, id => LinkPlan { ..plan.links[id], burst: bursts[id] })
  Scenario { ..plan, links }
}

test "a part that would overfill a minute waits, though its link has a turn" {
  run = audited_run(with_bursts(plan_for([[30]], List.filled(34, Order { kind: :receipt })), [3]))
  expect times_sent(run, 0)[28..] == [52s, 54s, 60s, 60s, 60s, 62s]
}

test "a year's rest saves no more than a burst, even if acknowledgments take no time" {
  texts = [Order { kind: :receipt }, Order { kind: :receipt, parts: 5, at: 8760h }]
  run = audited_run(with_bursts(plan_for([[30]], texts, Conditions { delay: 0s }), [3]))
  expect times_sent(run, 0)[1..].map(at => at - 8760h) == [0s, 0s, 0s, 2s, 4s]
}

test "a link spends all its turns on a waiting line before the next link is tried" {
  codes = List.filled(5, Order { expires: 60s })
  run = audited_run(with_bursts(plan_for([[], [30, 30]], codes), [3, 3]))
  expect times_sent(run, 0) == [300ms, 300ms, 300ms] and times_sent(run, 1) == [300ms, 300ms]
  expect count_confirmed(run) == 5
}
