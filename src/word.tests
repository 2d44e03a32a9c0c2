// Word of a confirmation reaches the receipt that waits for it. The audit alone would pass gateways
// that made every receipt wait out its patience.
import ./audit { just_before }
import ./drafts { Draft, audited_run, plan_for, with_first_link_down }
import ./protocol { GatewayId, TextId }
import ./scenario { Conditions, Outage, Scenario }
import ./simulation { Run }
import ./worlds { calm_scenario, stormy_scenario, with_any_order, with_order }

fn confirmation(run: Run, id: TextId) -> (Duration, GatewayId)? {
  event =
    try run.events.first_where(event => event.what is :noted(_, :confirmed(text)) and text == id)
  :noted(gateway, _) = event.what else return none
  (event.at, gateway)
}

// Returns when the text went into line.
fn freed_at(plan: Scenario, run: Run, id: TextId) -> Duration {
  freeing = run.events.first_where(event => {
    event.what is :noted(_, :lets_follow(text, _) | :lets_go_ahead(text, _)) and text == id
  })

  freeing?.at else plan.texts[Int(id)].at
}

fn expect_prompt_word(plan: Scenario) {
  run = audited_run(plan)
  for text in plan.texts {
    earlier = just_before(plan, text.request.text) else continue
    (at, gateway) = confirmation(run, earlier) else continue
    allowed = if gateway == text.gateway { 0s } else { 3s }
    expect freed_at(plan, run, text.request.text) <= max(at, text.at) + allowed
  }
}

test "on the default network, word comes in three seconds, or at once at home" (seed: u32) {
  expect_prompt_word(
    with_any_order(Scenario { ..calm_scenario(seed), network: Conditions {} }, seed)
  )
}

test "word is as quick when links fail, and receipts are traded again and again" (seed: u32) {
  storm = stormy_scenario(seed, all_outages_end: true)
  outages = storm.outages.filter(outage => outage.fault is not :gateway_cut_off(_))
  expect_prompt_word(with_order(Scenario { ..storm, network: Conditions {}, outages }, 1000h))
}

test "word gets through any storm that ends" (seed: u32) {
  plan = with_order(stormy_scenario(seed, all_outages_end: true), 1000h)
  run = audited_run(plan)
  for event in run.events {
    if event.what is :noted(_, :lets_go_ahead(_, earlier)) {
      carrier = plan.texts[Int(earlier)].request.carrier
      expect plan.links.all(link => link.carrier != carrier)
    }
  }
}

test "word is as quick after a long quiet, and between gateways with no links" {
  drafts = [
    Draft { kind: :receipt, gateway: 1 },
    Draft { kind: :receipt, gateway: 2, at: each(0s, 48h) },
  ]
  plan = with_order(with_first_link_down(plan_for([[60], [], []], drafts), 0s, 24h), 1000h)
  expect confirmation(audited_run(plan), TextId(0)) is not none
  expect_prompt_word(plan)
}

test "a waiting receipt changes nothing for the other texts" (rate: u8, count: u8) {
  // The first receipt is stuck in a gateway that's cut off, so the second waits for hours.
  stuck = Draft { kind: :receipt, gateway: 2 }
  others = List.filled_by(count % 30, n => {
    Draft {
      kind: if n % 2 == 0 { :code } else { :receipt },
      at: n * 300ms,
      expires: 1h,
      gateway: n % 3 / 2,
    }
  })

  waiting = Draft { kind: :receipt, parts: 50, gateway: each(0, 1) }
  outages = [Outage { fault: :gateway_cut_off(GatewayId(2)), from: 0s, until: none }]
  rates: List<List<Int>> = [[Int(rate) + 1], [60], []]
  [alone, beside] = [others + [stuck], others + [stuck, waiting]].map(drafts => {
    run = audited_run(with_order(Scenario { ..plan_for(rates, drafts), outages }, 10h))

    // What two gateways do at one instant may be recorded in either draft.
    run.events
      .filter(event => event.at < 10h and event.what is not :noted(_, :keeps_waiting(_, _)))
      .sorted_by(event => (event.at, "{event.what}"))
  }) else panic("there are two runs")

  expect beside == alone
}
