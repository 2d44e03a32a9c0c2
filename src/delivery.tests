// Texts get through when there's time and a working link. The audit alone would pass gateways that
// sat on every text until it expired.
import random
import ./audit { audit, times_confirmed }
import ./protocol { GatewayId, Kind, LinkId, Request, TextId }
import ./scenario { Conditions, Fault, LinkPlan, Outage, Scenario, TextPlan }
import ./simulation
import ./worlds { calm_scenario, stormy_scenario, with_any_bursts, with_any_order }

fn is_cut_off_for_good(plan: Scenario, gateway: GatewayId) -> Bool {
  plan.outages.any(outage => outage.until is none and outage.fault == :gateway_cut_off(gateway))
}

fn is_dead_for_good(plan: Scenario, link: LinkId) -> Bool {
  plan.outages.any(outage => {
    outage.until is none and (outage.fault == :link_down(link) or outage.fault == :acks_lost(link))
  })
}

// Whether a text in this gateway can reach a link that works in the end.
fn has_way_out(plan: Scenario, gateway: GatewayId, carrier: Str) -> Bool {
  for id, link in plan.links {
    if link.carrier != carrier or is_dead_for_good(plan, LinkId(id)) { continue }
    is_parted = is_cut_off_for_good(plan, gateway) or is_cut_off_for_good(plan, link.gateway)
    if link.gateway == gateway or not is_parted { return true }
  }

  false
}

// A text may only go unconfirmed in a place from which there's no way out.
fn expect_delivery(plan: Scenario) {
  run = simulation.run(plan)
  audit(plan, run)
  for event in run.events {
    :noted(gateway, :expired(text)) = event.what else continue
    expect not has_way_out(plan, gateway, plan.texts[Int(text)].request.carrier)
  }

  for leftover in run.leftovers {
    carrier = plan.texts[Int(leftover.text)].request.carrier
    match leftover.place {
      :at(gateway) => expect not has_way_out(plan, gateway, carrier)
      :between(from, to) => expect is_cut_off_for_good(plan, from) or is_cut_off_for_good(plan, to)
    }
  }
}

// Each text that expires at all is given this long.
fn with_lifetime(plan: Scenario, lifetime: Duration) -> Scenario {
  texts = plan.texts.map(text => {
    expires = text.request.expires.map(_ => text.at + lifetime)
    TextPlan { ..text, request: Request { ..text.request, expires } }
  })

  Scenario { ..plan, texts }
}

test "given hours, every text with a way out gets through a storm" (seed: u32, ends: Bool) {
  expect_delivery(with_lifetime(stormy_scenario(seed, all_outages_end: ends), 6h))
}

test "a receipt with a way out gets through, whatever became of the one before it" (seed: u32) {
  storm = with_lifetime(stormy_scenario(seed, all_outages_end: false), 6h)
  expect_delivery(with_any_order(storm, seed))
}

test "saving up turns strands no text that has a way out" (seed: u32, ends: Bool) {
  storm = with_lifetime(stormy_scenario(seed, all_outages_end: ends), 6h)
  expect_delivery(with_any_bursts(storm, seed))
}

// No part holds fewer than 66 bytes, unless it's a text's last.
fn most_parts(text: TextPlan) -> Int { text.request.body.size / 66 + 1 }

// A part needs its turn on the link, and then its acknowledgment.
fn slowest_part(plan: Scenario) -> Duration {
  slowest_rate = plan.links.map(link => link.rate).min() else panic("there's always a link")
  1m / slowest_rate + 1us + plan.network.delay * 2
}

test "on a calm network, texts need no longer than the slowest link would take" (seed: u32) {
  plan = calm_scenario(seed)
  expect_delivery(with_lifetime(plan, slowest_part(plan) * plan.texts.sum(most_parts) + 5s))
}

test "a lone text gets past links that die under it, in seconds for each" (seed: u32) {
  calm = calm_scenario(seed)
  var rng = random.stream(seed, 2), outages = List<Outage>()
  for id in 0..calm.links.size {
    if rng.chance(0.5) { continue }
    link = LinkId(id)
    fault = if rng.chance(0.5) { Fault.link_down(link) } else { Fault.acks_lost(link) }
    outages.push(Outage { fault, from: rng.below(3) * 1s, until: none })
  }

  for text in calm.texts {
    lone = TextPlan { ..text, at: 0s, request: Request { ..text.request, text: TextId(0) } }
    plan = Scenario { ..calm, texts: [lone], outages }

    // Each try may send the whole text, time out, wait its patience and be traded.
    var lifetime = 0s
    for tries in 0..=outages.size {
      patience = if text.request.kind is :code { 3s } else { 60s }
      lifetime += slowest_part(plan) * most_parts(text) + patience + (1 << tries) * 1s + 8s
    }

    expect_delivery(with_lifetime(plan, lifetime))
  }
}

test "a text is sent if its last part can go a microsecond before it expires, and only then" {
  calm = calm_scenario(1)
  part_count = each(1, 2, 5)
  kind: Kind = each(:code, :receipt)
  is_in_time = each(true, false)
  first = calm.texts[0]
  expires = 10s + (part_count - 1) * 2s + if is_in_time { 1us } else { 0s }
  request = Request { ..first.request, kind, expires, body: "a".repeat(153 * part_count) }
  plan = Scenario {
    ..calm,
    network: Conditions {},
    links: [LinkPlan { name: "only", gateway: first.gateway, carrier: request.carrier, rate: 30 }],
    texts: [TextPlan { ..first, at: 10s, request }],
  }

  run = simulation.run(plan)
  audit(plan, run)
  expect times_confirmed(run, 0) == Int(is_in_time)
  expect run.events.count(event => event.what is :sent(_, _)) == part_count * Int(is_in_time)
}
