// Makes small, busy scenarios from a seed. Stet's own generator favors tiny inputs, in which
// gateways would seldom get in each other's way.
import random { Rng }
import ./policy { Policy }
import ./protocol { GatewayId, LinkId, PhoneId, Request, TextId }
import ./scenario {
  Conditions, Fault, LinkPlan, Outage, PhoneEntry, Scenario, TextPlan, name_earlier_receipts,
}

const carriers: List<Text> = ["Safaricom", "Airtel"]

pub fn pick<T: Copy>(edit rng: Rng, choices: [T]) -> T { choices[rng.below(choices.size)] }

// Nothing goes wrong on this one's network.
pub fn calm_scenario(seed: u32) -> Scenario {
  var rng = random.new(seed)
  gateway_count = 1 + rng.below(4)
  phones = List.filled_by(3, id => PhoneEntry { number: "07{id}", carrier: carriers[id % 2] })
  links = List.filled_by(1 + rng.below(6), id => LinkPlan {
    name: "link{id}",
    gateway: GatewayId(rng.below(gateway_count)),
    carrier: pick(edit rng, carriers),
    rate: pick(edit rng, [7, 60, 61, 600, 100_000_000]),
  })

  texts = List.filled_by(rng.below(30), id => {
    at = rng.below(20) * pick(edit rng, [0s, 100ms, 3s])
    phone = rng.below(phones.size)
    is_code = rng.chance(0.4)
    expires = at + (rng.below(60) - 1) * pick(edit rng, [100ms, 1s])
    TextPlan {
      name: "text{id}",
      gateway: GatewayId(rng.below(gateway_count)),
      at,
      request: Request {
        text: TextId(id),
        kind: if is_code { :code } else { :receipt },
        phone: PhoneId(phone),
        carrier: phones[phone].carrier,
        body: "{id}{pick(edit rng, [" paid ", "€5", "ũ🙂"])}".repeat(rng.below(60)),
        expires: if is_code or rng.chance(0.2) { max(expires, 0s) } else { none },
      },
    }
  })

  Scenario {
    network: Conditions { delay: pick(edit rng, [0s, 100ms, 700ms]) },
    policy: Policy {},
    gateways: List.filled_by(gateway_count, id => "gateway{id}"),
    links,
    phones,
    texts,
    outages: [],
  }
}

// This one has outages, and loses, repeats and reorders messages. Some take longer than a gateway
// waits for them.
pub fn stormy_scenario(seed: u32, all_outages_end: Bool) -> Scenario {
  calm = calm_scenario(seed)
  var rng = random.stream(seed, 1)
  outages = List.filled_by(rng.below(8), _ => {
    link = LinkId(rng.below(calm.links.size))
    gateway = GatewayId(rng.below(calm.gateways.size))
    faults: List<Fault> = [:link_down(link), :acks_lost(link), :gateway_cut_off(gateway)]
    from = rng.below(40) * pick(edit rng, [50ms, 1s])
    until = from + pick(edit rng, [300ms, 4s, 20s, 3m])
    does_end = all_outages_end or rng.chance(0.7)
    Outage { fault: pick(edit rng, faults), from, until: if does_end { until } else { none } }
  })

  network = Conditions {
    delay: calm.network.delay,
    jitter: pick(edit rng, [0s, 300ms, 6s]),
    loss: pick(edit rng, [0.0, 0.05, 0.4]),
    repeats: pick(edit rng, [0.0, 0.3]),
    seed,
  }

  policy = Policy {
    ack_timeout: pick(edit rng, [0s, 2s, 2s, 15s]),
    patience: pick(edit rng, [0s, 3s]),
    receipt_patience: pick(edit rng, [0s, 60s]),
  }

  Scenario { ..calm, network, policy, outages }
}

pub fn with_order(plan: Scenario, patience: Duration) -> Scenario {
  var texts = plan.texts
  name_earlier_receipts(edit texts)
  Scenario { ..plan, texts, policy: Policy { ..plan.policy, order_patience: patience } }
}

pub fn with_any_order(plan: Scenario, seed: u32) -> Scenario {
  var rng = random.stream(seed, 3)
  with_order(plan, pick(edit rng, [0s, 1us, 200ms, 3s, 30250ms, 10m, 1000h]))
}

pub fn with_any_bursts(plan: Scenario, seed: u32) -> Scenario {
  var rng = random.stream(seed, 4)
  links = plan.links.map(link => LinkPlan { ..link, burst: pick(edit rng, [1, 2, 5, link.rate]) })
  Scenario { ..plan, links }
}
