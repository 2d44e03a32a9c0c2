// Scenarios with one carrier and one phone, for tests that choose each link and text.
import ./audit { audit }
import ./policy { Policy }
import ./protocol { GatewayId, Kind, LinkId, PhoneId, Request, TextId }
import ./scenario { Conditions, LinkPlan, Outage, PhoneEntry, Scenario, TextPlan }
import ./simulation { Run }

// A text for the one phone, handed to the first gateway unless it says otherwise.
pub data Draft {
  kind: Kind = :code,
  parts: Int = 1,
  at: Duration = 0s,
  expires: Duration? = none,
  gateway: Int = 0,
}

// Each gateway is given as the rates of its links, which all serve the phone's carrier.
pub fn plan_for(
  rates: [List<Int>],
  drafts: [Draft],
  network: Conditions = Conditions {},
) -> Scenario {
  var links = List<LinkPlan>()
  for id, gateway_rates in rates {
    for rate in gateway_rates {
      links.push(LinkPlan { name: "link", gateway: GatewayId(id), carrier: "Airtel", rate })
    }
  }

  texts = List.filled_by(drafts.size, id => {
    draft = drafts[id]
    request = Request {
      text: TextId(id),
      kind: draft.kind,
      phone: PhoneId(0),
      carrier: "Airtel",
      body: "a".repeat(153 * draft.parts),
      expires: draft.expires,
    }

    TextPlan { name: "text{id}", gateway: GatewayId(draft.gateway), at: draft.at, request }
  })

  Scenario {
    network,
    policy: Policy { ack_timeout: max(2s, (network.delay + network.jitter) * 2 + 1s) },
    gateways: rates.map(_ => "gateway"),
    links,
    phones: [PhoneEntry { number: "0733", carrier: "Airtel" }],
    texts,
    outages: [],
  }
}

pub fn with_bursts(plan: Scenario, bursts: [Int]) -> Scenario {
  links = List.filled_by(bursts.size, id => LinkPlan { ..plan.links[id], burst: bursts[id] })
  Scenario { ..plan, links }
}

pub fn with_first_link_down(plan: Scenario, from: Duration, until: Duration?) -> Scenario {
  Scenario { ..plan, outages: [Outage { fault: :link_down(LinkId(0)), from, until }] }
}

pub fn audited_run(plan: Scenario) -> Run {
  run = simulation.run(plan)
  audit(plan, run)
  run
}

pub fn count_confirmed(run: Run) -> Int {
  run.events.count(event => event.what is :noted(_, :confirmed(_)))
}
