import tasks
import ./worlds { stormy_scenario, with_any_bursts, with_any_order }

const sample = `
  {
    "network": {"delay": 0.25},
    "gateways": [
      {"name": "Nairobi"},
      {"name": "Mombasa", "links": [{"name": "m1", "carrier": "Airtel", "parts_per_minute": 60}]}
    ],
    "phones": [{"number": "0722", "carrier": "Safaricom"}, {"number": "0733", "carrier": "Airtel"}],
    "texts": [
      {"name": "c1", "kind": "code", "to": "0733", "gateway": "Mombasa", "expires": 9, "body": "12"},
      {"name": "r1", "kind": "receipt", "to": "0722", "gateway": "Nairobi", "at": 1.5, "body": "OK"}
    ],
    "outages": [{"kind": "acks_lost", "on": "m1", "from": 3, "until": 4}]
  }
  `

// Returns the complaint about the sample with one change made to it.
fn mistake_with(before: Str, after: Str) -> Text {
  _ = parse(sample.replace(before, after)) catch e { return e.message }
  "accepted"
}

test "names become positions, and a text takes its phone's carrier" {
  scenario = parse(sample)
  expect scenario.network.delay == 250ms
  expect scenario.links
    == [LinkPlan { name: "m1", gateway: GatewayId(1), carrier: "Airtel", rate: 60 }]
  expect scenario.texts[1].at == 1500ms and scenario.texts[1].gateway == GatewayId(0)
  expect scenario.texts[0].request == Request {
    text: TextId(0),
    kind: :code,
    phone: PhoneId(1),
    carrier: "Airtel",
    body: "12",
    expires: 9s,
  }
}

test "names have to be known and distinct" {
  expect mistake_with(`"to": "0722"`, `"to": "07"`) == `texts[1]: there's no phone "07"`
  expect mistake_with(`"name": "Nairobi"`, `"name": "N"`)
    == `texts[1]: there's no gateway "Nairobi"`
  expect mistake_with("Nairobi", "Mombasa") == `two gateways are called "Mombasa"`
  expect mistake_with("0722", "0733") == `two phones are called "0733"`
  expect mistake_with("r1", "c1") == `two texts are called "c1"`
}

test "a code has to expire, and a misspelled field isn't skipped" {
  expect mistake_with(`"expires": 9,`, "") == `texts[0]: a code needs "expires"`
  expect mistake_with(`"at"`, `"ta"`)
    == `"texts[1]": line 10: the name at column 75 isn't allowed here`
}

test "numbers have to be in range" {
  expect mistake_with("60", "0").contains("parts_per_minute")
  expect mistake_with(`"delay": 0.25`, `"loss": 5`) == `"network.loss": must be from 0 to 1`
  expect mistake_with("1.5", "-1") == `"texts[1].at": must be from 0 to 1000000000 seconds`
  expect mistake_with("1.5", "1e10") == `"texts[1].at": must be from 0 to 1000000000 seconds`
}

test "a burst is a whole number from 1 up to its link's rate" {
  expect parse(sample).links[0].burst == 1
  for burst in [1, 60] {
    expect parse(sample.replace("60", "60, \"burst\": {burst}")).links[0].burst == burst
  }

  bad = each("0", "-1", "61", "1.5", "1e30", "99999999999999999999", `"2"`, "true", "null", "[2]")
  expect mistake_with("60", `60, "burst": ` + bad).contains("burst")
}

test "an outage names a link, and ends after it starts" {
  expect parse(sample).outages == [Outage { fault: :acks_lost(LinkId(0)), from: 3s, until: 4s }]
  expect mistake_with(`"on": "m1"`, `"on": "Mombasa"`) == `outages[0]: there's no link "Mombasa"`
  expect mistake_with(`"until": 4`, `"until": 3`) == `outages[0]: "until" has to be after "from"`
}

test "the timeout allows for a slow network, unless it's given" {
  expect parse(sample).policy == Policy { ack_timeout: 2s, patience: 3s, receipt_patience: 60s }
  expect parse(sample.replace("0.25", `4, "jitter": 1`)).policy.ack_timeout == 11s
  given = `4}, "policy": {"ack_timeout": 1, "patience": 5, "receipt_patience": 9`
  expect parse(sample.replace("0.25", given)).policy
    == Policy { ack_timeout: 1s, patience: 5s, receipt_patience: 9s }
}

test "order_patience is a time like the others" {
  expect parse(sample.replace("0.25", `1}, "policy": {"order_patience": 0.5`)).policy.order_patience
    == 500ms
  bad = each("-1", "1e10")
  expect mistake_with("0.25", `1}, "policy": {"order_patience": ` + bad)
    == `"policy.order_patience": must be from 0 to 1000000000 seconds`
}

test "a damaged file is read or refused, without a panic" (position: u16, new_byte: u8?) {
  var source = copy sample.bytes
  index = Int(position) % source.size
  if new_byte is some(byte) { source[index] = byte } else { source.truncate(index) }
  _ = tasks.isolated(limits: tasks.Limits { cpu: :total(1s) }, () => {
    parse(source).texts.size catch Mistake(_) { 0 }
  })
}

fn link_name(plan: Scenario, id: LinkId) -> Text { plan.links[Int(id)].name }

fn written(time: Duration?) -> Text { time.map(given => "{given.float_seconds()}") else "null" }

fn written_outage(plan: Scenario, outage: Outage) -> Text {
  (kind, on) = match outage.fault {
    :link_down(link) => ("link_down", link_name(plan, link))
    :acks_lost(link) => ("acks_lost", link_name(plan, link))
    :gateway_cut_off(gateway) => ("gateway_cut_off", plan.gateways[Int(gateway)])
  }

  """
    \{"kind": "{kind}", "on": "{on}", "from": {written(outage.from)},
      "until": {written(outage.until)}}
    """
}

fn written_file(plan: Scenario) -> Text {
  gateways = List.filled_by(plan.gateways.size, id => {
    links = plan.links.filter(link => link.gateway == GatewayId(id)).map(link => """
      \{"name": "{link.name}", "carrier": "{link.carrier}", "parts_per_minute": {link.rate},
        "burst": {link.burst}}
      """)
    """
      \{"name": "{plan.gateways[id]}", "links": [{links.join(",")}]}
      """
  })

  texts = plan.texts.map(text => """
    \{"name": "{text.name}", "kind": "{text.request.kind.name}", "body": "{text.request.body}",
      "to": "{plan.phones[Int(text.request.phone)].number}",
      "gateway": "{plan.gateways[Int(text.gateway)]}",
      "at": {written(text.at)}, "expires": {written(text.request.expires)}}
    """)

  """
    \{"gateways": [{gateways.join(",")}], "phones": {json.encode(plan.phones)},
      "texts": [{texts.join(",")}], "network": {json.encode(plan.network)},
      "outages": [{plan.outages.map(outage => written_outage(plan, outage)).join(",")}],
      "policy": \{"ack_timeout": {written(plan.policy.ack_timeout)},
        "patience": {written(plan.policy.patience)},
        "receipt_patience": {written(plan.policy.receipt_patience)},
        "order_patience": {written(plan.policy.order_patience)}}}
    """
}

// The proofs start from the Scenario, so this is what ties them to the user's file.
test "a scenario reads back as it was written" (seed: u32, has_order: Bool) {
  var plan = with_any_bursts(stormy_scenario(seed, all_outages_end: false), seed)
  if has_order { plan = with_any_order(plan, seed) }
  plan.links.sort_by(link => Int(link.gateway))  // A file lists them by gateway.
  expect parse(written_file(plan)) == plan
}
