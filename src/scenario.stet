// Reads the user's description of a run, and turns its names into positions.
import json { Json }
import time
import ./pacer { Burst, PartsPerMinute }
import ./policy { Policy }
import ./protocol { Earlier, GatewayId, Kind, LinkId, PhoneId, Request, Stamp, TextId, stamp }

// Some 31 years. This keeps every sum of times far inside what a Duration holds.
pub const longest_time = 1_000_000_000s

pub type Seconds = time.Seconds
  where 0s <= it <= longest_time, "must be from 0 to 1000000000 seconds"

pub type Chance = F64 where 0.0 <= it <= 1.0, "must be from 0 to 1"
type Name = Text where not it.is_blank(), "can't be blank"

// These types are the file as it's written.
data File is Json {
  network: Conditions = Conditions {},
  policy: PolicyEntry = PolicyEntry {},
  gateways: List<GatewayEntry>,
  phones: List<PhoneEntry>,
  texts: List<TextEntry>,
  outages: List<OutageEntry> = [],
}

pub data Conditions is Json {
  delay: Seconds = 100ms,
  jitter: Seconds = 0s,
  loss: Chance = 0.0,
  repeats: Chance = 0.0,
  seed: Int = 1,
}

data PolicyEntry is Json {
  ack_timeout: Seconds? = none,
  patience: Seconds? = none,
  receipt_patience: Seconds? = none,
  order_patience: Seconds? = none,
}

data GatewayEntry is Json { name: Name, links: List<LinkEntry> = [] }

data LinkEntry is Json {
  name: Name,
  carrier: Name,
  parts_per_minute: PartsPerMinute,
  burst: Burst = 1,
} where burst <= parts_per_minute, "\"burst\" can't be more than \"parts_per_minute\""

pub data PhoneEntry is Json { number: Name, carrier: Name }

data TextEntry is Json {
  name: Name,
  kind: Kind,
  to: Name,
  gateway: Name,
  at: Seconds = 0s,
  expires: Seconds? = none,
  body: Text,
}

type OutageKind = link_down | acks_lost | gateway_cut_off
data OutageEntry is Json { kind: OutageKind, on: Name, from: Seconds, until: Seconds? = none }

// An id is a position in one of these lists.
pub data Scenario {
  network: Conditions,
  policy: Policy,
  gateways: List<Text>,
  links: List<LinkPlan>,
  phones: List<PhoneEntry>,
  texts: List<TextPlan>,
  outages: List<Outage>,
}

// Each text has its position as its id, comes within the run, and is for its phone's carrier.
pub spec fn Scenario.is_consistent(self) -> Bool {
  every position, text in @texts {
    Int(text.request.text) == position
      and text.at <= longest_time
      and @phones.get(Int(text.request.phone)) is some(phone)
      and phone.carrier == text.request.carrier
  }
}

pub data LinkPlan {
  name: Text,
  gateway: GatewayId,
  carrier: Text,
  rate: PartsPerMinute,
  burst: Burst = 1,
}

pub data TextPlan { name: Text, gateway: GatewayId, at: Duration, request: Request }
pub data Outage { fault: Fault, from: Duration, until: Duration? }
pub type Fault = link_down(LinkId) | acks_lost(LinkId) | gateway_cut_off(GatewayId)

// A phone's receipts are in order of these. Codes, and receipts that expire, have no place in it.
pub fn TextPlan.order_stamp(self) -> Stamp? {
  if @request.is_in_order() { stamp(@at, @request.text) } else { none }
}

pub data Mistake { message: Text }

pub fn parse(source: [u8]) -> Scenario {
  claim if succeeds { result.is_consistent() }

  file = json.decode_strict<File>(source) catch e { fail Mistake { message: "{e}" } }
  gateways = Names.of("gateway", file.gateways.map(gateway => gateway.name))
  phones = Names.of("phone", file.phones.map(phone => phone.number))
  _ = Names.of("text", file.texts.map(text => text.name))

  var links = List<LinkPlan>()
  for position, gateway in file.gateways {
    for link in gateway.links {
      links.push(LinkPlan {
        name: link.name,
        gateway: GatewayId(position),
        carrier: link.carrier,
        rate: link.parts_per_minute,
        burst: link.burst,
      })
    }
  }

  link_names = Names.of("link", links.map(link => link.name))

  var texts = List<TextPlan>()
  for position, text in file.texts {
    place = "texts[{position}]"
    if text.kind is :code and text.expires is none {
      fail Mistake { message: "{place}: a code needs \"expires\"" }
    }

    phone = phones.find(text.to, place)
    texts.push(TextPlan {
      name: text.name,
      gateway: GatewayId(gateways.find(text.gateway, place)),
      at: text.at,
      request: Request {
        text: TextId(position),
        kind: text.kind,
        phone: PhoneId(phone),
        carrier: file.phones[phone].carrier,
        body: text.body,
        expires: text.expires,
      },
    })
  }

  if file.policy.order_patience is not none { name_earlier_receipts(edit texts) }

  Scenario {
    network: file.network,
    policy: resolve_policy(file.policy, file.network),
    gateways: file.gateways.map(gateway => gateway.name),
    links,
    phones: file.phones,
    texts,
    outages: resolve_outages(file.outages, link_names, gateways),
  }
}

// Gives each receipt the name of the one just before it.
pub fn name_earlier_receipts(edit texts: List<TextPlan>) {
  var latest = Map<PhoneId, Earlier>()
  for (_, position) in texts.filter_map(text => text.order_stamp()).sorted() {
    edit text = texts[position]
    this = Earlier { text: text.request.text, gateway: text.gateway }
    text.request.earlier = latest.put(text.request.phone, this)
  }
}

fn resolve_policy(entry: PolicyEntry, network: Conditions) -> Policy {
  usual = Policy {}
  longest_round_trip = (network.delay + network.jitter) * 2
  Policy {
    ack_timeout: entry.ack_timeout else max(usual.ack_timeout, longest_round_trip + 1s),
    patience: entry.patience else usual.patience,
    receipt_patience: entry.receipt_patience else usual.receipt_patience,
    order_patience: entry.order_patience,
  }
}

fn resolve_outages(entries: [OutageEntry], links: Names, gateways: Names) -> List<Outage> {
  var outages = List<Outage>()
  for position, entry in entries {
    place = "outages[{position}]"
    if entry.until is some(end) and end <= entry.from {
      fail Mistake { message: "{place}: \"until\" has to be after \"from\"" }
    }

    fault: Fault = match entry.kind {
      :link_down => :link_down(LinkId(links.find(entry.on, place)))
      :acks_lost => :acks_lost(LinkId(links.find(entry.on, place)))
      :gateway_cut_off => :gateway_cut_off(GatewayId(gateways.find(entry.on, place)))
    }

    outages.push(Outage { fault, from: entry.from, until: entry.until })
  }

  outages
}

type Names { noun: Text, positions: Map<Text, Int> }

fn Names.of(noun: Str, names: [Text]) -> Names {
  var positions = Map<Text, Int>()
  for position, name in names {
    if positions.has(name) {
      fail Mistake { message: "two {noun}s are called \"{name}\"" }
    }

    positions[name] = position
  }

  Names { noun, positions }
}

fn Names.find(self, name: Str, place: Str) -> Int {
  @positions.get(name) else fail Mistake { message: "{place}: there's no {@noun} \"{name}\"" }
}
