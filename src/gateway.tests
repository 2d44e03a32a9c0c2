import ./backlog { Waiting }
import ./load { Load, Pace }
import ./protocol { Ack, Kind, PhoneId, TextId }
import ./reach { Reach }

// Each of its links goes to Safaricom, and may send one part a second.
fn gateway_with(link_count: Int) -> Gateway {
  var gateway = Gateway.new(GatewayId(0), Policy {})
  for id in 0..link_count { gateway.add_link(LinkId(id), "Safaricom", 60) }
  gateway
}

fn request(id: Int, kind: Kind, expires: Duration? = none, length: Int = 1) -> Request {
  body = "a".repeat(length)
  Request { text: TextId(id), kind, phone: PhoneId(0), carrier: "Safaricom", body, expires }
}

// Returns the link, text and index of each part that the gateway sends.
fn Gateway.sends(edit self, input: Input, now: Duration) -> List<(Int, Int, Int)> {
  @handle(input, now).filter_map(output => {
    :part(link, part) = output else return none
    (Int(link), Int(part.text), part.index)
  })
}

test "a text under way comes before a code, and a code before a receipt" {
  var gateway = gateway_with(1)
  expect gateway.sends(:request(request(1, :receipt, length: 200)), 0s) == [(0, 1, 0)]
  expect gateway.sends(:request(request(2, :receipt)), 0s).is_empty()
  expect gateway.sends(:request(request(3, :code, 60s)), 0s).is_empty()
  expect gateway.sends(:ack(LinkId(0), Ack { serial: 0, index: 0 }), 200ms).is_empty()
  expect gateway.next_wake(200ms) == 1s
  expect gateway.sends(:wake, 1s) == [(0, 1, 1)]
  expect gateway.sends(:wake, 2s) == [(0, 3, 0)]
  expect gateway.sends(:wake, 3s) == [(0, 2, 0)]
}

test "links to one carrier share its backlog" {
  var gateway = gateway_with(2)
  expect gateway.sends(:request(request(1, :receipt)), 0s) == [(0, 1, 0)]
  expect gateway.sends(:request(request(2, :receipt)), 0s) == [(1, 2, 0)]
}

test "a text for another carrier isn't sent, and expires" {
  var gateway = gateway_with(1)
  expect gateway.sends(:request(Request { ..request(1, :code, 5s), carrier: "Airtel" }), 0s) == []
  expect gateway.handle(:wake, 5s) == [:note(:expired(TextId(1)))]
  expect gateway.next_wake(5s) is none
}

test "a code that can't be finished in time isn't started" {
  var gateway = gateway_with(1)
  expect gateway.sends(:request(request(1, :code, 1s, length: 200)), 0s).is_empty()
  expect gateway.sends(:request(request(2, :receipt)), 0s) == [(0, 2, 0)]
}

test "a gateway confirms a text once, and then rests" {
  var gateway = gateway_with(1)
  _ = gateway.handle(:request(request(1, :receipt)), 0s)
  ack: Input = :ack(LinkId(0), Ack { serial: 0, index: 0 })
  expect gateway.handle(ack, 200ms) == [:note(:confirmed(TextId(1)))]
  expect gateway.handle(ack, 300ms).is_empty()
  expect gateway.next_wake(300ms) is none
}

test "a stuck gateway slows its rounds, until something happens" {
  var gateway = gateway_with(0)
  _ = gateway.handle(:request(request(1, :receipt)), 0s)
  _ = gateway.handle(:wake, 1h)
  expect gateway.next_wake(1h) == 1h + 36s
  _ = gateway.handle(:request(request(2, :receipt)), 1h + 500ms)
  expect gateway.next_wake(1h + 500ms) == 1h + 1s
}

test "a silent link is only probed, and goes on with the same attempt once it answers" {
  var gateway = gateway_with(1)
  link = LinkId(0)
  [first] = gateway.handle(:request(request(1, :receipt)), 0s) else panic("one part is sent")
  expect gateway.handle(:wake, 1s).is_empty()
  expect gateway.handle(:wake, 2s) == [:note(:silent(link)), :probe(link)]
  expect gateway.handle(:request(request(2, :code, 60s)), 3s) == [:probe(link)]
  expect gateway.handle(:probe_answer(link), 3200ms) == [:note(:answering(link)), first]
}

test "a code that expires on a silent link isn't sent again" {
  var gateway = gateway_with(1)
  _ = gateway.handle(:request(request(1, :code, 2500ms)), 0s)
  _ = gateway.handle(:wake, 2s)
  expect gateway.sends(:probe_answer(LinkId(0)), 2500ms).is_empty()
  expect gateway.handle(:wake, 3s) == [:note(:expired(TextId(1)))]
}

test "codes that are short of time go after other codes, latest first, and before receipts" {
  var gateway = Gateway.new(GatewayId(0), Policy { ack_timeout: 1m })
  link = LinkId(0)
  gateway.add_link(link, "Safaricom", 60)
  _ = gateway.handle(:request(request(1, :receipt)), 0s)
  _ = gateway.handle(:request(request(2, :receipt)), 20s)
  _ = gateway.handle(:ack(link, Ack { serial: 0, index: 0 }), 20s)
  _ = gateway.handle(:request(request(3, :code, 30s, length: 200)), 20s)
  _ = gateway.handle(:request(request(4, :code, 31s, length: 200)), 20s)
  _ = gateway.handle(:request(request(5, :code, 60s, length: 200)), 20s)
  _ = gateway.handle(:request(request(6, :receipt)), 20s)
  for position, text in [5, 4, 3, 6] {
    expect gateway.sends(:wake, 21s + position * 1s) == [(0, text, 0)]
  }
}

test "a part that's due wakes the gateway at its link's turn, with nothing else waiting" {
  var gateway = Gateway.new(GatewayId(0), Policy {})
  gateway.add_link(LinkId(0), "Safaricom", 120)
  _ = gateway.handle(:request(request(1, :receipt, length: 200)), 0s)
  _ = gateway.handle(:ack(LinkId(0), Ack { serial: 0, index: 0 }), 200ms)
  expect gateway.next_wake(200ms) == 500ms
}

test "the oldest receipt goes first, whatever order they're listed in" {
  var gateway = gateway_with(1)
  for at, id in [1, 3, 2] {
    _ = gateway.handle(:request(request(id, :receipt)), at * 100ms)
  }

  expect gateway.sends(:wake, 1s) == [(0, 3, 0)]
}

test "an offer counts the parts that are under way, and those that are waiting" {
  var gateway = gateway_with(1)
  _ = gateway.handle(:request(request(1, :receipt, length: 400)), 0s)
  _ = gateway.handle(:request(request(2, :receipt)), 0s)
  _ = gateway.handle(:request(request(3, :code, 60s)), 0s)
  load = Load {
    measured_at: 0s,
    links: [Pace { free_at: 3s, gap: 1s }],
    code_parts: 1,
    receipt_parts: 1,
  }

  code = Waiting { priority: (false, 60s, (0s, 3)), part_count: 1, expires: 60s }
  expect gateway.handle(:message(GatewayId(1), :ask("Safaricom", Reach {})), 0s)
    == [:message(GatewayId(1), :offer("Safaricom", Offer { load, codes: Frozen.of([code]) }))]
}

// Returns the texts that the gateway hands to an idle peer whose link is as fast as its own.
fn Gateway.gives(edit self) -> List<Int> {
  load = Load {
    measured_at: 0s,
    links: [Pace { free_at: 0s, gap: 1s }],
    code_parts: 0,
    receipt_parts: 0,
  }

  offer = Offer { load, codes: Frozen.of([]) }
  @handle(:message(GatewayId(1), :offer("Safaricom", offer)), 0s).flat_map(output => {
    :message(_, :handover(handover)) = output else return []
    handover.jobs.map(job => Int(job.text))
  })
}

test "codes are traded before receipts, and nothing more until the handover is answered" {
  var gateway = gateway_with(1)
  gateway.add_peer(GatewayId(1), "Safaricom")
  for id in 0..7 { _ = gateway.handle(:request(request(id, :code, 60s)), 0s) }
  for id in 7..13 { _ = gateway.handle(:request(request(id, :receipt)), 0s) }
  expect gateway.gives() == [6, 5, 4, 12, 11, 10]
  expect gateway.gives().is_empty()
  _ = gateway.handle(:message(GatewayId(1), :taken(0)), 0s)
  expect gateway.gives() == [3, 9, 8]
}

// Returns a gateway whose first link has been silent since 2 seconds, with receipt 0 in doubt. Its
// spare link may send one part a minute, and is next free at 90 seconds.
fn holding_a_receipt() -> Gateway {
  var gateway = gateway_with(1)
  gateway.add_link(LinkId(1), "Safaricom", 1)
  _ = gateway.handle(:request(request(0, :receipt)), 0s)
  _ = gateway.handle(:wake, 2s)
  _ = gateway.handle(:request(request(1, :receipt)), 30s)
  _ = gateway.handle(:ack(LinkId(1), Ack { serial: 0, index: 0 }), 31s)
  expect gateway.handle(:wake, 62s) == [:probe(LinkId(0))]
  gateway
}

test "a late acknowledgment confirms a held receipt, which then isn't sent again" {
  var gateway = holding_a_receipt()
  expect gateway.handle(:ack(LinkId(0), Ack { serial: 0, index: 0 }), 80s)
    == [:note(:answering(LinkId(0))), :note(:confirmed(TextId(0)))]
  expect gateway.sends(:wake, 90s).is_empty()
}

test "a held receipt keeps its place, after texts that expire and before younger receipts" {
  var gateway = holding_a_receipt()
  _ = gateway.handle(:request(request(2, :receipt)), 70s)
  _ = gateway.handle(:request(request(3, :receipt, 1h)), 70s)
  _ = gateway.handle(:request(request(4, :code, 1h)), 70s)
  for position, text in [4, 3, 0, 2] {
    now = 90s + position * 1m
    expect gateway.sends(:wake, now) == [(1, text, 0)]
    _ = gateway.handle(:ack(LinkId(1), Ack { serial: position + 1, index: 0 }), now + 1s)
  }
}

test "a held receipt wakes the gateway at the spare link's turn" {
  var gateway = holding_a_receipt()
  _ = gateway.handle(:wake, 89500ms)
  expect gateway.next_wake(89500ms) == 90s
}
