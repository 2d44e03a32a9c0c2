const link = LinkId(0)

test "lost acknowledgments break one direction, and a link that's down breaks both" {
  var network = Network.new(Conditions {}, [
    Outage { fault: :acks_lost(link), from: 1s, until: 2s },
    Outage { fault: :link_down(link), from: 5s, until: none },
  ])

  expect network.arrivals(:to_carrier(link), 1s) == [1100ms]
  expect network.arrivals(:from_carrier(link), 1s).is_empty()
  expect network.arrivals(:to_carrier(link), 1h).is_empty()
  expect network.arrivals(:from_carrier(link), 1h).is_empty()
  expect network.arrivals(:to_carrier(LinkId(1)), 1h) == [1h + 100ms]
}

type Small = Int where 0 <= it < 12

test "a message is lost just when an outage overlaps its journey" (spans: List<(Small, Small?)>) {
  outages = spans.map(((from, length)) => Outage {
    fault: :link_down(link),
    from: from * 1s,
    until: length.map(seconds => (from + seconds + 1) * 1s),
  })

  var network = Network.new(Conditions { delay: 1s }, outages)
  for second in 0..26 {
    now = second * 1s
    is_hit = outages.any(outage => outage.from <= now + 1s and now < (outage.until else 1h))
    expect network.arrivals(:to_carrier(link), now).is_empty() == is_hit
  }
}

test "messages are lost, repeated and delayed about as often as asked" {
  var network = Network.new(Conditions { jitter: 1s, loss: 0.5, repeats: 0.2 }, [])
  var times = List<Duration>()
  for _ in 0..10_000 { times.append(network.arrivals(:to_carrier(link), 0s)) }
  expect 5800 < times.size < 6200
  expect times.all(time => 100ms <= time <= 1100ms)
  expect 2800 < times.count(time => time < 600ms) < 3200
}
