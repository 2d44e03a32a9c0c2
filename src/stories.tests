// Whole runs, each of which shows one decision.
import ./scenario_files {
  Case, GatewayJson, OutageJson, TextJson, code, gateway, link, nairobi_alone, outage, receipt,
}

// Returns the report, with single spaces between its columns.
fn story(gateways: [GatewayJson], texts: [TextJson], outages: [OutageJson] = []) -> Text {
  report = Case { gateways, texts, outages }.audited_report()
  report.lines().map(line => line.words().list().join(" ")).join("\n")
}

// Returns a body that just fills this many parts.
fn parts(count: Int) -> Text { "a".repeat(153 * count) }

const two_links = nairobi_alone([link("main", 60), link("spare", 60)])

test "a half-sent receipt starts afresh, and arrives once" {
  told = story(two_links, [receipt("r", parts(3))], [outage("link_down", "main", from: 500ms)])
  expect told.contains("\n8.100s r spare ")
  expect told.contains("main Nairobi to Safaricom 2 parts sent")
  expect told.contains("spare Nairobi to Safaricom 3 parts sent")
  expect told.ends_with("1 confirmed, 0 expired, 0 stuck. 0 may have arrived twice.")
}

test "a receipt that may have arrived waits out a short outage" {
  outages = [outage("acks_lost", "main", from: 1s, until: 50s)]
  told = story(two_links, [receipt("r", parts(2))], outages)
  expect told.contains("\n1.100s r main ")
  expect told.contains("spare Nairobi to Safaricom 0 parts sent")
  expect told.ends_with("1 confirmed, 0 expired, 0 stuck. 0 may have arrived twice.")
}

test "a receipt that may have arrived starts afresh in the end, and is flagged" {
  told = story(two_links, [receipt("r", parts(2))], [outage("acks_lost", "main", from: 1s)])
  expect told.contains("\n1.100s r main ") and told.contains("\n64.100s r spare ")
  expect told.contains("\nr sent in full on main, then spare; the phone showed it twice\n")
}

test "a code starts afresh quickly, and is flagged even if only one copy arrived" {
  told = story(two_links, [code("c", parts(1), expires: 30s)], [outage("link_down", "main")])
  expect told.contains("\n5.100s c spare ")
  expect told.contains("\nc sent in full on main, then spare; the phone showed it once\n")
}

test "with nowhere else to go, a text waits, even for a year" {
  one_link = nairobi_alone([link("main", 60), link("spare", 60, carrier: "Airtel")])
  texts = [receipt("r", parts(3)), code("c", parts(1), at: 10s, expires: 30s)]
  told = story(one_link, texts, [outage("link_down", "main", from: 500ms, until: 8760h)])
  expect told.contains("\nc at 30.000s in Nairobi never sent\n")
  expect told.contains("main Nairobi to Safaricom 4 parts sent")
  expect told.ends_with("1 confirmed, 1 expired, 0 stuck. 0 may have arrived twice.")
}

test "a code that expires unconfirmed may be on the phone all the same" {
  outages = [outage("acks_lost", "main"), outage("link_down", "spare")]
  told = story(two_links, [code("c", parts(1), expires: 30s)], outages)
  expect told.contains("\nc at 30.000s in Nairobi sent but not confirmed; the phone showed it once")
}

test "a receipt that arrives twice is flagged, even if it's never confirmed" {
  outages = [outage("acks_lost", "main"), outage("acks_lost", "spare")]
  told = story(two_links, [receipt("r", parts(1), expires: each(30s, none))], outages)
  expect told.contains("\nr sent in full on main, then spare; the phone showed it twice\n")
  expect told.contains("1 text: 0 confirmed") and told.ends_with("1 may have arrived twice.")
}

const three_gateways = [
  gateway("Nairobi", [link("main", 60)]),
  gateway("Kisumu", [link("other", 6000, carrier: "Airtel")]),
  gateway("Mombasa", [link("far", 180)]),
]

test "a backlog is shared by the links' rates, and only among the right carrier's" {
  told = story(three_gateways, List.filled_by(100, id => receipt("r{id}", parts(1))))

  // Nairobi has sent 2 when the offer comes. It keeps 25, which take about as long as 73 do there.
  expect told.contains("main Nairobi to Safaricom 27 parts sent")
  expect told.contains("other Kisumu to Airtel 0 parts sent")
  expect told.contains("far Mombasa to Safaricom 73 parts sent")
  expect told.contains("Trades\nNairobi to Mombasa 73 texts\n\n")
}

test "a half-sent text starts afresh at another gateway" {
  told = story(three_gateways, [receipt("r", parts(3))], [outage("link_down", "main", from: 500ms)])
  expect told.contains("far Mombasa to Safaricom 3 parts sent")
  expect told.ends_with("1 confirmed, 0 expired, 0 stuck. 0 may have arrived twice.")
}

// Nairobi hands over at 1.2s, Mombasa takes the texts at 1.3s, and its answer is due at 1.4s.
fn trade_with_cut(from: Duration, until: Duration?) -> Text {
  texts = List.filled_by(100, id => receipt("r{id}", parts(1)))
  story(three_gateways, texts, [outage("gateway_cut_off", "Mombasa", from, until)])
}

test "a handover or its answer can be lost, and each text still arrives once" {
  told = trade_with_cut(each(1250ms, 1350ms), 10s)
  expect told.count("aaa\"") == 100
  expect told.ends_with("100 confirmed, 0 expired, 0 stuck. 0 may have arrived twice.")
}

test "texts whose handover never arrives are reported as stuck" {
  told = trade_with_cut(1250ms, none)
  expect told.contains("\nr99 between Nairobi and Mombasa never sent\n")
  expect told.ends_with("27 confirmed, 0 expired, 73 stuck. 0 may have arrived twice.")
}

test "a code whose handover never arrives is reported as expired on the way" {
  texts = List.filled_by(100, id => code("c{id}", parts(1), expires: 600s))
  told = story(three_gateways, texts, [outage("gateway_cut_off", "Mombasa", from: 1250ms)])
  expect told.contains("\nc99 at 600.000s between Nairobi and Mombasa never sent\n")
  expect told.ends_with("27 confirmed, 73 expired, 0 stuck. 0 may have arrived twice.")
}

test "a gateway that's cut off goes on sending what it has" {
  told = trade_with_cut(each(0s, 1350ms), none)
  expect told.ends_with("100 confirmed, 0 expired, 0 stuck. 0 may have arrived twice.")
}

test "several busy gateways don't swamp an idle one, and pass the same texts around" {
  gateways = List.filled_by(6, id => gateway("g{id}", [link("l{id}", 60)]))
  texts = List.filled_by(300, id => receipt("r{id}", parts(1), via: "g{id % 5}"))
  told = story(gateways, texts)
  trades = (told.cut_text("Trades\n").1 else "").lines().filter(line => line.starts_with("g"))

  // An even share takes 50 moves.
  expect 40 <= trades.sum(line => line.words().get(3)?.to_int() else 0) <= 60
}
