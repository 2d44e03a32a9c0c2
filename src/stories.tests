// Whole runs, each of which shows one decision.
import ./audit { audit }
import ./report { report }
import ./scenario
import ./simulation

const two_links = `
  [{"name": "Nairobi", "links": [
    {"name": "main", "carrier": "Safaricom", "parts_per_minute": 60},
    {"name": "spare", "carrier": "Safaricom", "parts_per_minute": 60}
  ]}]
  `

// Returns the report, with single spaces between its columns.
fn story(gateways: Str, texts: [Text], outages: [Text]) -> Text {
  plan = scenario.parse("""
    \{
      "gateways": {gateways},
      "phones": [\{"number": "0722", "carrier": "Safaricom"}],
      "texts": [{texts.join(",")}],
      "outages": [{outages.join(",")}]
    }
    """)

  run = simulation.run(plan)
  audit(plan, run)
  report(plan, run).lines().map(line => line.words().list().join(" ")).join("\n")
}

fn text(name: Str, kind: Str, part_count: Int, expires: Str = "null", at: Int = 0) -> Text {
  """
    \{"name": "{name}", "kind": "{kind}", "to": "0722", "gateway": "Nairobi", "at": {at},
      "expires": {expires}, "body": "{"a".repeat(153 * part_count)}"}
    """
}

fn outage(kind: Str, on: Str, from: Str, until: Str = "null") -> Text {
  "\{\"kind\": \"{kind}\", \"on\": \"{on}\", \"from\": {from}, \"until\": {until}}"
}

test "a half-sent receipt starts afresh, and arrives once" {
  told = story(two_links, [text("r", "receipt", 3)], [outage("link_down", "main", "0.5")])
  expect told.contains("\n8.100s r spare ")
  expect told.contains("main Nairobi to Safaricom 2 parts sent")
  expect told.contains("spare Nairobi to Safaricom 3 parts sent")
  expect told.ends_with("1 confirmed, 0 expired, 0 stuck. 0 may have arrived twice.")
}

test "a receipt that may have arrived waits out a short outage" {
  told = story(two_links, [text("r", "receipt", 2)], [outage("acks_lost", "main", "1", "50")])
  expect told.contains("\n1.100s r main ")
  expect told.contains("spare Nairobi to Safaricom 0 parts sent")
  expect told.ends_with("1 confirmed, 0 expired, 0 stuck. 0 may have arrived twice.")
}

test "a receipt that may have arrived starts afresh in the end, and is flagged" {
  told = story(two_links, [text("r", "receipt", 2)], [outage("acks_lost", "main", "1")])
  expect told.contains("\n1.100s r main ") and told.contains("\n64.100s r spare ")
  expect told.contains("\nr sent in full on main, then spare; the phone showed it twice\n")
}

test "a code starts afresh quickly, and is flagged even if only one copy arrived" {
  told = story(two_links, [text("c", "code", 1, "30")], [outage("link_down", "main", "0")])
  expect told.contains("\n5.100s c spare ")
  expect told.contains("\nc sent in full on main, then spare; the phone showed it once\n")
}

test "with nowhere else to go, a text waits, even for a year" {
  one_link = two_links.replace(`"spare", "carrier": "Safaricom"`, `"spare", "carrier": "Airtel"`)
  texts = [text("r", "receipt", 3), text("c", "code", 1, "30", at: 10)]
  told = story(one_link, texts, [outage("link_down", "main", "0.5", "31536000")])
  expect told.contains("\nc at 30.000s in Nairobi never sent\n")
  expect told.contains("main Nairobi to Safaricom 4 parts sent")
  expect told.ends_with("1 confirmed, 1 expired, 0 stuck. 0 may have arrived twice.")
}

test "a code that expires unconfirmed may be on the phone all the same" {
  outages = [outage("acks_lost", "main", "0"), outage("link_down", "spare", "0")]
  told = story(two_links, [text("c", "code", 1, "30")], outages)
  expect told.contains("\nc at 30.000s in Nairobi sent but not confirmed; the phone showed it once")
}

test "a receipt that arrives twice is flagged, even if it's never confirmed" {
  outages = [outage("acks_lost", "main", "0"), outage("acks_lost", "spare", "0")]
  told = story(two_links, [text("r", "receipt", 1, each("30", "null"))], outages)
  expect told.contains("\nr sent in full on main, then spare; the phone showed it twice\n")
  expect told.contains("1 text: 0 confirmed") and told.ends_with("1 may have arrived twice.")
}

const three_gateways = `
  [{"name": "Nairobi", "links": [{"name": "main", "carrier": "Safaricom", "parts_per_minute": 60}]},
   {"name": "Kisumu", "links": [{"name": "other", "carrier": "Airtel", "parts_per_minute": 6000}]},
   {"name": "Mombasa", "links": [{"name": "far", "carrier": "Safaricom", "parts_per_minute": 180}]}]
  `

test "a backlog is shared by the links' rates, and only among the right carrier's" {
  told = story(three_gateways, List.filled_by(100, id => text("r{id}", "receipt", 1)), [])

  // Nairobi has sent 2 when the offer comes. It keeps 25, which take about as long as 73 do there.
  expect told.contains("main Nairobi to Safaricom 27 parts sent")
  expect told.contains("other Kisumu to Airtel 0 parts sent")
  expect told.contains("far Mombasa to Safaricom 73 parts sent")
  expect told.contains("Trades\nNairobi to Mombasa 73 texts\n\n")
}

test "a half-sent text starts afresh at another gateway" {
  told = story(three_gateways, [text("r", "receipt", 3)], [outage("link_down", "main", "0.5")])
  expect told.contains("far Mombasa to Safaricom 3 parts sent")
  expect told.ends_with("1 confirmed, 0 expired, 0 stuck. 0 may have arrived twice.")
}

// Nairobi hands over at 1.2s, Mombasa takes the texts at 1.3s, and its answer is due at 1.4s.
fn trade_with_cut(from: Str, until: Str) -> Text {
  texts = List.filled_by(100, id => text("r{id}", "receipt", 1))
  story(three_gateways, texts, [outage("gateway_cut_off", "Mombasa", from, until)])
}

test "a handover or its answer can be lost, and each text still arrives once" {
  told = trade_with_cut(each("1.25", "1.35"), "10")
  expect told.count("aaa\"") == 100
  expect told.ends_with("100 confirmed, 0 expired, 0 stuck. 0 may have arrived twice.")
}

test "texts whose handover never arrives are reported as stuck" {
  told = trade_with_cut("1.25", "null")
  expect told.contains("\nr99 between Nairobi and Mombasa never sent\n")
  expect told.ends_with("27 confirmed, 0 expired, 73 stuck. 0 may have arrived twice.")
}

test "a code whose handover never arrives is reported as expired on the way" {
  texts = List.filled_by(100, id => text("c{id}", "code", 1, "600"))
  told = story(three_gateways, texts, [outage("gateway_cut_off", "Mombasa", "1.25")])
  expect told.contains("\nc99 at 600.000s between Nairobi and Mombasa never sent\n")
  expect told.ends_with("27 confirmed, 73 expired, 0 stuck. 0 may have arrived twice.")
}

test "a gateway that's cut off goes on sending what it has" {
  told = trade_with_cut(each("0", "1.35"), "null")
  expect told.ends_with("100 confirmed, 0 expired, 0 stuck. 0 may have arrived twice.")
}

test "several busy gateways don't swamp an idle one, and pass the same texts around" {
  gateways = List.filled_by(6, id => """
    \{"name": "g{id}", "links": [\{"name": "l{id}", "carrier": "Safaricom", "parts_per_minute": 60}]}
    """)
  texts = List.filled_by(300, id => text("r{id}", "receipt", 1).replace("Nairobi", "g{id % 5}"))
  told = story("[{gateways.join(",")}]", texts, [])
  trades = (told.cut_text("Trades\n").1 else "").lines().filter(line => line.starts_with("g"))

  // An even share takes 50 moves.
  expect 40 <= trades.sum(line => line.words().get(3)?.to_int() else 0) <= 60
}
