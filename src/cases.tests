// The owner's worked examples, each with its whole report.
import ./audit { audit }
import ./report { report }
import ./scenario
import ./simulation

// Nairobi's link is nbo and Mombasa's is mba.
fn two_gateways(nairobi_rate: Int, mombasa_rate: Int) -> Text {
  "{gateway("Nairobi", [link("nbo", nairobi_rate)])},"
    + gateway("Mombasa", [link("mba", mombasa_rate)])
}

fn gateway(name: Str, links: [Text]) -> Text {
  "\{\"name\": \"{name}\", \"links\": [{links.join(",")}]}"
}

fn link(name: Str, rate: Int) -> Text {
  "\{\"name\": \"{name}\", \"carrier\": \"Safaricom\", \"parts_per_minute\": {rate}}"
}

fn receipt(name: Str, to: Str, gateway: Str, body: Str) -> Text {
  """
    \{"name": "{name}", "kind": "receipt", "to": "{to}", "gateway": "{gateway}", "body": "{body}"}
    """
}

fn code(name: Str, to: Str, gateway: Str, at: Int, expires: Int, body: Str) -> Text {
  """
    \{"name": "{name}", "kind": "code", "to": "{to}", "gateway": "{gateway}", "at": {at},
      "expires": {expires}, "body": "{body}"}
    """
}

// The phones are numbered from 0701.
fn report_of(gateways: Str, phone_count: Int, texts: [Text], outages: Str = "") -> Text {
  phones = List.filled_by(phone_count, id => {
    "\{\"number\": \"070{id + 1}\", \"carrier\": \"Safaricom\"}"
  })

  plan = scenario.parse("""
    \{
      "gateways": [{gateways}],
      "phones": [{phones.join(",")}],
      "texts": [{texts.join(",")}],
      "outages": [{outages}]
    }
    """)

  run = simulation.run(plan)
  audit(plan, run)
  report(plan, run).trim_suffix("\n")
}

const rent_body = "QK72 Confirmed. Ksh6,000.00 sent to Otieno."

fn rent() -> Text { receipt("rent", "0701", "Nairobi", rent_body) }

fn soon(expires: Int) -> Text {
  code("soon", "0702", "Nairobi", 1, expires, "Your sign-in code is 482913.")
}

// Each of these has two parts.
fn long_body(number: Int) -> Text {
  "Karibu Wanjirũ. Your sign-in code is 10000{number}. Never share it, even with our staff."
}

fn later_in_mombasa() -> List<Text> {
  [1, 2, 3, 4].map(n => code("later-{n}", "0703", "Mombasa", 0, 600 + n, long_body(n)))
}

test "a code that can't wait takes another gateway's one turn, and not a code that can" {
  later = code("later", "0703", "Nairobi", 1, 601, "Your sign-in code is 105577.")
  expect report_of(two_gateways(1, 1), 3, [rent(), soon(31), later]) == """
    Phone 0701 (Safaricom)
      0.100s  rent  nbo  "{rent_body}"

    Phone 0702 (Safaricom)
      1.400s  soon  mba  "Your sign-in code is 482913."

    Phone 0703 (Safaricom)
      60.100s  later  nbo  "Your sign-in code is 105577."

    Expired
      none

    May have arrived twice
      none

    Stuck
      none

    Links
      nbo  Nairobi to Safaricom  2 parts sent
      mba  Mombasa to Safaricom  1 part sent

    Trades
      Nairobi to Mombasa  1 text

    3 texts: 3 confirmed, 0 expired, 0 stuck. 0 may have arrived twice.
    """
}

test "codes that would go after it there don't keep a code from moving" {
  expect report_of(two_gateways(1, 6), 3, [rent(), soon(31)] + later_in_mombasa()) == """
    Phone 0701 (Safaricom)
      0.100s  rent  nbo  "{rent_body}"

    Phone 0702 (Safaricom)
      20.100s  soon  mba  "Your sign-in code is 482913."

    Phone 0703 (Safaricom)
      10.100s  later-1  mba  "{long_body(1)}"
      40.100s  later-2  mba  "{long_body(2)}"
      60.100s  later-3  mba  "{long_body(3)}"
      80.100s  later-4  mba  "{long_body(4)}"

    Expired
      none

    May have arrived twice
      none

    Stuck
      none

    Links
      nbo  Nairobi to Safaricom  1 part sent
      mba  Mombasa to Safaricom  9 parts sent

    Trades
      Nairobi to Mombasa  1 text

    6 texts: 6 confirmed, 0 expired, 0 stuck. 0 may have arrived twice.
    """
}

test "a code stays if a text under way there would make it too late as well" {
  expect report_of(two_gateways(1, 6), 3, [rent(), soon(16)] + later_in_mombasa()) == """
    Phone 0701 (Safaricom)
      0.100s  rent  nbo  "{rent_body}"

    Phone 0702 (Safaricom)
      none

    Phone 0703 (Safaricom)
      10.100s  later-1  mba  "{long_body(1)}"
      30.100s  later-2  mba  "{long_body(2)}"
      50.100s  later-3  mba  "{long_body(3)}"
      70.100s  later-4  mba  "{long_body(4)}"

    Expired
      soon  at 16.000s  in Nairobi  never sent

    May have arrived twice
      none

    Stuck
      none

    Links
      nbo  Nairobi to Safaricom  1 part sent
      mba  Mombasa to Safaricom  8 parts sent

    Trades
      none

    6 texts: 5 confirmed, 1 expired, 0 stuck. 0 may have arrived twice.
    """
}

test "sixty codes all get through, though half of them have only thirty seconds" {
  listing = each(0, 1, 2)
  codes = List.filled_by(60, id => {
    is_urgent = [id < 30, id >= 30, id % 2 == 0][listing]
    code("c{id}", "0701", "Nairobi", 0, if is_urgent { 30 } else { 600 }, "{id}")
  })

  expect report_of(two_gateways(30, 60), 1, codes)
    .ends_with("60 texts: 60 confirmed, 0 expired, 0 stuck. 0 may have arrived twice.")
}

// It has three parts, so it takes a link of one part a minute until 180 seconds.
const school_body = "QK75 Confirmed. Ksh3,200.00 paid for Wanjirũ's fees at Thika Road Primary "
  + "School on 7/1/27 at 9:00 AM. Your new balance is Ksh15,920.00."

fn school(gateway: Str) -> Text { receipt("school", "0702", gateway, school_body) }

fn with_spare() -> Text { gateway("Nairobi", [link("nbo", 60), link("spare", 1)]) }

fn acks_lost(until: Str) -> Text {
  "\{\"kind\": \"acks_lost\", \"on\": \"nbo\", \"from\": 0, \"until\": {until}}"
}

test "a receipt shows once if its link answers while the spare is busy" {
  expect report_of(with_spare(), 2, [rent(), school("Nairobi")], acks_lost("70")) == """
    Phone 0701 (Safaricom)
      0.100s  rent  nbo  "{rent_body}"

    Phone 0702 (Safaricom)
      120.100s  school  spare  "{school_body}"

    Expired
      none

    May have arrived twice
      none

    Stuck
      none

    Links
      nbo    Nairobi to Safaricom  2 parts sent
      spare  Nairobi to Safaricom  3 parts sent

    Trades
      none

    2 texts: 2 confirmed, 0 expired, 0 stuck. 0 may have arrived twice.
    """
}

test "a receipt shows once if its link answers while the other gateway is busy" {
  expect report_of(two_gateways(60, 1), 2, [rent(), school("Mombasa")], acks_lost("70")) == """
    Phone 0701 (Safaricom)
      0.100s  rent  nbo  "{rent_body}"

    Phone 0702 (Safaricom)
      120.100s  school  mba  "{school_body}"

    Expired
      none

    May have arrived twice
      none

    Stuck
      none

    Links
      nbo  Nairobi to Safaricom  2 parts sent
      mba  Mombasa to Safaricom  3 parts sent

    Trades
      none

    2 texts: 2 confirmed, 0 expired, 0 stuck. 0 may have arrived twice.
    """
}

test "a receipt that was held back starts afresh when the spare comes free" {
  expect report_of(with_spare(), 2, [rent(), school("Nairobi")], acks_lost("null")) == """
    Phone 0701 (Safaricom)
      0.100s    rent  nbo    "{rent_body}"
      180.100s  rent  spare  "{rent_body}"

    Phone 0702 (Safaricom)
      120.100s  school  spare  "{school_body}"

    Expired
      none

    May have arrived twice
      rent  sent in full on nbo, then spare; the phone showed it twice

    Stuck
      none

    Links
      nbo    Nairobi to Safaricom  1 part sent
      spare  Nairobi to Safaricom  4 parts sent

    Trades
      none

    2 texts: 2 confirmed, 0 expired, 0 stuck. 1 may have arrived twice.
    """
}

test "a receipt that was held back starts afresh when the other gateway comes free" {
  expect report_of(two_gateways(60, 1), 2, [rent(), school("Mombasa")], acks_lost("null")) == """
    Phone 0701 (Safaricom)
      0.100s    rent  nbo  "{rent_body}"
      180.100s  rent  mba  "{rent_body}"

    Phone 0702 (Safaricom)
      120.100s  school  mba  "{school_body}"

    Expired
      none

    May have arrived twice
      rent  sent in full on nbo, then mba; the phone showed it twice

    Stuck
      none

    Links
      nbo  Nairobi to Safaricom  1 part sent
      mba  Mombasa to Safaricom  4 parts sent

    Trades
      Nairobi to Mombasa  1 text

    2 texts: 2 confirmed, 0 expired, 0 stuck. 1 may have arrived twice.
    """
}

test "a receipt goes to an idle gateway as soon as its patience has run out" {
  expect report_of(two_gateways(60, 1), 1, [rent()], acks_lost("70")) == """
    Phone 0701 (Safaricom)
      0.100s   rent  nbo  "{rent_body}"
      62.400s  rent  mba  "{rent_body}"

    Expired
      none

    May have arrived twice
      rent  sent in full on nbo, then mba; the phone showed it twice

    Stuck
      none

    Links
      nbo  Nairobi to Safaricom  1 part sent
      mba  Mombasa to Safaricom  1 part sent

    Trades
      Nairobi to Mombasa  1 text

    1 text: 1 confirmed, 0 expired, 0 stuck. 1 may have arrived twice.
    """
}
