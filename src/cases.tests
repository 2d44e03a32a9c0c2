// The owner's worked examples, each with its whole report.
import ./audit { audit }
import ./report { report }
import ./scenario
import ./simulation

// Nairobi's link is nbo and Mombasa's is mba.
fn two_gateways(nairobi_rate: Int, mombasa_rate: Int) -> Text {
  "{gateway("Nairobi", [link("nbo", nairobi_rate)])},"
    + gateway("Mombasa", [link("mba", mombasa_rate)])
}

fn gateway(name: Str, links: [Text]) -> Text {
  "\{\"name\": \"{name}\", \"links\": [{links.join(",")}]}"
}

fn link(name: Str, rate: Int) -> Text {
  "\{\"name\": \"{name}\", \"carrier\": \"Safaricom\", \"parts_per_minute\": {rate}}"
}

fn receipt(name: Str, to: Str, gateway: Str, body: Str) -> Text {
  """
    \{"name": "{name}", "kind": "receipt", "to": "{to}", "gateway": "{gateway}", "body": "{body}"}
    """
}

fn code(name: Str, to: Str, gateway: Str, at: Int, expires: Int, body: Str) -> Text {
  """
    \{"name": "{name}", "kind": "code", "to": "{to}", "gateway": "{gateway}", "at": {at},
      "expires": {expires}, "body": "{body}"}
    """
}

// The phones are numbered from 0701.
fn report_of(gateways: Str, phone_count: Int, texts: [Text], outages: Str = "") -> Text {
  phones = List.filled_by(phone_count, id => {
    "\{\"number\": \"070{id + 1}\", \"carrier\": \"Safaricom\"}"
  })

  plan = scenario.parse("""
    \{
      "gateways": [{gateways}],
      "phones": [{phones.join(",")}],
      "texts": [{texts.join(",")}],
      "outages": [{outages}]
    }
    """)

  run = simulation.run(plan)
  audit(plan, run)
  report(plan, run).trim_suffix("\n")
}

const rent_body = "QK72 Confirmed. Ksh6,000.00 sent to Otieno."

fn rent() -> Text { receipt("rent", "0701", "Nairobi", rent_body) }

fn soon(expires: Int) -> Text {
  code("soon", "0702", "Nairobi", 1, expires, "Your sign-in code is 482913.")
}

// Each of these has two parts.
fn long_body(number: Int) -> Text {
  "Karibu Wanjirũ. Your sign-in code is 10000{number}. Never share it, even with our staff."
}

fn later_in_mombasa() -> List<Text> {
  [1, 2, 3, 4].map(n => code("later-{n}", "0703", "Mombasa", 0, 600 + n, long_body(n)))
}

test "a code that can't wait takes another gateway's one turn, and not a code that can" {
  later = code("later", "0703", "Nairobi", 1, 601, "Your sign-in code is 105577.")
  expect report_of(two_gateways(1, 1), 3, [rent(), soon(31), later]) == """
    Phone 0701 (Safaricom)
      0.100s  rent  nbo  "{rent_body}"

    Phone 0702 (Safaricom)
      1.400s  soon  mba  "Your sign-in code is 482913."

    Phone 0703 (Safaricom)
      60.100s  later  nbo  "Your sign-in code is 105577."

    Expired
      none

    May have arrived twice
      none

    Stuck
      none

    Links
      nbo  Nairobi to Safaricom  2 parts sent
      mba  Mombasa to Safaricom  1 part sent

    Trades
      Nairobi to Mombasa  1 text

    3 texts: 3 confirmed, 0 expired, 0 stuck. 0 may have arrived twice.
    """
}

test "codes that would go after it there don't keep a code from moving" {
  expect report_of(two_gateways(1, 6), 3, [rent(), soon(31)] + later_in_mombasa()) == """
    Phone 0701 (Safaricom)
      0.100s  rent  nbo  "{rent_body}"

    Phone 0702 (Safaricom)
      20.100s  soon  mba  "Your sign-in code is 482913."

    Phone 0703 (Safaricom)
      10.100s  later-1  mba  "{long_body(1)}"
      40.100s  later-2  mba  "{long_body(2)}"
      60.100s  later-3  mba  "{long_body(3)}"
      80.100s  later-4  mba  "{long_body(4)}"

    Expired
      none

    May have arrived twice
      none

    Stuck
      none

    Links
      nbo  Nairobi to Safaricom  1 part sent
      mba  Mombasa to Safaricom  9 parts sent

    Trades
      Nairobi to Mombasa  1 text

    6 texts: 6 confirmed, 0 expired, 0 stuck. 0 may have arrived twice.
    """
}

test "a code stays if a text under way there would make it too late as well" {
  expect report_of(two_gateways(1, 6), 3, [rent(), soon(16)] + later_in_mombasa()) == """
    Phone 0701 (Safaricom)
      0.100s  rent  nbo  "{rent_body}"

    Phone 0702 (Safaricom)
      none

    Phone 0703 (Safaricom)
      10.100s  later-1  mba  "{long_body(1)}"
      30.100s  later-2  mba  "{long_body(2)}"
      50.100s  later-3  mba  "{long_body(3)}"
      70.100s  later-4  mba  "{long_body(4)}"

    Expired
      soon  at 16.000s  in Nairobi  never sent

    May have arrived twice
      none

    Stuck
      none

    Links
      nbo  Nairobi to Safaricom  1 part sent
      mba  Mombasa to Safaricom  8 parts sent

    Trades
      none

    6 texts: 5 confirmed, 1 expired, 0 stuck. 0 may have arrived twice.
    """
}

test "sixty codes all get through, though half of them have only thirty seconds" {
  listing = each(0, 1, 2)
  codes = List.filled_by(60, id => {
    is_urgent = [id < 30, id >= 30, id % 2 == 0][listing]
    code("c{id}", "0701", "Nairobi", 0, if is_urgent { 30 } else { 600 }, "{id}")
  })

  expect report_of(two_gateways(30, 60), 1, codes)
    .ends_with("60 texts: 60 confirmed, 0 expired, 0 stuck. 0 may have arrived twice.")
}
