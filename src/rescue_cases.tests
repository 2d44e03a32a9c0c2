// The owner's worked examples of trading a code that can't wait.
import server/scenarios
import ./scenario_files { Case, TextJson, code, nairobi_and_mombasa, phones, receipt }

const rent_body = "QK72 Confirmed. Ksh6,000.00 sent to Otieno."

// The rent takes Nairobi's one turn in a minute, just before a code comes that will expire soon.
fn code_behind_rent(expires: Duration, mba_rate: Int, others: [TextJson]) -> Case {
  soon = code("soon", "Your sign-in code is 482913.", at: 1s, expires: expires, to: "0702")
  texts = [receipt("rent", rent_body), soon] + others
  Case { gateways: nairobi_and_mombasa(1, mba_rate), phones: phones(3), texts }
}

// Each of these has two parts.
fn long_body(number: Int) -> Text {
  "Karibu Wanjirũ. Your sign-in code is 10000{number}. Never share it, even with our staff."
}

fn later_in_mombasa() -> List<TextJson> {
  [1, 2, 3, 4].map(n => {
    code("later-{n}", long_body(n), expires: 600s + n * 1s, to: "0703", via: "Mombasa")
  })
}

test "a code that can't wait takes another gateway's one turn, and not a code that can"
    with scenarios {
  later = code("later", "Your sign-in code is 105577.", at: 1s, expires: 601s, to: "0703")
  code_behind_rent(expires: 31s, mba_rate: 1, others: [later]).expect_output("""
    Phone 0701 (Safaricom)
      0.100s  rent  nbo  "{rent_body}"

    Phone 0702 (Safaricom)
      1.400s  soon  mba  "Your sign-in code is 482913."

    Phone 0703 (Safaricom)
      60.100s  later  nbo  "Your sign-in code is 105577."

    Expired
      none

    May have arrived twice
      none

    Stuck
      none

    Links
      nbo  Nairobi to Safaricom  2 parts sent
      mba  Mombasa to Safaricom  1 part sent

    Trades
      Nairobi to Mombasa  1 text

    3 texts: 3 confirmed, 0 expired, 0 stuck. 0 may have arrived twice.
    """)
}

test "codes that would go after it there don't keep a code from moving" with scenarios {
  code_behind_rent(expires: 31s, mba_rate: 6, others: later_in_mombasa()).expect_output("""
    Phone 0701 (Safaricom)
      0.100s  rent  nbo  "{rent_body}"

    Phone 0702 (Safaricom)
      20.100s  soon  mba  "Your sign-in code is 482913."

    Phone 0703 (Safaricom)
      10.100s  later-1  mba  "{long_body(1)}"
      40.100s  later-2  mba  "{long_body(2)}"
      60.100s  later-3  mba  "{long_body(3)}"
      80.100s  later-4  mba  "{long_body(4)}"

    Expired
      none

    May have arrived twice
      none

    Stuck
      none

    Links
      nbo  Nairobi to Safaricom  1 part sent
      mba  Mombasa to Safaricom  9 parts sent

    Trades
      Nairobi to Mombasa  1 text

    6 texts: 6 confirmed, 0 expired, 0 stuck. 0 may have arrived twice.
    """)
}

test "a code stays if a text under way there would make it too late as well" with scenarios {
  code_behind_rent(expires: 16s, mba_rate: 6, others: later_in_mombasa()).expect_output("""
    Phone 0701 (Safaricom)
      0.100s  rent  nbo  "{rent_body}"

    Phone 0702 (Safaricom)
      none

    Phone 0703 (Safaricom)
      10.100s  later-1  mba  "{long_body(1)}"
      30.100s  later-2  mba  "{long_body(2)}"
      50.100s  later-3  mba  "{long_body(3)}"
      70.100s  later-4  mba  "{long_body(4)}"

    Expired
      soon  at 16.000s  in Nairobi  never sent

    May have arrived twice
      none

    Stuck
      none

    Links
      nbo  Nairobi to Safaricom  1 part sent
      mba  Mombasa to Safaricom  8 parts sent

    Trades
      none

    6 texts: 5 confirmed, 1 expired, 0 stuck. 0 may have arrived twice.
    """)
}

test "sixty codes all get through, though half of them have only thirty seconds" {
  listing = each(0, 1, 2)
  codes = List.filled_by(60, id => {
    is_urgent = [id < 30, id >= 30, id % 2 == 0][listing]
    code("c{id}", "{id}", expires: if is_urgent { 30s } else { 600s })
  })

  report = Case { gateways: nairobi_and_mombasa(30, 60), texts: codes }.audited_report()
  expect report.ends_with("60 texts: 60 confirmed, 0 expired, 0 stuck. 0 may have arrived twice.\n")
}
