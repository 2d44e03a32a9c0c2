// The owner's worked examples of codes that a link could waste, each with all that the command
// prints.
import server/scenarios
import ./burst_cases { Case, code, link, receipt, repeated }

fn long_body(number: Int, warnings: Int) -> Text {
  warning = "Never share it with anyone, even if they say that they are calling from us."
  "Your code is {482910 + number}. {repeated(warning, warnings)}"
}

// Returns codes of two or three parts that are handed in at 0.
fn long_codes(count: Int, parts: Int, expires: Int) -> List<Text> {
  List.filled_by(count, id => code(id + 1, 0, expires, long_body(id + 1, (parts - 1) * 2)))
}

test "a link starts only as many long codes as its minute has room for" with scenarios {
  case = Case { links: [link("nbo", 6, 6)], texts: long_codes(6, parts: 2, expires: 60) }
  case.expect_output("""
    Phone 0701 (Safaricom)
      0.300s  code-1  nbo  "{long_body(1, 2)}"
      0.300s  code-2  nbo  "{long_body(2, 2)}"
      0.300s  code-3  nbo  "{long_body(3, 2)}"

    Expired
      code-4  at 60.000s  in Nairobi  never sent
      code-5  at 60.000s  in Nairobi  never sent
      code-6  at 60.000s  in Nairobi  never sent

    May have arrived twice
      none

    Stuck
      none

    Links
      nbo  Nairobi to Safaricom  6 parts sent

    Trades
      none

    6 texts: 3 confirmed, 3 expired, 0 stuck. 0 may have arrived twice.
    """)
}

test "a second code isn't started on the turns that the first one needs" with scenarios {
  case = Case { links: [link("nbo", 6, 2)], texts: long_codes(3, parts: 3, expires: 25) }
  case.expect_output("""
    Phone 0701 (Safaricom)
      10.100s  code-1  nbo  "{long_body(1, 4)}"

    Expired
      code-2  at 25.000s  in Nairobi  never sent
      code-3  at 25.000s  in Nairobi  never sent

    May have arrived twice
      none

    Stuck
      none

    Links
      nbo  Nairobi to Safaricom  3 parts sent

    Trades
      none

    3 texts: 1 confirmed, 2 expired, 0 stuck. 0 may have arrived twice.
    """)
}

test "a code that one link has no turns for goes on another" with scenarios {
  links = [link("nbo", 6, 3), link("spare", 60, 1)]
  case = Case { links, texts: long_codes(2, parts: 3, expires: 25) }
  case.expect_output("""
    Phone 0701 (Safaricom)
      0.500s  code-1  nbo    "{long_body(1, 4)}"
      2.100s  code-2  spare  "{long_body(2, 4)}"

    Expired
      none

    May have arrived twice
      none

    Stuck
      none

    Links
      nbo    Nairobi to Safaricom  3 parts sent
      spare  Nairobi to Safaricom  3 parts sent

    Trades
      none

    2 texts: 2 confirmed, 0 expired, 0 stuck. 0 may have arrived twice.
    """)
}

test "receipts wait while a code needs the saved turns" with scenarios {
  receipts = [receipt("a", 0, "Paid 10."), receipt("b", 0, "Paid 20.")]
  case = Case { links: [link("nbo", 6, 3)], texts: long_codes(1, parts: 3, expires: 5) + receipts }
  case.expect_output("""
    Phone 0701 (Safaricom)
      0.500s   code-1  nbo  "{long_body(1, 4)}"
      10.100s  a       nbo  "Paid 10."
      20.100s  b       nbo  "Paid 20."

    Expired
      none

    May have arrived twice
      none

    Stuck
      none

    Links
      nbo  Nairobi to Safaricom  5 parts sent

    Trades
      none

    3 texts: 3 confirmed, 0 expired, 0 stuck. 0 may have arrived twice.
    """)
}

test "a code starts beside a long receipt if taking turns with it is soon enough" with scenarios {
  statement = repeated("Confirmed. You have received Ksh 1,200.00.", 12)
  texts = [receipt("statement", 0, statement)] + long_codes(1, parts: 2, expires: 15)
  case = Case { links: [link("nbo", 6, 3)], texts }
  case.expect_output("""
    Phone 0701 (Safaricom)
      10.100s  code-1     nbo  "{long_body(1, 2)}"
      30.100s  statement  nbo  "{statement}"

    Expired
      none

    May have arrived twice
      none

    Stuck
      none

    Links
      nbo  Nairobi to Safaricom  6 parts sent

    Trades
      none

    2 texts: 2 confirmed, 0 expired, 0 stuck. 0 may have arrived twice.
    """)
}

// The first link is down for the first second, and the second is idle.
fn short_outage(first_link: Str, texts: [Text]) -> Case {
  outage = `{"kind": "link_down", "on": "nbo", "from": 0, "until": 1}`
  Case { links: [first_link, link("spare", 60, 1)], texts, outages: [outage] }
}

test "a code starts afresh if its link answers too late to finish it" with scenarios {
  case = short_outage(link("nbo", 6, 1), long_codes(1, parts: 2, expires: 15))
  case.expect_output("""
    Phone 0701 (Safaricom)
      6.100s  code-1  spare  "{long_body(1, 2)}"

    Expired
      none

    May have arrived twice
      none

    Stuck
      none

    Links
      nbo    Nairobi to Safaricom  1 part sent
      spare  Nairobi to Safaricom  2 parts sent

    Trades
      none

    1 text: 1 confirmed, 0 expired, 0 stuck. 0 may have arrived twice.
    """)
}

test "codes start afresh if a short outage used up their link's minute" with scenarios {
  codes = List.filled_by(3, id => code(id + 1, 0, 45, "Your code is {482911 + id}."))
  case = short_outage(link("nbo", 3, 3), codes)
  case.expect_output("""
    Phone 0701 (Safaricom)
      5.100s  code-1  spare  "Your code is 482911."
      6.100s  code-2  spare  "Your code is 482912."
      7.100s  code-3  spare  "Your code is 482913."

    Expired
      none

    May have arrived twice
      code-1  sent in full on nbo, then spare; the phone showed it once
      code-2  sent in full on nbo, then spare; the phone showed it once
      code-3  sent in full on nbo, then spare; the phone showed it once

    Stuck
      none

    Links
      nbo    Nairobi to Safaricom  3 parts sent
      spare  Nairobi to Safaricom  3 parts sent

    Trades
      none

    3 texts: 3 confirmed, 0 expired, 0 stuck. 3 may have arrived twice.
    """)
}

test "a code that can still finish after a short outage carries on" with scenarios {
  case = short_outage(link("nbo", 6, 1), long_codes(1, parts: 2, expires: 60))
  case.expect_output("""
    Phone 0701 (Safaricom)
      20.100s  code-1  nbo  "{long_body(1, 2)}"

    Expired
      none

    May have arrived twice
      none

    Stuck
      none

    Links
      nbo    Nairobi to Safaricom  3 parts sent
      spare  Nairobi to Safaricom  0 parts sent

    Trades
      none

    1 text: 1 confirmed, 0 expired, 0 stuck. 0 may have arrived twice.
    """)
}
