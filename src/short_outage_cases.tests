// The owner's worked examples of a link that comes back from a short outage, each with all that the
// command prints.
import server/scenarios
import ./scenario_files {
  Case, LinkJson, TextJson, code_body, codes, link, nairobi_alone, nairobi_and_mombasa, outage,
  padded, receipt,
}

const down_for_a_second = outage("link_down", "nbo", until: 1s)

// The first link is down for the first second, and the second is idle.
fn short_outage(first_link: LinkJson, texts: [TextJson]) -> Case {
  gateways = nairobi_alone([first_link, link("spare", 60)])
  Case { gateways, texts, outages: [down_for_a_second] }
}

test "a code starts afresh if its link answers too late to finish it" with scenarios {
  case = short_outage(link("nbo", 6, burst: 1), codes(1, parts: 2, expires: 15s))
  case.expect_output("""
    Phone 0701 (Safaricom)
      6.100s  code-1  spare  "{code_body(1, parts: 2)}"

    Expired
      none

    May have arrived twice
      none

    Stuck
      none

    Links
      nbo    Nairobi to Safaricom  1 part sent
      spare  Nairobi to Safaricom  2 parts sent

    Trades
      none

    1 text: 1 confirmed, 0 expired, 0 stuck. 0 may have arrived twice.
    """)
}

test "codes start afresh if a short outage used up their link's minute" with scenarios {
  case = short_outage(link("nbo", 3, burst: 3), codes(3, parts: 1, expires: 45s))
  case.expect_output("""
    Phone 0701 (Safaricom)
      5.100s  code-1  spare  "Your code is 482911."
      6.100s  code-2  spare  "Your code is 482912."
      7.100s  code-3  spare  "Your code is 482913."

    Expired
      none

    May have arrived twice
      code-1  sent in full on nbo, then spare; the phone showed it once
      code-2  sent in full on nbo, then spare; the phone showed it once
      code-3  sent in full on nbo, then spare; the phone showed it once

    Stuck
      none

    Links
      nbo    Nairobi to Safaricom  3 parts sent
      spare  Nairobi to Safaricom  3 parts sent

    Trades
      none

    3 texts: 3 confirmed, 0 expired, 0 stuck. 3 may have arrived twice.
    """)
}

test "a code that can still finish after a short outage carries on" with scenarios {
  case = short_outage(link("nbo", 6, burst: 1), codes(1, parts: 2, expires: 60s))
  case.expect_output("""
    Phone 0701 (Safaricom)
      20.100s  code-1  nbo  "{code_body(1, parts: 2)}"

    Expired
      none

    May have arrived twice
      none

    Stuck
      none

    Links
      nbo    Nairobi to Safaricom  3 parts sent
      spare  Nairobi to Safaricom  0 parts sent

    Trades
      none

    1 text: 1 confirmed, 0 expired, 0 stuck. 0 may have arrived twice.
    """)
}

test "a stranded receipt starts afresh at another gateway" with scenarios {
  body =
    padded("QK71 Confirmed. You have received Ksh18,500.00 from Kericho Tea Growers.", parts: 2)
  case = Case {
    gateways: nairobi_and_mombasa(6, 60),
    texts: [receipt("wages", body, expires: 15s)],
    outages: [down_for_a_second],
  }

  case.expect_output("""
    Phone 0701 (Safaricom)
      6.400s  wages  mba  "{body}"

    Expired
      none

    May have arrived twice
      none

    Stuck
      none

    Links
      nbo  Nairobi to Safaricom  1 part sent
      mba  Mombasa to Safaricom  2 parts sent

    Trades
      Nairobi to Mombasa  1 text

    1 text: 1 confirmed, 0 expired, 0 stuck. 0 may have arrived twice.
    """)
}

test "a code with nowhere else to go is left half-sent, and a receipt has its turn" with scenarios {
  case = Case {
    gateways: nairobi_alone([link("nbo", 6)]),
    texts: codes(1, parts: 2, expires: 15s) + [receipt("rent", "Paid 6,000.", at: 1s)],
    outages: [down_for_a_second],
  }

  case.expect_output("""
    Phone 0701 (Safaricom)
      10.100s  rent  nbo  "Paid 6,000."

    Expired
      code-1  at 15.000s  in Nairobi  only partly sent

    May have arrived twice
      none

    Stuck
      none

    Links
      nbo  Nairobi to Safaricom  2 parts sent

    Trades
      none

    2 texts: 1 confirmed, 1 expired, 0 stuck. 0 may have arrived twice.
    """)
}
