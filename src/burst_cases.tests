// The owner's worked examples of `burst`, each with all that the command prints.
import server/scenarios { CommandResult }
import ./scenario_files {
  Case, TextJson, code, code_body, codes, link, nairobi_alone, outage, receipt, repeated,
}

// Returns a short code for each of these seconds, with a minute to get through.
fn codes_at(seconds: [Int]) -> List<TextJson> {
  List.filled_by(seconds.size, id => {
    at = seconds[id] * 1s
    code("code-{id + 1}", code_body(id + 1), at, expires: at + 1m)
  })
}

test "an idle link sends three codes at once, and the rest a gap apart" with scenarios {
  case = Case {
    gateways: nairobi_alone([link("nbo", 30, burst: 3)]),
    texts: codes_at([0, 0, 0, 0, 0]),
  }

  case.expect_output("""
    Phone 0701 (Safaricom)
      0.100s  code-1  nbo  "Your code is 482911."
      0.100s  code-2  nbo  "Your code is 482912."
      0.100s  code-3  nbo  "Your code is 482913."
      2.100s  code-4  nbo  "Your code is 482914."
      4.100s  code-5  nbo  "Your code is 482915."

    Expired
      none

    May have arrived twice
      none

    Stuck
      none

    Links
      nbo  Nairobi to Safaricom  5 parts sent

    Trades
      none

    5 texts: 5 confirmed, 0 expired, 0 stuck. 0 may have arrived twice.
    """)
}

test "the parts of one text wait only for each other's acknowledgments" with scenarios {
  body = repeated("Confirmed. You have received Ksh 1,200.00.", 8)
  case = Case {
    gateways: nairobi_alone([link("nbo", 30, burst: 3)]),
    texts: [receipt("wages", body)],
  }

  case.expect_output("""
    Phone 0701 (Safaricom)
      0.500s  wages  nbo  "{body}"

    Expired
      none

    May have arrived twice
      none

    Stuck
      none

    Links
      nbo  Nairobi to Safaricom  3 parts sent

    Trades
      none

    1 text: 1 confirmed, 0 expired, 0 stuck. 0 may have arrived twice.
    """)
}

test "a fraction of a turn is kept, and no more than the burst" with scenarios {
  case = Case {
    gateways: nairobi_alone([link("nbo", 30, burst: 2)]),
    texts: codes_at([0, 0, 3, 3, 100, 100, 100]),
  }

  case.expect_output("""
    Phone 0701 (Safaricom)
      0.100s    code-1  nbo  "Your code is 482911."
      0.100s    code-2  nbo  "Your code is 482912."
      3.100s    code-3  nbo  "Your code is 482913."
      4.100s    code-4  nbo  "Your code is 482914."
      100.100s  code-5  nbo  "Your code is 482915."
      100.100s  code-6  nbo  "Your code is 482916."
      102.100s  code-7  nbo  "Your code is 482917."

    Expired
      none

    May have arrived twice
      none

    Stuck
      none

    Links
      nbo  Nairobi to Safaricom  7 parts sent

    Trades
      none

    7 texts: 7 confirmed, 0 expired, 0 stuck. 0 may have arrived twice.
    """)
}

test "a repeated part spends a turn" with scenarios {
  case = Case {
    gateways: nairobi_alone([link("nbo", 6, burst: 3)]),
    texts: [
      receipt("a", "Paid 10."),
      receipt("b", "Paid 20.", at: 1s),
      receipt("c", "Paid 30.", at: 3s),
    ],
    outages: [outage("link_down", "nbo", until: 50ms)],
  }

  case.expect_output("""
    Phone 0701 (Safaricom)
      1.100s   b  nbo  "Paid 20."
      2.100s   a  nbo  "Paid 10."
      10.100s  c  nbo  "Paid 30."

    Expired
      none

    May have arrived twice
      none

    Stuck
      none

    Links
      nbo  Nairobi to Safaricom  4 parts sent

    Trades
      none

    3 texts: 3 confirmed, 0 expired, 0 stuck. 0 may have arrived twice.
    """)
}

test "saved turns finish a three-part code in time, but not a four-part one" with scenarios {
  body = repeated("Your code is 482911. Never share it.", 9)
  longer = repeated("Your code is 482912. Never share it.", 13)
  case = Case {
    gateways: nairobi_alone([link("nbo", 6, burst: 3)]),
    texts: [code("code-1", body, expires: 5s), code("code-2", longer, at: 100s, expires: 105s)],
  }

  case.expect_output("""
    Phone 0701 (Safaricom)
      0.500s  code-1  nbo  "{body}"

    Expired
      code-2  at 105.000s  in Nairobi  never sent

    May have arrived twice
      none

    Stuck
      none

    Links
      nbo  Nairobi to Safaricom  3 parts sent

    Trades
      none

    2 texts: 1 confirmed, 1 expired, 0 stuck. 0 may have arrived twice.
    """)
}

test "the first link spends its turns before the second is tried" with scenarios {
  case = Case {
    gateways: nairobi_alone([link("nbo-1", 30, burst: 2), link("nbo-2", 20, burst: 1)]),
    texts: codes_at([0, 0, 0, 0, 0]),
  }

  case.expect_output("""
    Phone 0701 (Safaricom)
      0.100s  code-1  nbo-1  "Your code is 482911."
      0.100s  code-2  nbo-1  "Your code is 482912."
      0.100s  code-3  nbo-2  "Your code is 482913."
      2.100s  code-4  nbo-1  "Your code is 482914."
      3.100s  code-5  nbo-2  "Your code is 482915."

    Expired
      none

    May have arrived twice
      none

    Stuck
      none

    Links
      nbo-1  Nairobi to Safaricom  3 parts sent
      nbo-2  Nairobi to Safaricom  2 parts sent

    Trades
      none

    5 texts: 5 confirmed, 0 expired, 0 stuck. 0 may have arrived twice.
    """)
}

test "a link starts only as many long codes as its minute has room for" with scenarios {
  case = Case {
    gateways: nairobi_alone([link("nbo", 6, burst: 6)]),
    texts: codes(6, parts: 2, expires: 60s),
  }

  case.expect_output("""
    Phone 0701 (Safaricom)
      0.300s  code-1  nbo  "{code_body(1, parts: 2)}"
      0.300s  code-2  nbo  "{code_body(2, parts: 2)}"
      0.300s  code-3  nbo  "{code_body(3, parts: 2)}"

    Expired
      code-4  at 60.000s  in Nairobi  never sent
      code-5  at 60.000s  in Nairobi  never sent
      code-6  at 60.000s  in Nairobi  never sent

    May have arrived twice
      none

    Stuck
      none

    Links
      nbo  Nairobi to Safaricom  6 parts sent

    Trades
      none

    6 texts: 3 confirmed, 3 expired, 0 stuck. 0 may have arrived twice.
    """)
}

test "a second code isn't started on the turns that the first one needs" with scenarios {
  case = Case {
    gateways: nairobi_alone([link("nbo", 6, burst: 2)]),
    texts: codes(3, parts: 3, expires: 25s),
  }

  case.expect_output("""
    Phone 0701 (Safaricom)
      10.100s  code-1  nbo  "{code_body(1, parts: 3)}"

    Expired
      code-2  at 25.000s  in Nairobi  never sent
      code-3  at 25.000s  in Nairobi  never sent

    May have arrived twice
      none

    Stuck
      none

    Links
      nbo  Nairobi to Safaricom  3 parts sent

    Trades
      none

    3 texts: 1 confirmed, 2 expired, 0 stuck. 0 may have arrived twice.
    """)
}

test "a code that one link has no turns for goes on another" with scenarios {
  links = [link("nbo", 6, burst: 3), link("spare", 60, burst: 1)]
  case = Case { gateways: nairobi_alone(links), texts: codes(2, parts: 3, expires: 25s) }
  case.expect_output("""
    Phone 0701 (Safaricom)
      0.500s  code-1  nbo    "{code_body(1, parts: 3)}"
      2.100s  code-2  spare  "{code_body(2, parts: 3)}"

    Expired
      none

    May have arrived twice
      none

    Stuck
      none

    Links
      nbo    Nairobi to Safaricom  3 parts sent
      spare  Nairobi to Safaricom  3 parts sent

    Trades
      none

    2 texts: 2 confirmed, 0 expired, 0 stuck. 0 may have arrived twice.
    """)
}

test "receipts wait while a code needs the saved turns" with scenarios {
  receipts = [receipt("a", "Paid 10."), receipt("b", "Paid 20.")]
  case = Case {
    gateways: nairobi_alone([link("nbo", 6, burst: 3)]),
    texts: codes(1, parts: 3, expires: 5s) + receipts,
  }

  case.expect_output("""
    Phone 0701 (Safaricom)
      0.500s   code-1  nbo  "{code_body(1, parts: 3)}"
      10.100s  a       nbo  "Paid 10."
      20.100s  b       nbo  "Paid 20."

    Expired
      none

    May have arrived twice
      none

    Stuck
      none

    Links
      nbo  Nairobi to Safaricom  5 parts sent

    Trades
      none

    3 texts: 3 confirmed, 0 expired, 0 stuck. 0 may have arrived twice.
    """)
}

test "a code starts beside a long receipt if taking turns with it is soon enough" with scenarios {
  statement = repeated("Confirmed. You have received Ksh 1,200.00.", 12)
  texts = [receipt("statement", statement)] + codes(1, parts: 2, expires: 15s)
  case = Case { gateways: nairobi_alone([link("nbo", 6, burst: 3)]), texts }
  case.expect_output("""
    Phone 0701 (Safaricom)
      10.100s  code-1     nbo  "{code_body(1, parts: 2)}"
      30.100s  statement  nbo  "{statement}"

    Expired
      none

    May have arrived twice
      none

    Stuck
      none

    Links
      nbo  Nairobi to Safaricom  6 parts sent

    Trades
      none

    2 texts: 2 confirmed, 0 expired, 0 stuck. 0 may have arrived twice.
    """)
}

test "a burst of 0, or above the rate, is a mistake" with scenarios {
  (burst, message) = each(
    (0, `"gateways[0].links[0].burst": must be at least 1`),
    (31, `"gateways[0].links[0]": "burst" can't be more than "parts_per_minute"`),
  )

  case = Case { gateways: nairobi_alone([link("nbo", 30, burst)]), texts: codes_at([0]) }
  case.expect_result("", CommandResult { exit_code: 1, stderr: "gateways: {message}\n" })
}
