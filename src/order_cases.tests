// The owner's worked examples of order and waits, each with all that the command prints.
import server/scenarios
import ./scenario_files {
  Case, PolicyJson, TextJson, code, gateway, link, nairobi_alone, nairobi_and_mombasa, outage,
  phones, receipt,
}

const sign_in = "Your sign-in code is 482913."

test "a summary gives the waits of codes and of receipts" with scenarios {
  receipts = List.filled_by(20, id => receipt("r{id + 1}", "Paid."))
  codes = [
    code("code-1", sign_in, at: 500ms, expires: 60s),
    code("code-2", sign_in, at: 600ms, expires: 900ms),
  ]

  case = Case { gateways: nairobi_alone([link("nbo", 60)]), texts: receipts + codes }

  case.expect_output_with(
    "--summary",
    """
      Waits
        codes     1 shown   median 0.600s   95% 0.600s   longest 0.600s
        receipts  20 shown  median 10.100s  95% 19.100s  longest 20.100s

      Expired
        code-2  at 0.900s  in Nairobi  never sent

      May have arrived twice
        none

      Stuck
        none

      Links
        nbo  Nairobi to Safaricom  21 parts sent

      Trades
        none

      22 texts: 21 confirmed, 1 expired, 0 stuck. 0 may have arrived twice.
      """,
  )
}

const long_wages = "QK71 Confirmed. You have received Ksh18,500.00 from Kericho Tea Growers on "
  + "7/1/27 at 9:00 AM. Your new balance is Ksh19,120.00. Never share your PIN with anyone, even "
  + "our staff."

fn rent(via: Str, at: Duration) -> TextJson {
  receipt("rent", "Sent Ksh6,000. Balance Ksh13,120.", at, via: via)
}

fn rent_on_a_faster_link(order_patience: Duration) -> Case {
  Case {
    gateways: nairobi_alone([link("nbo-1", 30), link("nbo-2", 60)]),
    texts: [
      receipt("wages", long_wages),
      rent("Nairobi", 300ms),
      code("code", sign_in, at: 600ms, expires: 60s),
    ],
    policy: PolicyJson { order_patience },
  }
}

test "with no patience nothing waits, and the report says what came out of order" with scenarios {
  rent_on_a_faster_link(0s).expect_output("""
    Phone 0701 (Safaricom)
      0.400s  rent   nbo-2  "Sent Ksh6,000. Balance Ksh13,120."
      1.400s  code   nbo-2  "Your sign-in code is 482913."
      2.100s  wages  nbo-1  "{long_wages}"

    Expired
      none

    May have arrived twice
      none

    Out of order
      wages  at 2.100s  after rent

    Stuck
      none

    Links
      nbo-1  Nairobi to Safaricom  2 parts sent
      nbo-2  Nairobi to Safaricom  2 parts sent

    Trades
      none

    3 texts: 3 confirmed, 0 expired, 0 stuck. 0 may have arrived twice. 1 out of order.
    """)
}

test "a receipt follows the one before it, and a code waits for neither" with scenarios {
  rent_on_a_faster_link(600s).expect_output_with(
    "--timeline",
    """
      Timeline
          0.000s  Nairobi sends wages 1/2 on nbo-1, attempt #0
          0.300s  Nairobi keeps rent waiting for wages
          0.600s  Nairobi sends code 1/1 on nbo-2, attempt #0
          0.700s  0701 shows code
          0.800s  Nairobi confirms code
          2.000s  Nairobi sends wages 2/2 on nbo-1, attempt #0
          2.100s  0701 shows wages
          2.200s  Nairobi confirms wages
          2.200s  Nairobi lets rent follow wages
          2.200s  Nairobi sends rent 1/1 on nbo-2, attempt #1
          2.300s  0701 shows rent
          2.400s  Nairobi confirms rent

      Phone 0701 (Safaricom)
        0.700s  code   nbo-2  "Your sign-in code is 482913."
        2.100s  wages  nbo-1  "{long_wages}"
        2.300s  rent   nbo-2  "Sent Ksh6,000. Balance Ksh13,120."

      Expired
        none

      May have arrived twice
        none

      Out of order
        none

      Stuck
        none

      Links
        nbo-1  Nairobi to Safaricom  2 parts sent
        nbo-2  Nairobi to Safaricom  2 parts sent

      Trades
        none

      3 texts: 3 confirmed, 0 expired, 0 stuck. 0 may have arrived twice. 0 out of order.
      """,
  )
}

fn wages() -> TextJson { receipt("wages", "Received Ksh18,500. Balance Ksh19,120.") }

test "a receipt waits for a confirmation, and one that expires doesn't wait" with scenarios {
  bundle = receipt("bundle", "You have 1GB until midnight.", at: 5s, expires: 65s)
  case = Case {
    gateways: nairobi_alone([link("nbo-1", 60), link("nbo-2", 60)]),
    texts: [wages(), rent("Nairobi", 1s), bundle],
    outages: [outage("acks_lost", "nbo-1", until: 20s)],
    policy: PolicyJson { order_patience: 600s },
  }

  case.expect_output("""
    Phone 0701 (Safaricom)
      0.100s   wages   nbo-1  "Received Ksh18,500. Balance Ksh19,120."
      5.100s   bundle  nbo-2  "You have 1GB until midnight."
      20.500s  rent    nbo-2  "Sent Ksh6,000. Balance Ksh13,120."

    Expired
      none

    May have arrived twice
      none

    Out of order
      none

    Stuck
      none

    Links
      nbo-1  Nairobi to Safaricom  2 parts sent
      nbo-2  Nairobi to Safaricom  2 parts sent

    Trades
      none

    3 texts: 3 confirmed, 0 expired, 0 stuck. 0 may have arrived twice. 0 out of order.
    """)
}

test "a second copy can be out of order, and doesn't lengthen a wait" with scenarios {
  case = Case {
    gateways: nairobi_alone([link("nbo-1", 60), link("nbo-2", 60)]),
    texts: [wages(), rent("Nairobi", 1500ms)],
    outages: [outage("acks_lost", "nbo-1")],
    policy: PolicyJson { order_patience: 10s },
  }

  case.expect_output_with(
    "--summary --timeline",
    """
      Timeline
          0.000s  Nairobi sends wages 1/1 on nbo-1, attempt #0
          0.100s  0701 shows wages
          1.500s  Nairobi keeps rent waiting for wages
          2.000s  Nairobi hears nothing from nbo-1
         11.500s  Nairobi lets rent go ahead of wages
         11.500s  Nairobi sends rent 1/1 on nbo-2, attempt #0
         11.600s  0701 shows rent
         11.700s  Nairobi confirms rent
         62.000s  Nairobi takes wages off nbo-1 to start afresh
         62.000s  Nairobi sends wages 1/1 on nbo-2, attempt #1
         62.100s  0701 shows wages
         62.200s  Nairobi confirms wages

      Waits
        receipts  2 shown  median 0.100s  95% 10.100s  longest 10.100s

      Expired
        none

      May have arrived twice
        wages  sent in full on nbo-1, then nbo-2; the phone showed it twice

      Out of order
        wages  at 62.100s  after rent

      Stuck
        none

      Links
        nbo-1  Nairobi to Safaricom  1 part sent
        nbo-2  Nairobi to Safaricom  2 parts sent

      Trades
        none

      2 texts: 2 confirmed, 0 expired, 0 stuck. 1 may have arrived twice. 1 out of order.
      """,
  )
}

fn fare(at: Duration) -> TextJson {
  receipt("fare", "Paid Ksh100.", at, to: "0702", via: "Mombasa")
}

fn milk(at: Duration) -> TextJson {
  receipt("milk", "Paid Ksh60.", at, to: "0703", via: "Mombasa")
}

test "word comes of a traded receipt, and the next takes its place by its age" with scenarios {
  case = Case {
    gateways: nairobi_and_mombasa(1, 2) + [gateway("Kisumu", [])],
    phones: phones(4),
    texts: [
      receipt("wages", long_wages, via: "Kisumu"),
      rent("Mombasa", 1s),
      fare(10s),
      milk(11s),
      receipt("bread", "Paid Ksh65.", at: 12s, to: "0704", via: "Mombasa"),
    ],
    policy: PolicyJson { order_patience: 600s },
  }

  case.expect_output("""
    Phone 0701 (Safaricom)
      60.400s  wages  nbo  "{long_wages}"
      70.100s  rent   mba  "Sent Ksh6,000. Balance Ksh13,120."

    Phone 0702 (Safaricom)
      10.100s  fare  mba  "Paid Ksh100."

    Phone 0703 (Safaricom)
      40.100s  milk  mba  "Paid Ksh60."

    Phone 0704 (Safaricom)
      100.100s  bread  mba  "Paid Ksh65."

    Expired
      none

    May have arrived twice
      none

    Out of order
      none

    Stuck
      none

    Links
      nbo  Nairobi to Safaricom  2 parts sent
      mba  Mombasa to Safaricom  4 parts sent

    Trades
      Kisumu to Nairobi  1 text

    5 texts: 5 confirmed, 0 expired, 0 stuck. 0 may have arrived twice. 0 out of order.
    """)
}

test "a gateway that's cut off learns nothing until it's back" with scenarios {
  case = Case {
    gateways: nairobi_and_mombasa(1, 3),
    phones: phones(3),
    texts: [wages(), rent("Mombasa", 0s), fare(1s), milk(2s)],
    outages: [outage("gateway_cut_off", "Mombasa", until: 25s)],
    policy: PolicyJson { order_patience: 600s },
  }

  case.expect_output("""
    Phone 0701 (Safaricom)
      0.100s   wages  nbo  "Received Ksh18,500. Balance Ksh19,120."
      41.100s  rent   mba  "Sent Ksh6,000. Balance Ksh13,120."

    Phone 0702 (Safaricom)
      1.100s  fare  mba  "Paid Ksh100."

    Phone 0703 (Safaricom)
      21.100s  milk  mba  "Paid Ksh60."

    Expired
      none

    May have arrived twice
      none

    Out of order
      none

    Stuck
      none

    Links
      nbo  Nairobi to Safaricom  1 part sent
      mba  Mombasa to Safaricom  3 parts sent

    Trades
      none

    4 texts: 4 confirmed, 0 expired, 0 stuck. 0 may have arrived twice. 0 out of order.
    """)
}

test "a receipt waits just its patience, and only for the one just before it" with scenarios {
  tokens = receipt("tokens", "Paid Ksh500. Balance Ksh12,620.", at: 50s, via: "Mombasa")
  case = Case {
    gateways: nairobi_and_mombasa(60, 60),
    texts: [tokens, rent("Mombasa", 5500ms), wages()],
    outages: [outage("gateway_cut_off", "Nairobi"), outage("link_down", "nbo", until: 60s)],
    policy: PolicyJson { order_patience: 30250ms },
  }

  case.expect_output("""
    Phone 0701 (Safaricom)
      35.850s  rent    mba  "Sent Ksh6,000. Balance Ksh13,120."
      50.100s  tokens  mba  "Paid Ksh500. Balance Ksh12,620."
      60.300s  wages   nbo  "Received Ksh18,500. Balance Ksh19,120."

    Expired
      none

    May have arrived twice
      none

    Out of order
      wages  at 60.300s  after tokens

    Stuck
      none

    Links
      nbo  Nairobi to Safaricom  2 parts sent
      mba  Mombasa to Safaricom  2 parts sent

    Trades
      none

    3 texts: 3 confirmed, 0 expired, 0 stuck. 0 may have arrived twice. 1 out of order.
    """)
}
