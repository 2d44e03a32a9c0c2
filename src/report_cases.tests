// The owner's worked examples of what the report says became of each text, each with all that the
// command prints.
import server/scenarios { CommandResult }
import ./scenario_files {
  Case, NetworkJson, code, code_body, codes, gateway, link, nairobi_alone, outage, phone, receipt,
}

test "a text goes to its carrier's link, and expires or is stuck if there's none" with scenarios {
  case = Case {
    gateways: [
      gateway("Nairobi", [link("nbo", 60)]),
      gateway("Kisumu", [link("ksm", 60, carrier: "Airtel")]),
    ],
    phones: [phone("0733", "Airtel"), phone("0770", "Telkom")],
    texts: [
      receipt("fare", "Paid 200.", to: "0733"),
      receipt("school", "Paid 3,200.", to: "0770"),
      code("code-1", code_body(1), expires: 30s, to: "0770"),
    ],
  }

  case.expect_output("""
    Phone 0733 (Airtel)
      0.400s  fare  ksm  "Paid 200."

    Phone 0770 (Telkom)
      none

    Expired
      code-1  at 30.000s  in Nairobi  no link serves Telkom

    May have arrived twice
      none

    Stuck
      school  in Nairobi  no link serves Telkom

    Links
      nbo  Nairobi to Safaricom  0 parts sent
      ksm  Kisumu to Airtel      1 part sent

    Trades
      Nairobi to Kisumu  1 text

    3 texts: 1 confirmed, 1 expired, 1 stuck. 0 may have arrived twice.
    """)
}

test "a code that arrives just as it expires is late, and is still confirmed" with scenarios {
  case = Case {
    gateways: nairobi_alone([link("nbo", 60)]),
    texts: codes(1, parts: 1, expires: 2s),
    network: NetworkJson { delay: 2s },
  }

  case.expect_output_with(
    "--timeline",
    """
      Timeline
          0.000s  Nairobi sends code-1 1/1 on nbo, attempt #0
          2.000s  0701 shows code-1
          4.000s  Nairobi confirms code-1

      Phone 0701 (Safaricom)
        2.000s  code-1 (late)  nbo  "Your code is 482911."

      Expired
        none

      May have arrived twice
        none

      Stuck
        none

      Links
        nbo  Nairobi to Safaricom  1 part sent

      Trades
        none

      1 text: 1 confirmed, 0 expired, 0 stuck. 0 may have arrived twice.
      """,
  )
}

test "a receipt is stuck between two gateways if its handover never arrives" with scenarios {
  case = Case {
    gateways: [gateway("Nairobi", []), gateway("Mombasa", [link("mba", 60)])],
    texts: [receipt("rent", "Paid 6,000.")],
    outages: [outage("gateway_cut_off", "Mombasa", from: 250ms)],
  }

  case.expect_output("""
    Phone 0701 (Safaricom)
      none

    Expired
      none

    May have arrived twice
      none

    Stuck
      rent  between Nairobi and Mombasa  never sent

    Links
      mba  Mombasa to Safaricom  0 parts sent

    Trades
      Nairobi to Mombasa  1 text

    1 text: 0 confirmed, 0 expired, 1 stuck. 0 may have arrived twice.
    """)
}

test "the report says how far each unconfirmed text got" with scenarios {
  case = Case {
    gateways: nairobi_alone([link("saf", 60), link("air", 60, carrier: "Airtel")]),
    phones: [phone("0701"), phone("0733", "Airtel")],
    texts: codes(1, parts: 3, expires: 20s) + [receipt("fare", "Paid 200.", to: "0733")],
    outages: [outage("link_down", "saf", from: 500ms), outage("acks_lost", "air")],
  }

  case.expect_output("""
    Phone 0701 (Safaricom)
      none

    Phone 0733 (Airtel)
      0.100s  fare  air  "Paid 200."

    Expired
      code-1  at 20.000s  in Nairobi  only partly sent

    May have arrived twice
      none

    Stuck
      fare  in Nairobi  sent but not confirmed; the phone showed it once

    Links
      saf  Nairobi to Safaricom  2 parts sent
      air  Nairobi to Airtel     1 part sent

    Trades
      none

    2 texts: 0 confirmed, 1 expired, 1 stuck. 0 may have arrived twice.
    """)
}

test "a text takes a second part just when it overfills the first" with scenarios {
  (full, over, euro) = ("a".repeat(160), "a".repeat(161), "a".repeat(159) + "€")
  (accent, emoji) = ("a".repeat(69) + "ũ", "a".repeat(69) + "🙂")
  case = Case {
    gateways: nairobi_alone([link("nbo", 60)]),
    texts: [
      receipt("full", full),
      receipt("over", over, at: 10s),
      receipt("euro", euro, at: 20s),
      receipt("accent", accent, at: 30s),
      receipt("emoji", emoji, at: 40s),
    ],
  }

  case.expect_output("""
    Phone 0701 (Safaricom)
      0.100s   full    nbo  "{full}"
      11.100s  over    nbo  "{over}"
      21.100s  euro    nbo  "{euro}"
      30.100s  accent  nbo  "{accent}"
      41.100s  emoji   nbo  "{emoji}"

    Expired
      none

    May have arrived twice
      none

    Stuck
      none

    Links
      nbo  Nairobi to Safaricom  8 parts sent

    Trades
      none

    5 texts: 5 confirmed, 0 expired, 0 stuck. 0 may have arrived twice.
    """)
}

test "a code with no expiry time is a mistake" with scenarios {
  case = Case { gateways: nairobi_alone([link("nbo", 60)]), texts: [code("code-1", code_body(1))] }
  message = `gateways: texts[0]: a code needs "expires"`
  case.expect_result("", CommandResult { exit_code: 1, stderr: "{message}\n" })
}
