// The owner's worked examples of order and waits, each with all that the command prints.
import server/scenarios { CommandResult, run_command }
import ./main

fn gateway(name: Str, links: [(Str, Int)]) -> Text {
  entries = links.map(((link, rate)) => """
    \{"name": "{link}", "carrier": "Safaricom", "parts_per_minute": {rate}}
    """)
  """
    \{"name": "{name}", "links": [{entries.join(",")}]}
    """
}

fn receipt(name: Str, gateway: Str, at: F64, body: Str, to: Str = "0701") -> Text {
  """
    \{"name": "{name}", "kind": "receipt", "to": "{to}", "gateway": "{gateway}", "at": {at},
      "body": "{body}"}
    """
}

fn code(name: Str, at: F64, expires: F64) -> Text {
  """
    \{"name": "{name}", "kind": "code", "to": "0701", "gateway": "Nairobi", "at": {at},
      "expires": {expires}, "body": "Your sign-in code is 482913."}
    """
}

// The phones are numbered from 0701.
data Case {
  gateways: List<Text>,
  phone_count: Int = 1,
  texts: List<Text>,
  outages: List<Text> = [],
  order_patience: F64? = none,
}

fn Case.expect_output(self, options: Str, expected: Str) {
  phones = List.filled_by(@phone_count, id => """
    \{"number": "070{id + 1}", "carrier": "Safaricom"}
    """)
  policy = @order_patience.map(time => "\"order_patience\": {time}") else ""
  input = """
    \{"gateways": [{@gateways.join(",")}], "phones": [{phones.join(",")}],
      "texts": [{@texts.join(",")}], "outages": [{@outages.join(",")}], "policy": \{{policy}}}
    """
  scenarios.run(main.main, autostart: false, () => {
    expect run_command("- {options}", input: input) == CommandResult { stdout: expected + "\n" }
  })
}

test "a summary gives the waits of codes and of receipts" with scenarios {
  receipts = List.filled_by(20, id => receipt("r{id + 1}", "Nairobi", 0.0, "Paid."))
  case = Case {
    gateways: [gateway("Nairobi", [("nbo", 60)])],
    texts: receipts + [code("code-1", 0.5, 60.0), code("code-2", 0.6, 0.9)],
  }

  case.expect_output(
    "--summary",
    `
      Waits
        codes     1 shown   median 0.600s   95% 0.600s   longest 0.600s
        receipts  20 shown  median 10.100s  95% 19.100s  longest 20.100s

      Expired
        code-2  at 0.900s  in Nairobi  never sent

      May have arrived twice
        none

      Stuck
        none

      Links
        nbo  Nairobi to Safaricom  21 parts sent

      Trades
        none

      22 texts: 21 confirmed, 1 expired, 0 stuck. 0 may have arrived twice.
      `,
  )
}

const long_wages = "QK71 Confirmed. You have received Ksh18,500.00 from Kericho Tea Growers on "
  + "7/1/27 at 9:00 AM. Your new balance is Ksh19,120.00. Never share your PIN with anyone, even "
  + "our staff."

fn rent(gateway: Str, at: F64) -> Text {
  receipt("rent", gateway, at, "Sent Ksh6,000. Balance Ksh13,120.")
}

fn rent_on_a_faster_link(order_patience: F64) -> Case {
  Case {
    gateways: [gateway("Nairobi", [("nbo-1", 30), ("nbo-2", 60)])],
    texts: [
      receipt("wages", "Nairobi", 0.0, long_wages),
      rent("Nairobi", 0.3),
      code("code", 0.6, 60.0),
    ],
    order_patience,
  }
}

test "with no patience nothing waits, and the report says what came out of order" with scenarios {
  rent_on_a_faster_link(0.0).expect_output(
    "",
    `
      Phone 0701 (Safaricom)
        0.400s  rent   nbo-2  "Sent Ksh6,000. Balance Ksh13,120."
        1.400s  code   nbo-2  "Your sign-in code is 482913."
        2.100s  wages  nbo-1  "QK71 Confirmed. You have received Ksh18,500.00 from Kericho Tea Growers on 7/1/27 at 9:00 AM. Your new balance is Ksh19,120.00. Never share your PIN with anyone, even our staff."

      Expired
        none

      May have arrived twice
        none

      Out of order
        wages  at 2.100s  after rent

      Stuck
        none

      Links
        nbo-1  Nairobi to Safaricom  2 parts sent
        nbo-2  Nairobi to Safaricom  2 parts sent

      Trades
        none

      3 texts: 3 confirmed, 0 expired, 0 stuck. 0 may have arrived twice. 1 out of order.
      `,
  )
}

test "a receipt follows the one before it, and a code waits for neither" with scenarios {
  rent_on_a_faster_link(600.0).expect_output(
    "--timeline",
    `
      Timeline
          0.000s  Nairobi sends wages 1/2 on nbo-1, attempt #0
          0.300s  Nairobi keeps rent waiting for wages
          0.600s  Nairobi sends code 1/1 on nbo-2, attempt #0
          0.700s  0701 shows code
          0.800s  Nairobi confirms code
          2.000s  Nairobi sends wages 2/2 on nbo-1, attempt #0
          2.100s  0701 shows wages
          2.200s  Nairobi confirms wages
          2.200s  Nairobi lets rent follow wages
          2.200s  Nairobi sends rent 1/1 on nbo-2, attempt #1
          2.300s  0701 shows rent
          2.400s  Nairobi confirms rent

      Phone 0701 (Safaricom)
        0.700s  code   nbo-2  "Your sign-in code is 482913."
        2.100s  wages  nbo-1  "QK71 Confirmed. You have received Ksh18,500.00 from Kericho Tea Growers on 7/1/27 at 9:00 AM. Your new balance is Ksh19,120.00. Never share your PIN with anyone, even our staff."
        2.300s  rent   nbo-2  "Sent Ksh6,000. Balance Ksh13,120."

      Expired
        none

      May have arrived twice
        none

      Out of order
        none

      Stuck
        none

      Links
        nbo-1  Nairobi to Safaricom  2 parts sent
        nbo-2  Nairobi to Safaricom  2 parts sent

      Trades
        none

      3 texts: 3 confirmed, 0 expired, 0 stuck. 0 may have arrived twice. 0 out of order.
      `,
  )
}

fn wages() -> Text {
  receipt("wages", "Nairobi", 0.0, "Received Ksh18,500. Balance Ksh19,120.")
}

test "a receipt waits for a confirmation, and one that expires doesn't wait" with scenarios {
  bundle = `
    {"name": "bundle", "kind": "receipt", "to": "0701", "gateway": "Nairobi", "at": 5,
      "expires": 65, "body": "You have 1GB until midnight."}
    `

  case = Case {
    gateways: [gateway("Nairobi", [("nbo-1", 60), ("nbo-2", 60)])],
    texts: [wages(), rent("Nairobi", 1.0), bundle],
    outages: [`{"kind": "acks_lost", "on": "nbo-1", "from": 0, "until": 20}`],
    order_patience: 600.0,
  }

  case.expect_output(
    "",
    `
      Phone 0701 (Safaricom)
        0.100s   wages   nbo-1  "Received Ksh18,500. Balance Ksh19,120."
        5.100s   bundle  nbo-2  "You have 1GB until midnight."
        20.500s  rent    nbo-2  "Sent Ksh6,000. Balance Ksh13,120."

      Expired
        none

      May have arrived twice
        none

      Out of order
        none

      Stuck
        none

      Links
        nbo-1  Nairobi to Safaricom  2 parts sent
        nbo-2  Nairobi to Safaricom  2 parts sent

      Trades
        none

      3 texts: 3 confirmed, 0 expired, 0 stuck. 0 may have arrived twice. 0 out of order.
      `,
  )
}

test "a second copy can be out of order, and doesn't lengthen a wait" with scenarios {
  case = Case {
    gateways: [gateway("Nairobi", [("nbo-1", 60), ("nbo-2", 60)])],
    texts: [wages(), rent("Nairobi", 1.5)],
    outages: [`{"kind": "acks_lost", "on": "nbo-1", "from": 0}`],
    order_patience: 10.0,
  }

  case.expect_output(
    "--summary --timeline",
    `
      Timeline
          0.000s  Nairobi sends wages 1/1 on nbo-1, attempt #0
          0.100s  0701 shows wages
          1.500s  Nairobi keeps rent waiting for wages
          2.000s  Nairobi hears nothing from nbo-1
         11.500s  Nairobi lets rent go ahead of wages
         11.500s  Nairobi sends rent 1/1 on nbo-2, attempt #0
         11.600s  0701 shows rent
         11.700s  Nairobi confirms rent
         62.000s  Nairobi takes wages off nbo-1 to start afresh
         62.000s  Nairobi sends wages 1/1 on nbo-2, attempt #1
         62.100s  0701 shows wages
         62.200s  Nairobi confirms wages

      Waits
        receipts  2 shown  median 0.100s  95% 10.100s  longest 10.100s

      Expired
        none

      May have arrived twice
        wages  sent in full on nbo-1, then nbo-2; the phone showed it twice

      Out of order
        wages  at 62.100s  after rent

      Stuck
        none

      Links
        nbo-1  Nairobi to Safaricom  1 part sent
        nbo-2  Nairobi to Safaricom  2 parts sent

      Trades
        none

      2 texts: 2 confirmed, 0 expired, 0 stuck. 1 may have arrived twice. 1 out of order.
      `,
  )
}

fn fare(at: F64) -> Text { receipt("fare", "Mombasa", at, "Paid Ksh100.", to: "0702") }
fn milk(at: F64) -> Text { receipt("milk", "Mombasa", at, "Paid Ksh60.", to: "0703") }

test "word comes of a traded receipt, and the next takes its place by its age" with scenarios {
  case = Case {
    gateways: [
      gateway("Nairobi", [("nbo", 1)]),
      gateway("Mombasa", [("mba", 2)]),
      gateway("Kisumu", []),
    ],
    phone_count: 4,
    texts: [
      receipt("wages", "Kisumu", 0.0, long_wages),
      rent("Mombasa", 1.0),
      fare(10.0),
      milk(11.0),
      receipt("bread", "Mombasa", 12.0, "Paid Ksh65.", to: "0704"),
    ],
    order_patience: 600.0,
  }

  case.expect_output(
    "",
    `
      Phone 0701 (Safaricom)
        60.400s  wages  nbo  "QK71 Confirmed. You have received Ksh18,500.00 from Kericho Tea Growers on 7/1/27 at 9:00 AM. Your new balance is Ksh19,120.00. Never share your PIN with anyone, even our staff."
        70.100s  rent   mba  "Sent Ksh6,000. Balance Ksh13,120."

      Phone 0702 (Safaricom)
        10.100s  fare  mba  "Paid Ksh100."

      Phone 0703 (Safaricom)
        40.100s  milk  mba  "Paid Ksh60."

      Phone 0704 (Safaricom)
        100.100s  bread  mba  "Paid Ksh65."

      Expired
        none

      May have arrived twice
        none

      Out of order
        none

      Stuck
        none

      Links
        nbo  Nairobi to Safaricom  2 parts sent
        mba  Mombasa to Safaricom  4 parts sent

      Trades
        Kisumu to Nairobi  1 text

      5 texts: 5 confirmed, 0 expired, 0 stuck. 0 may have arrived twice. 0 out of order.
      `,
  )
}

test "a gateway that's cut off learns nothing until it's back" with scenarios {
  case = Case {
    gateways: [gateway("Nairobi", [("nbo", 1)]), gateway("Mombasa", [("mba", 3)])],
    phone_count: 3,
    texts: [wages(), rent("Mombasa", 0.0), fare(1.0), milk(2.0)],
    outages: [`{"kind": "gateway_cut_off", "on": "Mombasa", "from": 0, "until": 25}`],
    order_patience: 600.0,
  }

  case.expect_output(
    "",
    `
      Phone 0701 (Safaricom)
        0.100s   wages  nbo  "Received Ksh18,500. Balance Ksh19,120."
        41.100s  rent   mba  "Sent Ksh6,000. Balance Ksh13,120."

      Phone 0702 (Safaricom)
        1.100s  fare  mba  "Paid Ksh100."

      Phone 0703 (Safaricom)
        21.100s  milk  mba  "Paid Ksh60."

      Expired
        none

      May have arrived twice
        none

      Out of order
        none

      Stuck
        none

      Links
        nbo  Nairobi to Safaricom  1 part sent
        mba  Mombasa to Safaricom  3 parts sent

      Trades
        none

      4 texts: 4 confirmed, 0 expired, 0 stuck. 0 may have arrived twice. 0 out of order.
      `,
  )
}

test "a receipt waits just its patience, and only for the one just before it" with scenarios {
  tokens = receipt("tokens", "Mombasa", 50.0, "Paid Ksh500. Balance Ksh12,620.")
  case = Case {
    gateways: [gateway("Nairobi", [("nbo", 60)]), gateway("Mombasa", [("mba", 60)])],
    texts: [tokens, rent("Mombasa", 5.5), wages()],
    outages: [
      `{"kind": "gateway_cut_off", "on": "Nairobi", "from": 0}`,
      `{"kind": "link_down", "on": "nbo", "from": 0, "until": 60}`,
    ],
    order_patience: 30.25,
  }

  case.expect_output(
    "",
    `
      Phone 0701 (Safaricom)
        35.850s  rent    mba  "Sent Ksh6,000. Balance Ksh13,120."
        50.100s  tokens  mba  "Paid Ksh500. Balance Ksh12,620."
        60.300s  wages   nbo  "Received Ksh18,500. Balance Ksh19,120."

      Expired
        none

      May have arrived twice
        none

      Out of order
        wages  at 60.300s  after tokens

      Stuck
        none

      Links
        nbo  Nairobi to Safaricom  2 parts sent
        mba  Mombasa to Safaricom  2 parts sent

      Trades
        none

      3 texts: 3 confirmed, 0 expired, 0 stuck. 0 may have arrived twice. 1 out of order.
      `,
  )
}
