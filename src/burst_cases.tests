// The owner's worked examples of `burst`, each with all that the command prints.
import server/scenarios { CommandResult, run_command }
import ./main

pub fn link(name: Str, rate: Int, burst: Int) -> Text {
  """
    \{"name": "{name}", "carrier": "Safaricom", "parts_per_minute": {rate}, "burst": {burst}}
    """
}

pub fn receipt(name: Str, at: Int, body: Str) -> Text {
  """
    \{"name": "{name}", "kind": "receipt", "to": "0701", "gateway": "Nairobi", "at": {at},
      "body": "{body}"}
    """
}

pub fn code(number: Int, at: Int, expires: Int, body: Str) -> Text {
  """
    \{"name": "code-{number}", "kind": "code", "to": "0701", "gateway": "Nairobi", "at": {at},
      "expires": {expires}, "body": "{body}"}
    """
}

// Returns a short code for each of these times, with a minute to get through.
fn codes_at(times: [Int]) -> List<Text> {
  List.filled_by(times.size, id => {
    code(id + 1, times[id], times[id] + 60, "Your code is {482911 + id}.")
  })
}

pub fn repeated(sentence: Str, count: Int) -> Text { "{sentence} ".repeat(count).trim_end() }

pub data Case { links: List<Text>, texts: List<Text>, outages: List<Text> = [] }

fn Case.expect_result(self, expected: CommandResult) {
  input = """
    \{"gateways": [\{"name": "Nairobi", "links": [{@links.join(",")}]}],
      "phones": [\{"number": "0701", "carrier": "Safaricom"}],
      "texts": [{@texts.join(",")}], "outages": [{@outages.join(",")}]}
    """
  scenarios.run(main.main, autostart: false, () => {
    expect run_command("-", input: input) == expected
  })
}

pub fn Case.expect_output(self, expected: Str) {
  @expect_result(CommandResult { stdout: expected + "\n" })
}

test "an idle link sends three codes at once, and the rest a gap apart" with scenarios {
  case = Case { links: [link("nbo", 30, 3)], texts: codes_at([0, 0, 0, 0, 0]) }
  case.expect_output("""
    Phone 0701 (Safaricom)
      0.100s  code-1  nbo  "Your code is 482911."
      0.100s  code-2  nbo  "Your code is 482912."
      0.100s  code-3  nbo  "Your code is 482913."
      2.100s  code-4  nbo  "Your code is 482914."
      4.100s  code-5  nbo  "Your code is 482915."

    Expired
      none

    May have arrived twice
      none

    Stuck
      none

    Links
      nbo  Nairobi to Safaricom  5 parts sent

    Trades
      none

    5 texts: 5 confirmed, 0 expired, 0 stuck. 0 may have arrived twice.
    """)
}

test "the parts of one text wait only for each other's acknowledgments" with scenarios {
  body = repeated("Confirmed. You have received Ksh 1,200.00.", 8)
  case = Case { links: [link("nbo", 30, 3)], texts: [receipt("wages", 0, body)] }
  case.expect_output("""
    Phone 0701 (Safaricom)
      0.500s  wages  nbo  "{body}"

    Expired
      none

    May have arrived twice
      none

    Stuck
      none

    Links
      nbo  Nairobi to Safaricom  3 parts sent

    Trades
      none

    1 text: 1 confirmed, 0 expired, 0 stuck. 0 may have arrived twice.
    """)
}

test "a fraction of a turn is kept, and no more than the burst" with scenarios {
  case = Case { links: [link("nbo", 30, 2)], texts: codes_at([0, 0, 3, 3, 100, 100, 100]) }
  case.expect_output("""
    Phone 0701 (Safaricom)
      0.100s    code-1  nbo  "Your code is 482911."
      0.100s    code-2  nbo  "Your code is 482912."
      3.100s    code-3  nbo  "Your code is 482913."
      4.100s    code-4  nbo  "Your code is 482914."
      100.100s  code-5  nbo  "Your code is 482915."
      100.100s  code-6  nbo  "Your code is 482916."
      102.100s  code-7  nbo  "Your code is 482917."

    Expired
      none

    May have arrived twice
      none

    Stuck
      none

    Links
      nbo  Nairobi to Safaricom  7 parts sent

    Trades
      none

    7 texts: 7 confirmed, 0 expired, 0 stuck. 0 may have arrived twice.
    """)
}

test "a repeated part spends a turn" with scenarios {
  case = Case {
    links: [link("nbo", 6, 3)],
    texts: [receipt("a", 0, "Paid 10."), receipt("b", 1, "Paid 20."), receipt("c", 3, "Paid 30.")],
    outages: [`{"kind": "link_down", "on": "nbo", "from": 0, "until": 0.05}`],
  }

  case.expect_output("""
    Phone 0701 (Safaricom)
      1.100s   b  nbo  "Paid 20."
      2.100s   a  nbo  "Paid 10."
      10.100s  c  nbo  "Paid 30."

    Expired
      none

    May have arrived twice
      none

    Stuck
      none

    Links
      nbo  Nairobi to Safaricom  4 parts sent

    Trades
      none

    3 texts: 3 confirmed, 0 expired, 0 stuck. 0 may have arrived twice.
    """)
}

test "saved turns finish a three-part code in time, but not a four-part one" with scenarios {
  body = repeated("Your code is 482911. Never share it.", 9)
  longer = repeated("Your code is 482912. Never share it.", 13)
  case = Case {
    links: [link("nbo", 6, 3)],
    texts: [code(1, 0, 5, body), code(2, 100, 105, longer)],
  }

  case.expect_output("""
    Phone 0701 (Safaricom)
      0.500s  code-1  nbo  "{body}"

    Expired
      code-2  at 105.000s  in Nairobi  never sent

    May have arrived twice
      none

    Stuck
      none

    Links
      nbo  Nairobi to Safaricom  3 parts sent

    Trades
      none

    2 texts: 1 confirmed, 1 expired, 0 stuck. 0 may have arrived twice.
    """)
}

test "the first link spends its turns before the second is tried" with scenarios {
  case = Case {
    links: [link("nbo-1", 30, 2), link("nbo-2", 20, 1)],
    texts: codes_at([0, 0, 0, 0, 0]),
  }

  case.expect_output("""
    Phone 0701 (Safaricom)
      0.100s  code-1  nbo-1  "Your code is 482911."
      0.100s  code-2  nbo-1  "Your code is 482912."
      0.100s  code-3  nbo-2  "Your code is 482913."
      2.100s  code-4  nbo-1  "Your code is 482914."
      3.100s  code-5  nbo-2  "Your code is 482915."

    Expired
      none

    May have arrived twice
      none

    Stuck
      none

    Links
      nbo-1  Nairobi to Safaricom  3 parts sent
      nbo-2  Nairobi to Safaricom  2 parts sent

    Trades
      none

    5 texts: 5 confirmed, 0 expired, 0 stuck. 0 may have arrived twice.
    """)
}

test "a burst of 0, or above the rate, is a mistake" with scenarios {
  (burst, message) = each(
    (0, `"gateways[0].links[0].burst": must be at least 1`),
    (31, `"gateways[0].links[0]": "burst" can't be more than "parts_per_minute"`),
  )

  case = Case { links: [link("nbo", 30, burst)], texts: codes_at([0]) }
  case.expect_result(CommandResult { exit_code: 1, stderr: "gateways: {message}\n" })
}
