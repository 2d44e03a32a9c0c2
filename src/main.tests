// These tests run the real main on a simulated machine.
import server/scenarios { CommandResult, run_command, start_command }

const small = `
  {
    "gateways": [
      {"name": "Nairobi", "links": [{"name": "n1", "carrier": "Airtel", "parts_per_minute": 30}]}
    ],
    "phones": [{"number": "0733", "carrier": "Airtel"}, {"number": "0770", "carrier": "Telkom"}],
    "texts": [
      {"name": "r1", "kind": "receipt", "to": "0733", "gateway": "Nairobi", "body": "Paid\nKsh5"},
      {"name": "r2", "kind": "receipt", "to": "0770", "gateway": "Nairobi", "body": "Paid"},
      {"name": "c1", "kind": "code", "to": "0733", "gateway": "Nairobi", "expires": 2, "body": "1"},
      {"name": "c2", "kind": "code", "to": "0733", "gateway": "Nairobi", "expires": 2.05,
        "body": "2"}
    ]
  }
  `

fn with_tool(scene: fn()) {
  scenarios.run(main, autostart: false, files: [("small.json", small)], scene)
}

test "the report shows each phone, and each text that wasn't confirmed" with scenarios {
  expected = `
    Phone 0733 (Airtel)
      0.100s  r1         n1  "Paid\nKsh5"
      2.100s  c2 (late)  n1  "2"

    Phone 0770 (Telkom)
      none

    Expired
      c1  at 2.000s  in Nairobi  never sent

    May have arrived twice
      none

    Stuck
      r2  in Nairobi  no link serves Telkom

    Links
      n1  Nairobi to Airtel  2 parts sent

    Trades
      none

    4 texts: 2 confirmed, 1 expired, 1 stuck. 0 may have arrived twice.
    `

  with_tool(() => {
    expect run_command("small.json") == CommandResult { stdout: expected + "\n" }
    expect run_command("-", input: small) == CommandResult { stdout: expected + "\n" }
  })
}

test "the timeline comes before the report" with scenarios {
  expected = `
    Timeline
        0.000s  Nairobi sends r1 1/1 on n1, attempt #0
        0.100s  0733 shows r1
        0.200s  Nairobi confirms r1
        2.000s  Nairobi drops c1, which has expired
        2.000s  Nairobi sends c2 1/1 on n1, attempt #1
        2.100s  0733 shows c2
        2.200s  Nairobi confirms c2
    `

  with_tool(() => {
    report_alone = run_command("small.json").stdout
    expect run_command("small.json --timeline").stdout == "{expected}\n\n{report_alone}"
  })
}

fn with_seed(seed: Int) -> Text {
  small.replace(`"gateways"`, "\"network\": \{\"jitter\": 1, \"seed\": {seed}}, \"gateways\"")
}

test "--seed stands in for the scenario's seed" with scenarios {
  with_tool(() => {
    expect run_command("- --seed 2", input: with_seed(1)) == run_command("-", input: with_seed(2))
    expect run_command("-", input: with_seed(1)) != run_command("-", input: with_seed(2))
  })
}

test "a scenario can't send escape codes to the terminal" with scenarios {
  with_tool(() => {
    hostile =
      small.replace("Airtel", `\u001b[2J`).replace("r1", `\u001b`).replace("Ksh5", `\u009b\u202e`)
    output = run_command("- --timeline", input: hostile).stdout
    expect output.contains("2 confirmed")
    for unsafe in ["\u{1b}", "\u{9b}", "\u{202e}"] { expect not output.contains(unsafe) }
  })
}

test "a mistaken scenario exits with 1, and an unreadable one with 2" with scenarios {
  with_tool(() => {
    expect run_command("-", input: small.replace("r2", "r1"))
      == CommandResult { exit_code: 1, stderr: "gateways: two texts are called \"r1\"\n" }
    expect run_command("x")
      == CommandResult { exit_code: 2, stderr: "gateways: \"x\": no such file or folder\n" }
  })
}

test "a reader that goes away ends the tool with 141" with scenarios {
  with_tool(() => {
    process = start_command("small.json")
    process.close_output()
    expect process.wait_for_exit(1m) == 141
  })
}
