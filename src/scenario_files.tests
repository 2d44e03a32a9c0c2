// Writes scenario files, for the tests that start from one as a user would. These types aren't the
// ones that the program reads into, so that a change to its format fails those tests.
import json { Json }
import time { Seconds }
import server/scenarios { CommandResult, run_command }
import ./drafts { audited_run }
import ./main
import ./report { report }
import ./scenario

// A whole file.
pub data Case is Json {
  gateways: List<GatewayJson>,
  phones: List<PhoneJson> = phones(1),
  texts: List<TextJson>,
  outages: List<OutageJson> = [],
  network: NetworkJson? = none,
  policy: PolicyJson? = none,
}

pub data GatewayJson { name: Text, links: List<LinkJson> }
pub data LinkJson { name: Text, carrier: Text, parts_per_minute: Int, burst: Int? }
pub data PhoneJson { number: Text, carrier: Text }
pub data OutageJson { kind: Text, on: Text, from: Seconds, until: Seconds? }
pub data NetworkJson { delay: Seconds }
pub data PolicyJson { order_patience: Seconds }

pub data TextJson {
  name: Text,
  kind: Text,
  to: Text,
  gateway: Text,
  at: Seconds,
  expires: Seconds?,
  body: Text,
}

pub fn link(name: Str, rate: Int, burst: Int? = none, carrier: Str = "Safaricom") -> LinkJson {
  LinkJson { name, carrier, parts_per_minute: rate, burst }
}

pub fn gateway(name: Str, links: [LinkJson]) -> GatewayJson { GatewayJson { name, links } }

pub fn nairobi_alone(links: [LinkJson]) -> List<GatewayJson> { [gateway("Nairobi", links)] }

// Nairobi's link is nbo and Mombasa's is mba.
pub fn nairobi_and_mombasa(nbo_rate: Int, mba_rate: Int) -> List<GatewayJson> {
  [gateway("Nairobi", [link("nbo", nbo_rate)]), gateway("Mombasa", [link("mba", mba_rate)])]
}

pub fn phone(number: Str, carrier: Str = "Safaricom") -> PhoneJson { PhoneJson { number, carrier } }

// They're numbered from 0701.
pub fn phones(count: Int) -> List<PhoneJson> { List.filled_by(count, id => phone("070{id + 1}")) }

pub fn receipt(
  name: Str,
  body: Str,
  at: Duration = 0s,
  expires: Duration? = none,
  to: Str = "0701",
  via: Str = "Nairobi",
) -> TextJson {
  TextJson { name, kind: "receipt", to, gateway: via, at, expires, body }
}

pub fn code(
  name: Str,
  body: Str,
  at: Duration = 0s,
  expires: Duration? = none,
  to: Str = "0701",
  via: Str = "Nairobi",
) -> TextJson {
  TextJson { ..receipt(name, body, at, expires, to, via), kind: "code" }
}

pub fn outage(kind: Str, on: Str, from: Duration = 0s, until: Duration? = none) -> OutageJson {
  OutageJson { kind, on, from, until }
}

pub fn repeated(sentence: Str, count: Int) -> Text { "{sentence} ".repeat(count).trim_end() }

// Returns a body of this many parts, up to a few, that begins with the sentence.
pub fn padded(sentence: Str, parts: Int) -> Text {
  warning = " Never share it with anyone, even if they say that they are calling from us."
  sentence + warning.repeat((parts - 1) * 2)
}

pub fn code_body(number: Int, parts: Int = 1) -> Text {
  padded("Your code is {482910 + number}.", parts)
}

// Returns code-1, code-2 and so on, all handed in at 0.
pub fn codes(count: Int, parts: Int, expires: Duration) -> List<TextJson> {
  List.filled_by(count, id => code("code-{id + 1}", code_body(id + 1, parts), expires: expires))
}

pub fn Case.audited_report(self) -> Text {
  plan = scenario.parse(json.encode(self))
  report(plan, audited_run(plan))
}

// Gives the file to the real command. This needs a test `with scenarios`.
pub fn Case.expect_result(self, options: Str, expected: CommandResult) {
  scenarios.run(main.main, autostart: false, () => {
    expect run_command("- {options}", input: json.encode(self)) == expected
  })
}

// Checks all that the command prints, and audits the run as well.
pub fn Case.expect_output_with(self, options: Str, expected: Str) {
  @expect_result(options, CommandResult { stdout: expected + "\n" })
  _ = @audited_report()
}

pub fn Case.expect_output(self, expected: Str) { @expect_output_with("", expected) }
