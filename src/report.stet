// Writes what came of a run, for a person to read.
import json
import printf
import unicode
import ./outcomes { Outcome, Status, tally }
import ./protocol { Kind, PhoneId, Stamp }
import ./scenario { Scenario, TextPlan }
import ./simulation { Place, Run, showings_are_whole_attempts }
import ./waits { percentile, sorted_waits }

type Row = List<Text>

// A summary has the waits in place of the phones.
pub fn report(scenario: Scenario, run: Run, is_summary: Bool = false) -> Text {
  proved require showings_are_whole_attempts(run.events)

  results = tally(scenario, run)
  var expired = List<Row>(), repeated = List<Row>(), stuck = List<Row>()
  for id, text in scenario.texts {
    outcome = results[id]
    match outcome.status {
      :confirmed => {}
      :expired => expired.push(unconfirmed_row(scenario, text, outcome))
      :stuck => stuck.push(unconfirmed_row(scenario, text, outcome))
    }

    if outcome.may_have_arrived_twice() { repeated.push(repeated_row(scenario, text, outcome)) }
  }

  var sections: List<Text> = if is_summary {
    [section("Waits", wait_rows(scenario, run))]
  } else {
    phone_sections(scenario, run)
  }

  sections.push(section("Expired", expired))
  sections.push(section("May have arrived twice", repeated))
  var last_line = summary(results)
  if scenario.policy.order_patience is not none {
    rows = out_of_order_rows(scenario, run)
    sections.push(section("Out of order", rows))
    last_line.add(" {rows.size.with_commas()} out of order.")
  }

  sections.push(section("Stuck", stuck))
  sections.push(section("Links", link_rows(scenario, run)))
  sections.push(section("Trades", trade_rows(scenario, run)))
  sections.push(last_line + "\n")
  sections.join("\n")
}

fn section(title: Str, rows: [Row]) -> Text {
  var text = printf.replace_control_chars(title) + "\n"
  if rows.is_empty() { return text + "  none\n" }
  for line in unicode.format_table(rows, []).lines() { text.add("  {line}\n") }
  text
}

pub fn seconds(time: Duration) -> Text { "{time.ms() / 1000}.{(time.ms() % 1000).zero_pad(3)}s" }

fn phone_sections(scenario: Scenario, run: Run) -> List<Text> {
  var rows = List.filled_by(scenario.phones.size, _ => List<Row>())
  for event in run.events {
    :shown(shown) = event.what else continue
    text = scenario.texts[Int(shown.text)]
    is_late = text.request.expires is some(end) and event.at >= end
    rows[Int(shown.phone)].push([
      seconds(event.at),
      text.name + if is_late { " (late)" } else { "" },
      scenario.links[Int(shown.attempt.link)].name,
      json.quote(shown.body),
    ])
  }

  List.filled_by(scenario.phones.size, id => {
    phone = scenario.phones[id]
    section("Phone {phone.number} ({phone.carrier})", rows[id])
  })
}

fn wait_rows(scenario: Scenario, run: Run) -> List<Row> {
  var rows = List<Row>()
  for kind in Kind.all {
    waits = sorted_waits(scenario, run, kind)
    longest = waits.last() else continue
    rows.push([
      "{kind.name}s",
      "{waits.size.with_commas()} shown",
      "median {seconds(percentile(waits, 50))}",
      "95% {seconds(percentile(waits, 95))}",
      "longest {seconds(longest)}",
    ])
  }

  rows
}

fn unconfirmed_row(scenario: Scenario, text: TextPlan, outcome: Outcome) -> Row {
  var row: Row = [text.name]
  if text.request.expires is some(end) { row.push("at {seconds(end)}") }
  row.push(place_phrase(scenario, outcome.last_place))
  row.push(how_far_it_got(scenario, text, outcome))
  row
}

fn place_phrase(scenario: Scenario, place: Place) -> Text {
  match place {
    :at(gateway) => "in {scenario.gateways[Int(gateway)]}"
    :between(from, to) => "between {scenario.gateways[Int(from)]} and {scenario.gateways[Int(to)]}"
  }
}

fn how_far_it_got(scenario: Scenario, text: TextPlan, outcome: Outcome) -> Text {
  carrier = text.request.carrier
  if not scenario.links.any(link => link.carrier == carrier) { return "no link serves {carrier}" }
  if outcome.parts_sent == 0 { return "never sent" }
  if outcome.whole_attempts.is_empty() { return "only partly sent" }
  "sent but not confirmed; {on_the_phone(outcome)}"
}

fn repeated_row(scenario: Scenario, text: TextPlan, outcome: Outcome) -> Row {
  links = outcome.whole_attempts.map(attempt => scenario.links[Int(attempt.link)].name)
  [text.name, "sent in full on {links.join(", then ")}; {on_the_phone(outcome)}"]
}

table times_phrase(count: Int) -> Text {
  1    => "once"
  2    => "twice"
  else => "{count} times"
}

fn on_the_phone(outcome: Outcome) -> Text {
  if outcome.times_shown == 0 { return "the phone never showed it" }
  "the phone showed it {times_phrase(outcome.times_shown)}"
}

fn out_of_order_rows(scenario: Scenario, run: Run) -> List<Row> {
  var rows = List<Row>(), furthest = Map<PhoneId, (Stamp, Text)>()
  for event in run.events {
    :shown(shown) = event.what else continue
    text = scenario.texts[Int(shown.text)]
    stamp = text.order_stamp() else continue
    if furthest.get(shown.phone) is some((later_stamp, later_name)) and later_stamp > stamp {
      rows.push([text.name, "at {seconds(event.at)}", "after {later_name}"])
    } else {
      furthest[shown.phone] = (stamp, text.name)
    }
  }

  rows
}

fn link_rows(scenario: Scenario, run: Run) -> List<Row> {
  var counts = List.filled(scenario.links.size, 0)
  for event in run.events {
    if event.what is :sent(link, _) { counts[Int(link)] += 1 }
  }

  List.filled_by(scenario.links.size, id => {
    link = scenario.links[id]
    [
      link.name,
      "{scenario.gateways[Int(link.gateway)]} to {link.carrier}",
      "{counts[id].with_noun("part")} sent",
    ]
  })
}

fn trade_rows(scenario: Scenario, run: Run) -> List<Row> {
  var counts = Map<(Int, Int), Int>()
  for event in run.events {
    if event.what is :noted(from, :handed_over(_, to)) { counts.increment((Int(from), Int(to))) }
  }

  counts.map(((from, to), count) => {
    ["{scenario.gateways[from]} to {scenario.gateways[to]}", count.with_noun("text")]
  })
}

fn summary(results: [Outcome]) -> Text {
  counts = Status.all.map(status => {
    "{results.count(outcome => outcome.status == status).with_commas()} {status.name}"
  })

  repeated = results.count(outcome => outcome.may_have_arrived_twice())
  "{results.size.with_noun("text")}: {counts.join(", ")}. "
    + "{repeated.with_commas()} may have arrived twice."
}
