// Compares the whole report with a slow, plain one, which shares none of its code or the tally's.
import ./audit { times_confirmed, times_shown }
import ./protocol { AttemptId, LinkId, PhoneId, Request, TextId }
import ./scenario { Outage }
import ./simulation { Assembled, Event }
import ./worlds { calm_scenario, stormy_scenario, with_any_order }

fn plain_time(time: Duration) -> Text { "{(F64(time.micros() / 1000) / 1000.0).to_fixed(3)}s" }

fn plain_count(count: Int, noun: Str) -> Text {
  if count == 1 { "1 {noun}" } else { "{count.with_commas()} {noun}s" }
}

fn plain_section(title: Str, lines: [Text]) -> Text {
  "{title}\n{if lines.is_empty() { "none" } else { lines.join("\n") }}\n\n"
}

fn plain_phone(plan: Scenario, run: Run, id: Int) -> Text {
  lines = run.events.filter_map(event => {
    :shown(shown) = event.what else return none
    if shown.phone != PhoneId(id) { return none }
    text = plan.texts[Int(shown.text)]
    is_in_time = text.request.expires.map(end => event.at < end) else true
    name = if is_in_time { text.name } else { "{text.name} (late)" }
    link = plan.links[Int(shown.attempt.link)].name
    "{plain_time(event.at)} {name} {link} \"{text.request.body}\""
  })

  plain_section("Phone {plan.phones[id].number} ({plan.phones[id].carrier})", lines)
}

fn plain_percentile(waits: [Duration], percent: Int) -> Text {
  enough = waits.filter(wait => waits.count(other => other <= wait) * 100 >= waits.size * percent)
  plain_time(enough.min() else panic("the longest covers them all"))
}

fn plain_waits(plan: Scenario, run: Run) -> Text {
  var lines = List<Text>()
  for (kind, label) in [(Kind.code, "codes"), (Kind.receipt, "receipts")] {
    waits = plan.texts.filter(text => text.request.kind == kind).filter_map(text => {
      first = try run.events.first_where(event => {
        event.what is :shown(shown) and shown.text == text.request.text
      })

      first.at - text.at
    })

    if waits.is_empty() { continue }
    lines.push(
      "{label} {waits.size} shown median {plain_percentile(waits, 50)} "
        + "95% {plain_percentile(waits, 95)} longest {plain_percentile(waits, 100)}"
    )
  }

  plain_section("Waits", lines)
}

fn plain_whole_attempts(run: Run, id: Int) -> List<AttemptId> {
  var attempts = Set<AttemptId>()
  for event in run.events {
    if event.what is :sent(_, part) and part.text == TextId(id) and part.index + 1 == part.count {
      attempts.add(part.attempt)
    }
  }

  attempts.keys()
}

fn plain_showing(run: Run, id: Int) -> Text {
  match times_shown(run, id) {
    0 => "the phone never showed it"
    1 => "the phone showed it once"
    2 => "the phone showed it twice"
    else => "the phone showed it {times_shown(run, id)} times"
  }
}

// Says where an unconfirmed text was last, and how far it got.
fn plain_fate(plan: Scenario, run: Run, id: Int) -> Text {
  var place = "in {plan.gateways[Int(plan.texts[id].gateway)]}", was_sent = false
  for event in run.events {
    match event.what {
      :sent(_, part) if part.text == TextId(id) => was_sent = true
      :noted(from, :handed_over(text, to)) if text == TextId(id) => {
        place = "between {plan.gateways[Int(from)]} and {plan.gateways[Int(to)]}"
      }
      :noted(at, :took_over(text)) if text == TextId(id) => place = "in {plan.gateways[Int(at)]}"
      else => {}
    }
  }

  carrier = plan.phones[Int(plan.texts[id].request.phone)].carrier
  if plan.links.all(link => link.carrier != carrier) { return "{place} no link serves {carrier}" }
  if not was_sent { return "{place} never sent" }
  if plain_whole_attempts(run, id).is_empty() { return "{place} only partly sent" }
  "{place} sent but not confirmed; {plain_showing(run, id)}"
}

fn plain_out_of_order(plan: Scenario, run: Run) -> List<Text> {
  order = plan.texts
    .filter(text => text.request.kind is :receipt and text.request.expires is none)
    .sorted_by(text => text.at)

  var lines = List<Text>()
  for position, event in run.events {
    :shown(shown) = event.what else continue
    place = order.find_where(text => text.request.text == shown.text) else continue
    furthest = order[place + 1..].last_where(later => run.events[..position].any(before => {
      before.what is :shown(other)
        and other.text == later.request.text
        and other.phone == shown.phone
    }))

    if furthest is some(later) {
      lines.push("{order[place].name} at {plain_time(event.at)} after {later.name}")
    }
  }

  lines
}

fn plain_links(plan: Scenario, run: Run) -> Text {
  lines = List.filled_by(plan.links.size, id => {
    link = plan.links[id]
    sent = plain_count(
      run.events.count(event => event.what is :sent(on, _) and on == LinkId(id)),
      "part",
    )
    "{link.name} {plan.gateways[Int(link.gateway)]} to {link.carrier} {sent} sent"
  })

  plain_section("Links", lines)
}

fn plain_trades(plan: Scenario, run: Run) -> Text {
  moves = run.events.filter_map(event => {
    :noted(from, :handed_over(_, to)) = event.what else return none
    "{plan.gateways[Int(from)]} to {plan.gateways[Int(to)]}"
  })

  lines = Set.of(moves).map(move => "{move} {plain_count(moves.count(m => m == move), "text")}")
  plain_section("Trades", lines)
}

fn plain_report(plan: Scenario, run: Run, is_summary: Bool) -> Text {
  var expired = List<Text>(), twice = List<Text>(), stuck = List<Text>(), confirmed = 0
  for id, text in plan.texts {
    if times_confirmed(run, id) > 0 {
      confirmed += 1
    } else if text.request.expires is some(end) {
      expired.push("{text.name} at {plain_time(end)} {plain_fate(plan, run, id)}")
    } else {
      stuck.push("{text.name} {plain_fate(plan, run, id)}")
    }

    links = plain_whole_attempts(run, id).map(attempt => plan.links[Int(attempt.link)].name)
    if links.size >= 2 {
      twice.push("{text.name} sent in full on {links.join(", then ")}; {plain_showing(run, id)}")
    }
  }

  phones = List.filled_by(plan.phones.size, id => plain_phone(plan, run, id)).join("")
  has_order = plan.policy.order_patience is not none
  out_of_order = plain_out_of_order(plan, run)
  opening = if is_summary { plain_waits(plan, run) } else { phones }
  opening
    + plain_section("Expired", expired)
    + plain_section("May have arrived twice", twice)
    + (if has_order { plain_section("Out of order", out_of_order) } else { "" })
    + plain_section("Stuck", stuck)
    + plain_links(plan, run)
    + plain_trades(plan, run)
    + "{plain_count(plan.texts.size, "text")}: {confirmed} confirmed, {expired.size} expired, "
    + "{stuck.size} stuck. {twice.size} may have arrived twice."
    + if has_order { " {out_of_order.size} out of order." } else { "" }
}

// The plain report doesn't line up its columns.
fn words_by_line(text: Str) -> List<Text> {
  text.lines().map(line => line.words().list().join(" "))
}

fn expect_plain_report(plan: Scenario) {
  run = simulation.run(plan)
  for is_summary in [false, true] {
    expect words_by_line(report(plan, run, is_summary))
      == words_by_line(plain_report(plan, run, is_summary))
  }
}

test "the report agrees with a plain one" (seed: u32, is_calm: Bool) {
  expect_plain_report(
    if is_calm { calm_scenario(seed) } else { stormy_scenario(seed, all_outages_end: false) }
  )
}

test "the report agrees with a plain one on what's out of order" (seed: u32) {
  expect_plain_report(with_any_order(stormy_scenario(seed, all_outages_end: false), seed))
}

// Storms seldom leave a text both unconfirmed and shown twice.
test "the report agrees with a plain one when no acknowledgment ever comes" (seed: u32) {
  calm = calm_scenario(seed)
  outages = List.filled_by(calm.links.size, id => {
    Outage { fault: :acks_lost(LinkId(id)), from: 0s, until: none }
  })

  texts = calm.texts.first_items(2).map(text => {
    TextPlan { ..text, request: Request { ..text.request, body: "short" } }
  })

  expect_plain_report(Scenario { ..calm, texts, outages })
}

test "a text is late from the very instant that it expires" {
  var plan = calm_scenario(1)
  plan.texts[0].request.expires = 5s
  request = plan.texts[0].request
  attempt = AttemptId { link: LinkId(0), serial: 0 }
  shown = Assembled { phone: request.phone, text: request.text, attempt, body: request.body }
  (at, is_late) = each((4_999_999us, false), (5s, true), (5_000_001us, true))
  run = Run { events: [Event { at, what: :shown(shown) }], leftovers: [] }
  expect phone_sections(plan, run).join("").contains("text0 (late)") == is_late
}
