// Works out from a run's record what became of each text.
import ./protocol { AttemptId, TextId }
import ./scenario { Scenario }
import ./simulation { Event, Place, Run, confirmed_texts_were_shown, showings_are_whole_attempts }

part outcome_rules

pub type Status = confirmed | expired | stuck

pub data Outcome {
  status: Status,
  last_place: Place,
  parts_sent: Int = 0,
  // The attempts whose last part went out. Each of them may have reached the phone.
  whole_attempts: List<AttemptId> = [],
  times_shown: Int = 0,
}

// This goes by what the gateways know, and not by what the phone showed.
pub fn Outcome.may_have_arrived_twice(self) -> Bool { @whole_attempts.size > 1 }

// Returns an outcome for each of the scenario's texts.
pub fn tally(scenario: Scenario, run: Run) -> List<Outcome> {
  proved require showings_are_whole_attempts(run.events)
  claim result.size == scenario.texts.size

  // Rule 6.
  claim every id, outcome in result { has_status(scenario, run, TextId(id), outcome.status) }

  // Rule 7.
  claim every id, outcome in result {
    if was_shown_twice(run.events, TextId(id)) { outcome.may_have_arrived_twice() }
  }

  // Rule 8.
  claim if confirmed_texts_were_shown(run.events) {
    every outcome in result { outcome.status is not :confirmed or outcome.times_shown > 0 }
  }

  // A text is flagged for no other reason than that two attempts sent its last part.
  claim every id, outcome in result {
    lists_whole_attempts(outcome.whole_attempts, run.events, TextId(id))
      and (outcome.whole_attempts.size >= 2 or not outcome.may_have_arrived_twice())
  }

  claim every id, outcome in result {
    outcome.times_shown == run.events.count(event => shows(event, TextId(id)))
  }

  var outcomes = endings(scenario, run)
  for done, event in run.events {
    invariant every id, outcome in outcomes {
      lists_whole_attempts(outcome.whole_attempts, run.events[..done], TextId(id))
    }

    match event.what {
      :sent(_, part) => {
        edit outcome = outcomes[Int(part.text)]
        outcome.parts_sent += 1
        if part.is_last() { outcome.whole_attempts.push_unique(part.attempt) }
      }
      :shown(shown) => outcomes[Int(shown.text)].times_shown += 1
      :noted(_, _) => {}
    }
  }

  prove every id, outcome in outcomes {
    if was_shown_twice(run.events, TextId(id)) { outcome.whole_attempts.size > 1 }
  } by {
    // Each showing is of another attempt, and each of those sent the text's last part.
    two_showings_are_two_attempts(outcome.whole_attempts, run.events, TextId(id))
  }

  outcomes
}

// Finds how and where each text ended. No status is assumed, so a text that a bug has lost or
// doubled stops the program, and isn't passed off as expired.
fn endings(scenario: Scenario, run: Run) -> List<Outcome> {
  claim result.size == scenario.texts.size
  claim every id, outcome in result { has_status(scenario, run, TextId(id), outcome.status) }
  claim every outcome in result {
    outcome.whole_attempts.is_empty() and outcome.times_shown == 0
  }

  var found: List<Outcome?> = List.filled_by(scenario.texts.size, _ => none)
  for event in run.events {
    match event.what {
      :noted(gateway, :confirmed(text)) => settle(edit found, text, :confirmed, :at(gateway))
      :noted(gateway, :expired(text)) => settle(edit found, text, :expired, :at(gateway))
      else => {}
    }
  }

  // A run with leftovers has lasted past every expiry time.
  for leftover in run.leftovers {
    invariant every id, each in found {
      if each is some(outcome) { has_status(scenario, run, TextId(id), outcome.status) }
    }

    does_expire = scenario.texts[Int(leftover.text)].request.expires is not none
    settle(edit found, leftover.text, if does_expire { :expired } else { :stuck }, leftover.place)
  }

  found.map(outcome => outcome else panic("a text has vanished"))
}

fn settle(edit found: List<Outcome?>, text: TextId, status: Status, last_place: Place) {
  if found[Int(text)] is not none { panic("a text has ended twice") }
  found[Int(text)] = Outcome { status, last_place }
}
