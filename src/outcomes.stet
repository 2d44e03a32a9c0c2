// Works out from a run's record what became of each text.
import ./protocol { AttemptId, TextId }
import ./scenario { Scenario }
import ./simulation { Place, Run }

pub type Status = confirmed | expired | stuck

pub data Outcome {
  status: Status,
  last_place: Place,
  parts_sent: Int = 0,
  // The attempts whose last part went out. Each of them may have reached the phone.
  whole_attempts: List<AttemptId> = [],
  times_shown: Int = 0,
}

// This goes by what the gateways know, and not by what the phone showed.
pub fn Outcome.may_have_arrived_twice(self) -> Bool { @whole_attempts.size > 1 }

// Returns an outcome for each of the scenario's texts.
pub fn tally(scenario: Scenario, run: Run) -> List<Outcome> {
  var outcomes = endings(scenario, run)
  for event in run.events {
    match event.what {
      :sent(_, part) => {
        edit outcome = outcomes[Int(part.text)]
        outcome.parts_sent += 1
        if part.is_last() { outcome.whole_attempts.push_unique(part.attempt) }
      }
      :shown(shown) => outcomes[Int(shown.text)].times_shown += 1
      :noted(_, _) => {}
    }
  }

  outcomes
}

// Finds how and where each text ended. No status is assumed, so a text that a bug has lost or
// doubled stops the program, and isn't passed off as expired.
fn endings(scenario: Scenario, run: Run) -> List<Outcome> {
  var found: List<Outcome?> = List.filled_by(scenario.texts.size, _ => none)
  for event in run.events {
    match event.what {
      :noted(gateway, :confirmed(text)) => settle(edit found, text, :confirmed, :at(gateway))
      :noted(gateway, :expired(text)) => settle(edit found, text, :expired, :at(gateway))
      else => {}
    }
  }

  // A run with leftovers has lasted past every expiry time.
  for leftover in run.leftovers {
    does_expire = scenario.texts[Int(leftover.text)].request.expires is not none
    settle(edit found, leftover.text, if does_expire { :expired } else { :stuck }, leftover.place)
  }

  found.map(outcome => outcome else panic("a text has vanished"))
}

fn settle(edit found: List<Outcome?>, text: TextId, status: Status, last_place: Place) {
  if found[Int(text)] is not none { panic("a text has ended twice") }
  found[Int(text)] = Outcome { status, last_place }
}
