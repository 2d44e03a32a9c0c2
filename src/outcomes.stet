// Works out from a run's record what became of each text.
import ./protocol { AttemptId }
import ./scenario { Scenario }
import ./simulation { Run }

pub type Status = confirmed | expired | stuck

pub data Outcome {
  status: Status,
  parts_sent: Int = 0,
  // The attempts whose last part went out. Each of them may have reached the phone.
  whole_attempts: List<AttemptId> = [],
  times_shown: Int = 0,
}

// This goes by what the gateways know, and not by what the phone showed.
pub fn Outcome.may_have_arrived_twice(self) -> Bool { @whole_attempts.size > 1 }

// Returns an outcome for each of the scenario's texts.
pub fn tally(scenario: Scenario, run: Run) -> List<Outcome> {
  // A run lasts until every text has been confirmed or every expiry time has passed.
  var outcomes = scenario.texts.map(text => {
    Outcome { status: if text.request.expires is none { :stuck } else { :expired } }
  })

  for event in run.events {
    match event.what {
      :sent(_, part) => {
        edit outcome = outcomes[Int(part.text)]
        outcome.parts_sent += 1
        if part.is_last() { outcome.whole_attempts.push_unique(part.attempt) }
      }
      :shown(shown) => outcomes[Int(shown.text)].times_shown += 1
      :noted(_, note) => if note is :confirmed(text) { outcomes[Int(text)].status = :confirmed }
    }
  }

  outcomes
}
