// Works out from a run's record what became of each text.
import ./protocol { AttemptId, GatewayId }
import ./scenario { Scenario }
import ./simulation { Run }

pub type Status = confirmed | expired | stuck

pub type Place = at(GatewayId) | between(from: GatewayId, to: GatewayId)

pub data Outcome {
  status: Status,
  last_place: Place,
  parts_sent: Int = 0,
  // The attempts whose last part went out. Each of them may have reached the phone.
  whole_attempts: List<AttemptId> = [],
  times_shown: Int = 0,
}

// This goes by what the gateways know, and not by what the phone showed.
pub fn Outcome.may_have_arrived_twice(self) -> Bool { @whole_attempts.size > 1 }

// Returns an outcome for each of the scenario's texts.
pub fn tally(scenario: Scenario, run: Run) -> List<Outcome> {
  // A run lasts until every text has been confirmed or every expiry time has passed.
  var outcomes = scenario.texts.map(text => {
    status: Status = if text.request.expires is none { :stuck } else { :expired }
    Outcome { status, last_place: :at(text.gateway) }
  })

  for event in run.events {
    match event.what {
      :sent(_, part) => {
        edit outcome = outcomes[Int(part.text)]
        outcome.parts_sent += 1
        if part.is_last() { outcome.whole_attempts.push_unique(part.attempt) }
      }
      :shown(shown) => outcomes[Int(shown.text)].times_shown += 1
      :noted(gateway, note) => match note {
        :confirmed(text) => outcomes[Int(text)].status = :confirmed
        :handed_over(text, to) => outcomes[Int(text)].last_place = :between(gateway, to)
        :took_over(text) => outcomes[Int(text)].last_place = :at(gateway)
        :expired(_) | :restarted(_, _) | :silent(_) | :answering(_) => {}
      }
    }
  }

  outcomes
}
