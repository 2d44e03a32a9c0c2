// The terms that the tally's claims are written in. None of this runs.
part of outcomes

// Something in the run bears the status out.
spec fn has_status(scenario: Scenario, run: Run, id: TextId, status: Status) -> Bool {
  text = scenario.texts.get(Int(id)) else return false
  is_left = run.leftovers.any(leftover => leftover.text == id)
  match status {
    :confirmed =>
      run.events.any(event => event.what is :noted(_, :confirmed(noted)) and noted == id)
    :expired => (is_left and text.request.expires is not none)
      or run.events.any(event => event.what is :noted(_, :expired(noted)) and noted == id)
    :stuck => is_left and text.request.expires is none
  }
}

spec fn shows(event: Event, text: TextId) -> Bool {
  event.what is :shown(shown) and shown.text == text
}

spec fn was_shown_twice(events: [Event], text: TextId) -> Bool {
  any j in 0..events.size {
    any i in 0..j { shows(events[i], text) and shows(events[j], text) }
  }
}

// The list has each attempt that sent the text's last part, once, and no other.
spec fn lists_whole_attempts(attempts: [AttemptId], events: [Event], text: TextId) -> Bool {
  every attempt: AttemptId {
    attempts.count_of(attempt) == Int(events.any(event => {
      event.what is :sent(_, part)
        and part.attempt == attempt
        and part.text == text
        and part.index == part.count - 1
    }))
  }
}

proof fn two_showings_are_two_attempts(attempts: [AttemptId], events: [Event], text: TextId) {
  require showings_are_whole_attempts(events), lists_whole_attempts(attempts, events, text)
  claim if was_shown_twice(events, text) { attempts.size > 1 }
}
