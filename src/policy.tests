import ./samples { code, receipt }

// Returns how many seconds the job waits for a link that fell silent at the start of the run.
fn seconds_waited(job: Job, may_have_arrived: Bool) -> Int {
  var waited = 0s
  while (Policy {}).decide(job, Stall { may_have_arrived, waited }, waited) is :wait {
    waited += 1s
  }

  waited.seconds()
}

test "only a receipt that may have arrived waits long" {
  expect seconds_waited(code(1, 5m), may_have_arrived: each(false, true)) == 3
  expect seconds_waited(receipt(1), may_have_arrived: false) == 3
  expect seconds_waited(receipt(1), may_have_arrived: true) == 60
}

test "a text waits for no more than half of the time that it has" {
  expect seconds_waited(code(1, 4s), may_have_arrived: false) == 2
  expect seconds_waited(Job { ..receipt(1), expires: 20s }, may_have_arrived: true) == 10
}

test "a text waits longer after each fresh start" {
  expect seconds_waited(restarted(receipt(1)), may_have_arrived: false) == 4
  expect seconds_waited(restarted(restarted(receipt(1))), may_have_arrived: false) == 6
}
