import ./samples { receipt }

fn expiring(id: Int, expires: Duration) -> Job { Job { ..receipt(id), expires } }

fn backlog_of(jobs: [Job]) -> Backlog {
  require jobs.all(job => job.carrier == "Safaricom")

  var backlog = Backlog.new("Safaricom")
  for job in jobs { backlog.add(job) }
  backlog
}

test "the soonest to expire goes first, then the oldest, then the first listed" {
  newest = Job { ..receipt(0), handed_in: 1s }
  var backlog = backlog_of([newest, receipt(2), receipt(1), expiring(3, 9s), expiring(4, 8s)])
  for id in [4, 3, 1, 2, 0] {
    expect Int(backlog.take_first(_ => true)?.text else -1) == id
  }

  expect backlog.is_empty() and backlog.part_count == 0
}

test "a job that's passed over stays" {
  var backlog = backlog_of([receipt(1, 3), receipt(2)])
  expect backlog.take_first(job => job.parts.size == 1) == receipt(2)
  expect backlog.take_first(job => job.parts.size == 1) is none
  expect backlog.part_count == 3
}

test "a job expires at its time, and no sooner" {
  var backlog = backlog_of([receipt(1), expiring(2, 5001ms), expiring(3, 5s)])
  expect backlog.remove_expired(5s) == [expiring(3, 5s)]
  expect backlog.part_count == 2
}

test "a search from the least urgent job passes over some, until it's stopped" {
  var backlog = backlog_of([receipt(1), receipt(2, 3), receipt(3), receipt(4), receipt(5, 2)])
  taken = backlog.take_from_end(job => match job.parts.size {
    1 => :suits
    2 => :keep_looking
    else => :stop_looking
  })

  expect taken == [receipt(4), receipt(3)]
  expect backlog.take_last(job => job.parts.size == 1) == receipt(1)
}
