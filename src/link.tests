import ./samples { code, receipt }

// This link may send one part a second.
fn link_with(jobs: [Job]) -> Link {
  require jobs.all(job => job.carrier == "Safaricom")

  var link = Link.new(LinkId(7), "Safaricom", 60)
  for job in jobs { link.start(job) }
  link
}

test "a part waits for the one before it to be acknowledged" {
  var link = link_with([receipt(1, 2)])
  expect link.send(0s)?.content == "1.0 "
  expect link.send(1s) is none
  expect link.acknowledge(Ack { serial: 0, index: 0 }, 1s) is none
  expect link.send(1s)?.content == "1.1 "
  expect link.acknowledge(Ack { serial: 0, index: 1 }, 2s) == receipt(1, 2)
  expect link.open.is_empty()
}

test "attempts take turns at the link's rate" {
  var link = link_with([receipt(1), receipt(2)])
  expect link.send(0s)?.attempt == AttemptId { link: LinkId(7), serial: 0 }
  expect link.send(999ms) is none
  expect link.send(1s)?.attempt == AttemptId { link: LinkId(7), serial: 1 }
}

test "a repeated acknowledgment doesn't stand for the next part" {
  var link = link_with([receipt(1, 2)])
  _ = link.send(0s)
  _ = link.acknowledge(Ack { serial: 0, index: 0 }, 1s)
  _ = link.send(1s)
  expect link.acknowledge(Ack { serial: 0, index: 0 }, 2s) is none
  expect link.send(2s) is none and link.open.size == 1
}

test "a half-sent code stops at the instant that it expires" {
  var link = link_with([code(1, 5s, 2), receipt(2)])
  _ = link.send(0s)
  _ = link.send(1s)
  _ = link.acknowledge(Ack { serial: 0, index: 0 }, 2s)
  expect link.send(5s) is none
  expect link.remove_expired(5s) == [code(1, 5s, 2)]
}

test "a code that went in time can be confirmed after it expires" {
  var link = link_with([code(1, 5s)])
  expect link.send(4999ms) is not none
  expect link.remove_expired(5s).is_empty()
  expect link.acknowledge(Ack { serial: 0, index: 0 }, 6s) == code(1, 5s)
}

test "a slow acknowledgment lengthens the estimate for a long text" {
  var link = link_with([receipt(1)])
  expect link.has_ample_time(code(2, 7s, 3), 4s) and not link.has_ample_time(code(2, 6s, 3), 4s)
  _ = link.send(0s)
  _ = link.acknowledge(Ack { serial: 0, index: 0 }, 4s)
  expect link.has_ample_time(code(2, 15s, 3), 4s) and not link.has_ample_time(code(2, 14s, 3), 4s)
  expect link.can_finish_alone(code(2, 7s, 3), 4s) and not link.can_finish_alone(code(2, 6s, 3), 4s)
}

test "saved turns shorten the estimate for a long text, but its round trips still count" {
  var link = Link.new(LinkId(7), "Safaricom", 6, burst: 4)
  link.start(receipt(1))
  _ = link.send(0s)
  _ = link.acknowledge(Ack { serial: 0, index: 0 }, 1s)
  expect link.has_ample_time(code(2, 3001ms, 3), 1s) and not link.has_ample_time(code(2, 3s, 3), 1s)
  expect link.can_finish_alone(code(2, 1001ms, 3), 1s)

  // It has earned a tenth of the fourth turn.
  expect link.has_ample_time(code(2, 10001ms, 4), 1s)
    and not link.can_finish_alone(code(2, 10s, 4), 1s)
}

test "one lost part doesn't silence a link that's answering others" {
  var link = link_with([receipt(1), receipt(2)])
  lost = link.send(0s)
  _ = link.send(1s)
  link.hear(1200ms)
  link.time_out(2s, 2s)
  expect link.is_answering() and link.send(2s) == lost
}

test "an acknowledgment that comes after its timeout still counts" {
  var link = link_with([receipt(1, 2)])
  _ = link.send(0s)
  link.time_out(2s, 2s)
  expect link.send(2s) is none
  link.hear(3s)
  _ = link.acknowledge(Ack { serial: 0, index: 0 }, 3s)
  expect link.send(3s)?.index == 1
  expect link.send(4s) is none
}

test "a stalled text that's out of turns sends no more, unless a late acknowledgment saves it" {
  var link = link_with([code(1, 4s, 2)])
  _ = link.send(0s)
  link.time_out(2s, 2s)
  link.hear(3s)
  expect link.send(3s) is none and link.has_stalled_text(3s)
  _ = link.acknowledge(Ack { serial: 0, index: 0 }, 3500ms)
  expect not link.has_stalled_text(3500ms) and link.send(3500ms)?.index == 1
}

test "a lost part can strand a text on a link that never fell silent" {
  var link = link_with([code(1, 10s, 9), receipt(2)])
  _ = link.send(0s)
  _ = link.send(1s)
  link.hear(1200ms)
  link.time_out(2s, 2s)
  expect link.is_answering() and link.stranded(Policy {}, _ => true, 4s).is_empty()
  expect link.stranded(Policy {}, _ => false, 5s).is_empty()
  expect link.stranded(Policy {}, _ => true, 5s).keys() == [0]
}

test "of texts that are too many for their link, just enough leave for the rest to finish" {
  jobs = List.filled_by(3, id => code(id, 16s, 3))
  var link = link_with(jobs)
  for now in [0s, 1s, 2s] { _ = link.send(now) }
  link.time_out(4s, 2s)
  link.hear(10s)
  expect link.stranded(Policy {}, _ => true, 10s).keys() == [2]
}

test "a text is only stranded once its link has answered, and stays so in a second silence" {
  var link = link_with([code(1, 30s, 29), receipt(2)])
  _ = link.send(0s)
  link.time_out(2s, 2s)
  expect link.stranded(Policy {}, _ => true, 5s).is_empty()
  link.hear(5s)
  expect link.stranded(Policy {}, _ => true, 5s).keys() == [0]
  expect link.send(5s)?.content == "2.0 "
  link.time_out(7s, 2s)
  expect not link.is_answering() and link.stranded(Policy {}, _ => true, 7s).keys() == [0]
}
