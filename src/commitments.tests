import random
import ./pacer { Pacer }
import ./protocol { LinkId, Part }
import ./samples { code, receipt }
import ./worlds { pick }

data Rest { job: Job, parts: Int }

// Plays out the link's turns a part at a time, and returns the texts that finish.
fn finishers(take pacer: Pacer, texts: [Rest], from: Duration) -> Set<Int> {
  var queue = Deque.of(copy texts), now = from, finished = Set<Int>()
  while queue.pop_front() is some(rest) {
    now = pacer.next_send_time(now)
    if rest.job.is_expired(now) { continue }
    if not pacer.allows(now) { panic("a part may go at its turn") }
    pacer.record(now)
    if rest.parts == 1 {
      finished.add(Int(rest.job.text))
    } else {
      queue.push_back(Rest { ..rest, parts: rest.parts - 1 })
    }
  }

  finished
}

// Acknowledgments come in any order, and may be so late that a text under way is doomed.
test "a text is allowed only if a plain playing-out finds that it does no harm" (seed: u32) {
  var rng = random.new(seed)
  rate = pick(edit rng, [6, 30, 120])
  var link = Link.new(LinkId(0), "Safaricom", rate, burst: 2 + rng.below(rate - 1))
  var commitments = Commitments.new(), awaited = List<Part>(), now = 0s
  for id in 0..150 {
    now += pick(edit rng, [0s, 0s, 0s, 100ms, 2s])
    if not awaited.is_empty() and rng.chance(0.4) {
      _ = link.acknowledge(awaited.remove(rng.below(awaited.size)).ack(), now)
    }

    while link.send(now) is some(part) { awaited.push(part) }
    size = 1 + rng.below(4)
    job = if rng.chance(0.3) { receipt(id, size) } else { code(id, now + rng.below(70) * 1s, size) }
    if not link.is_free(now) or not link.can_finish_alone(job, now) { continue }

    under_way = awaited.filter(part => not part.is_last()).map(part => {
      Rest { job: link.open[part.attempt.serial].job, parts: part.count - part.index - 1 }
    })

    before = finishers(link.pacer, under_way, now)
    after = finishers(link.pacer, [Rest { job, parts: size }] + under_way, now)
    is_harmless = after.has(id) and after.has_all(before)
    is_allowed = commitments.weigh(link, size, job.expires, now) is :no_objection
    expect is_harmless or not is_allowed
    if before.size == under_way.size and commitments.plan?.is_current(link, now) == true {
      expect is_allowed == is_harmless
    }

    if is_allowed and job.carrier == link.carrier {
      commitments.add(link, job, now)
      link.start(job)
      awaited.push(link.send(now) else panic("the link is free"))
    }
  }
}
