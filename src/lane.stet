// One of a route's links, and what it takes to choose that link's next text from a line.
import ./backlog { Backlog, Priority }
import ./commitments { Commitments, Ruling }
import ./link { Link }
import ./protocol { Job }

pub type Lane {
  pub link: Link,
  commitments: Commitments = Commitments.new(),
  // Whether it found nothing in line that it could finish in time. It doesn't search again until
  // there's such a job, or a flood of hopeless texts would take quadratic time.
  pub is_stumped: Bool = false,
}

// What a free link finds when it looks for a text to start.
pub type Choice =
  | job(Job)
  // It could finish one alone, which may fit once those under way have moved on.
  | crowded_out
  | none_in_time

pub fn Lane.new(take link: Link) -> Lane { Lane { link } }

pub fn Lane.weigh(edit self, job: Job, now: Duration) -> Ruling {
  @commitments.weigh(@link, job.parts.size, job.expires, now)
}

// Removes the most urgent job that has ample time, or failing that, the one with the most time
// left. An overloaded link always has a job that can only just be finished. If it took those, it
// would spend its whole rate on texts that expire half-sent.
pub fn Lane.take_next(edit self, edit backlog: Backlog, now: Duration) -> Choice {
  claim backlog.has_lost_just(if result is :job(job) { job } else { none }, old backlog)

  (fewest_parts, latest_expiry) = backlog.best_case() else return :none_in_time

  // If even the best case is crowded out, a long line needn't be searched.
  best_case = @commitments.weigh(@link, fewest_parts, latest_expiry, now)
  if best_case is :crowded_out { return :crowded_out }

  first = backlog.take_first(job => {
    @link.has_ample_time(job, now) and @weigh(job, now) is :no_objection
  })

  if take first is some(job) { return :job(job) }

  var is_any_in_time = false
  last = backlog.take_last(job => {
    if not @link.can_finish_alone(job, now) { return false }
    is_any_in_time = true
    @weigh(job, now) is :no_objection
  })

  if take last is some(job) { return :job(job) }
  if is_any_in_time { :crowded_out } else { :none_in_time }
}

// Removes the most urgent job that has ample time, of those that go before this place in line.
pub fn Lane.take_before(edit self, place: Priority, edit backlog: Backlog, now: Duration) -> Job? {
  claim backlog.has_lost_just(result, old backlog)

  backlog.take_first_before(place, job => {
    @link.has_ample_time(job, now) and @weigh(job, now) is :no_objection
  })
}

pub fn Lane.start(edit self, take job: Job, now: Duration) {
  proved require job.carrier == @link.carrier

  @commitments.add(@link, job, now)
  @link.start(job)
}
