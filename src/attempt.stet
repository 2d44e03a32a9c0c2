// One try at sending a whole text on one link. It sends a part only when the one before has been
// acknowledged, so until its last part has gone out, it's known not to have arrived.
import ./policy { Policy, Stall }
import ./protocol { Job }

pub data Attempt {
  job: Job,
  acked: Int = 0,  // How many parts are acknowledged, which is also the index of the next one.
  stage: Stage = :due,
  setback: Setback? = none,
  count_at_send: Int = 0,          // The link's count of parts when its latest one had gone.
  may_have_arrived: Bool = false,  // Whether the last part has ever gone out.
} where 0 <= acked < job.parts.size

// Where an attempt's next part is.
pub type Stage =
  // It's in the link's queue, to go for the first time or again.
  | due
  // It has gone out, and its acknowledgment isn't late yet.
  | awaited(sent_at: Duration)
  // It was taken out of the queue, since the attempt has stalled and has too few turns left to
  // finish. A late acknowledgment, which leaves less to send, puts it back.
  | set_aside
  // It was taken out of the queue for good, since the text has expired.
  | expired

// When an attempt last stalled, by a part going unacknowledged or its link falling silent, and its
// `count_at_send` then.
pub data Setback { since: Duration, count_at_send: Int }

// It's the same setback until the attempt has sent another part.
pub fn Attempt.stall(edit self, now: Duration) {
  if @setback?.count_at_send != @count_at_send {
    @setback = Setback { since: now, count_at_send: @count_at_send }
  }
}

pub fn Attempt.is_awaited(self) -> Bool { @stage is :awaited(_) }

pub fn Attempt.parts_to_send(self) -> Int { @job.parts.size - @acked - Int(@is_awaited()) }

// Whether it's only given up once another link can start it. A second copy looks like a second
// payment, and with no expiry time, nothing is lost by waiting.
pub fn Attempt.is_worth_holding(self) -> Bool {
  @job.kind is :receipt and @job.expires is none and (@may_have_arrived or @job.was_held)
}

// Whether the attempt has waited long enough for a silent link. No more of its parts are sent once
// it's given up, so it goes on waiting if no other link could send it in time.
pub fn Attempt.is_overdue(
  self,
  policy: Policy,
  others_can_finish: fn(Job) -> Bool,
  since: Duration,
  now: Duration,
) -> Bool {
  stall = Stall { may_have_arrived: @may_have_arrived, waited: now - since }
  others_can_finish(@job) and policy.decide(@job, stall, now) is :start_afresh
}

// An attempt is stranded if its link has answered since it stalled, but can't finish it in time.
// Returns when it stalled, if that could be so.
pub fn Attempt.at_risk_since(self, silent_since: Duration?) -> Duration? {
  since = (try @setback).since
  if @job.expires is none or silent_since == since { none } else { since }
}
