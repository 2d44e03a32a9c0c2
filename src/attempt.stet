// One try at sending a whole text on one link. It sends a part only when the one before has been
// acknowledged, so until its last part has gone out, it's known not to have arrived.
import ./policy { Policy, Stall }
import ./protocol { Job }

pub data Attempt {
  job: Job,
  acked: Int = 0,  // How many parts are acknowledged, which is also the index of the next one.
  stage: Stage = :due,
  standing: Standing = :on_course,
  count_at_send: Int = 0,          // The link's count of parts when its latest one had gone.
  may_have_arrived: Bool = false,  // Whether the last part has ever gone out.
} where 0 <= acked < job.parts.size

// Where an attempt's next part is.
pub type Stage =
  // It's in the link's queue, to go for the first time or again.
  | due
  // It has gone out, and its acknowledgment isn't late yet.
  | awaited(sent_at: Duration)
  // It was taken out of the queue, since the attempt has stalled and has too few turns left to
  // finish. A late acknowledgment, which leaves less to send, puts it back.
  | set_aside
  // It was taken out of the queue for good, since the text has expired.
  | expired

// How an attempt is faring. It *stalls* when a part of it goes unacknowledged or its link falls
// silent, and `since` is when it last did. It can be at any stage meanwhile.
//
// One that's delayed or resumed is *stranded* while its link can't finish it in time. That depends
// on the clock and on the link's other attempts, so it isn't stored, and `Link.stranded` finds it.
pub type Standing =
  | on_course
  // It stalled as its link fell silent, and the link hasn't answered since.
  | silenced(since: Duration)
  // Its link has been answering at some time since it stalled, but it has sent nothing more.
  | delayed(since: Duration)
  // It has sent another part since it stalled.
  | resumed(since: Duration)
  // Its patience ran out on a silent link, but it stays open until another can start its text.
  | held

pub fn Attempt.has_stalled(self) -> Bool { @standing is not :on_course }

pub fn Attempt.is_held(self) -> Bool { @standing is :held }

// It's the same stall until the attempt has sent another part, so its patience doesn't start again.
pub fn Attempt.stall(edit self, standing: Standing) {
  if @standing is :on_course | :resumed(_) { @standing = standing }
}

pub fn Attempt.end_silence(edit self) {
  match @standing {
    :silenced(since) => @standing = :delayed(since)
    :held => @standing = :on_course  // It never expires, so it has lost nothing.
    :on_course | :delayed(_) | :resumed(_) => {}
  }
}

// `sent_count` is the link's count of parts, with this one.
pub fn Attempt.mark_sent(edit self, sent_count: Int, now: Duration) {
  @stage = :awaited(sent_at: now)
  if @standing is :delayed(since) { @standing = :resumed(since) }
  @count_at_send = sent_count
  if @acked + 1 == @job.parts.size { @may_have_arrived = true }
}

pub fn Attempt.is_awaited(self) -> Bool { @stage is :awaited(_) }

pub fn Attempt.parts_to_send(self) -> Int { @job.parts.size - @acked - Int(@is_awaited()) }

// Whether it's only given up once another link can start it. A second copy looks like a second
// payment, and with no expiry time, nothing is lost by waiting.
pub fn Attempt.is_worth_holding(self) -> Bool {
  @job.kind is :receipt and @job.expires is none and (@may_have_arrived or @job.was_held)
}

// Whether the attempt has waited long enough for a silent link. No more of its parts are sent once
// it's given up, so it goes on waiting if no other link could send it in time.
pub fn Attempt.is_overdue(
  self,
  policy: Policy,
  others_can_finish: fn(Job) -> Bool,
  since: Duration,
  now: Duration,
) -> Bool {
  stall = Stall { may_have_arrived: @may_have_arrived, waited: now - since }
  others_can_finish(@job) and policy.decide(@job, stall, now) is :start_afresh
}

// Returns when it last stalled, if it could be stranded.
pub fn Attempt.at_risk_since(self) -> Duration? {
  if @job.expires is none { return none }
  match @standing {
    :delayed(since) | :resumed(since) => since
    :on_course | :silenced(_) | :held => none
  }
}
