// Whether a half-sent text should wait for its silent link, or start afresh on another.
//
// Waiting can't make a text arrive twice, since the phone ignores a part that's repeated within an
// attempt. Starting afresh can, but only if the last part had already gone out.
import ./protocol { Job }

pub data Policy {
  ack_timeout: Duration = 2s,        // After this long, a part is due to be sent again.
  patience: Duration = 3s,           // How long a text waits for a silent link.
  receipt_patience: Duration = 60s,  // The same, for a receipt that may have arrived.
  order_patience: Duration? = none,  // How long a receipt waits for the one before it.
}

pub data Stall { may_have_arrived: Bool, waited: Duration }

pub type Decision = wait | start_afresh

// This is only asked when another link could take the job. Until one can, the job waits.
pub fn Policy.decide(self, job: Job, stall: Stall, now: Duration) -> Decision {
  // A receipt that never expires isn't risked twice before its time.
  claim if job.kind is :receipt and stall.may_have_arrived and job.expires is none {
    if stall.waited < @receipt_patience { result is :wait }
  }

  // No text is left waiting once it has used up half of the time that it had.
  claim if job.expires is some(end) and 0s <= now < end and stall.waited >= end - now {
    result is :start_afresh
  }

  if job.expires is some(end) and stall.waited >= end - now { return :start_afresh }

  // A second code is harmless, but a second receipt looks like a second payment.
  is_risky = job.kind is :receipt and stall.may_have_arrived
  patience = if is_risky { max(@receipt_patience, @patience) } else { @patience }
  if stall.waited >= patience + job.extra_patience { :start_afresh } else { :wait }
}

// Each fresh start makes a job more patient. Otherwise two links that are merely slow could pass it
// back and forth for ever.
pub fn restarted(take job: Job) -> Job {
  Job { ..job, extra_patience: job.extra_patience * 2 + 1s }
}
