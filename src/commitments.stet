// Keeps a link with a burst from starting a text on turns that those under way need (rule 13).
//
// Its rota settles that. But thousands of texts may be under way, so a new rota is only worked out
// when neither a rough count nor the last one gives the answer.
import ./link { Link }
import ./protocol { Job }
import ./rota { Rota, Share }

// Parts may be lost and texts given up, so a rota isn't trusted for longer than this.
const rota_lifetime = 1s

// A rota, and what the link was like when it was worked out.
type Plan { rota: Rota, made_at: Duration, open_count: Int }

// Whether nothing has happened on the link that the plan doesn't count.
fn Plan.is_current(self, link: Link, now: Duration) -> Bool {
  @made_at == now and @rota.sent_count == link.pacer.sent_count and @open_count == link.open.size
}

// This can be asked of a plan that's no longer current, since going on with a rota makes no room.
fn Plan.rules_out(self, link: Link, part_count: Int, count_at_expiry: Int, now: Duration) -> Bool {
  if now - @made_at >= rota_lifetime { return false }
  would_be_late = @rota.count_at_finish(part_count) > count_at_expiry
  would_be_late or @would_make_another_late(link, part_count, now)
}

// The rota's limit stands until the attempt that set it sends another part, expires or is closed.
fn Plan.would_make_another_late(self, link: Link, part_count: Int, now: Duration) -> Bool {
  @rota.limit is some(limit)
    and part_count > limit.spare
    and link.open.get(limit.serial) is some(attempt)
    and attempt.count_at_send <= @rota.sent_count
    and not attempt.job.is_expired(now)
}

pub type Commitments {
  // The texts under way have at most this many parts to come, and none expires before this.
  parts: Int = 0,
  soonest_expiry: Duration? = none,
  plan: Plan? = none,
}

pub fn Commitments.new() -> Commitments { Commitments {} }

// A text is crowded out if the link has the turns for it alone, but starting it would leave
// half-sent either it or one under way that could otherwise finish.
pub type Ruling = no_objection | crowded_out

// Weighs a text that a free link might start against those under way, and plans afresh if need be.
pub fn Commitments.weigh(
  edit self,
  link: Link,
  part_count: Int,
  expires: Duration?,
  now: Duration,
) -> Ruling {
  // Rule 13 is only for a link that saves up turns, and so can start many texts at once.
  if link.pacer.burst == 1 { return :no_objection }
  if @has_time_for_all(link, part_count, expires, now) { return :no_objection }

  // A text that's too late even alone is no fault of those under way, and the link itself refuses
  // it.
  count_at_expiry = link.pacer.most_sent_before(expires, now)
  if count_at_expiry < link.pacer.sent_count + part_count { return :no_objection }

  // A recent plan is enough to refuse a text, but it takes a current one to let it start.
  if @plan is some(plan) {
    if plan.rules_out(link, part_count, count_at_expiry, now) { return :crowded_out }
    if plan.is_current(link, now) { return :no_objection }
  }

  fresh = @plan_afresh(link, now)
  is_crowded_out = fresh.rules_out(link, part_count, count_at_expiry, now)
  @plan = fresh
  if is_crowded_out { :crowded_out } else { :no_objection }
}

// The rough count. If every part could go before any text expires, their order doesn't matter.
fn Commitments.has_time_for_all(
  self,
  link: Link,
  part_count: Int,
  expires: Duration?,
  now: Duration,
) -> Bool {
  soonest = sooner(@soonest_expiry, expires) else return true
  link.pacer.send_time_for(@parts + part_count, now) < soonest
}

// Returns a current plan. It also corrects the rough count, which only grows in between.
fn Commitments.plan_afresh(edit self, link: Link, now: Duration) -> Plan {
  shares = link.shares(now)
  @parts = shares.sum(share => share.parts)
  @soonest_expiry = shares.filter_map(share => link.open[share.serial].job.expires).min()
  rota = Rota.new(link.pacer.sent_count, shares)
  Plan { rota, made_at: now, open_count: link.open.size }
}

// Counts a job that the link is about to start, and whose first part goes at once. A current plan
// is kept so, or a burst of texts would need a rota for each.
pub fn Commitments.add(edit self, link: Link, job: Job, now: Duration) {
  @parts += job.parts.size - 1
  if job.parts.size > 1 { @soonest_expiry = sooner(@soonest_expiry, job.expires) }
  if edit @plan is some(plan) and plan.is_current(link, now) {
    count_at_expiry = link.pacer.most_sent_before(job.expires, now)
    plan.rota.start(Share { serial: link.next_serial, parts: job.parts.size, count_at_expiry })
    plan.open_count += 1
  }
}

// None stands for never.
fn sooner(a: Duration?, b: Duration?) -> Duration? {
  if a is some(first) and b is some(second) { min(first, second) } else { a else b }
}
