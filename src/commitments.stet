// Keeps a link with a burst from starting a text on turns that those under way need (rule 13).
//
// Its rota settles that. But thousands of texts may be under way, so a new rota is only worked out
// when neither a rough count nor the last one gives the answer.
import ./link { Link }
import ./protocol { Job }
import ./rota { Rota, Share }

// Parts may be lost and texts given up, so a rota isn't trusted for longer than this.
const rota_lifetime = 1s

type Plan { rota: Rota, made_at: Duration, open_count: Int }

fn Plan.is_current(self, link: Link, now: Duration) -> Bool {
  @made_at == now and @rota.sent_count == link.pacer.sent_count and @open_count == link.open.size
}

// Going on with the rota makes no room for a text, until the attempt that set its limit has moved.
fn Plan.rules_out(self, link: Link, part_count: Int, count_at_expiry: Int, now: Duration) -> Bool {
  if now - @made_at >= rota_lifetime { return false }
  if @rota.count_at_finish(part_count) > count_at_expiry { return true }
  limit = @rota.limit else return false
  attempt = link.open.get(limit.serial) else return false
  part_count > limit.spare
    and attempt.count_at_send <= @rota.sent_count
    and not attempt.job.is_expired(now)
}

pub type Commitments {
  // The texts under way have at most this many parts to come, and none expires before this.
  parts: Int = 0,
  soonest_expiry: Duration? = none,
  plan: Plan? = none,
  pub readonly refusals: Int = 0,  // How often they have crowded a text out.
}

pub fn Commitments.new() -> Commitments { Commitments {} }

pub fn Commitments.allow(edit self, link: Link, job: Job, now: Duration) -> Bool {
  not @crowd_out(link, job.parts.size, job.expires, now)
}

// Whether a free link that has the turns for such a text alone still mustn't start it, since that
// would leave half-sent either it or one under way that could otherwise finish.
pub fn Commitments.crowd_out(
  edit self,
  link: Link,
  part_count: Int,
  expires: Duration?,
  now: Duration,
) -> Bool {
  if link.pacer.burst == 1 { return false }
  soonest = sooner(@soonest_expiry, expires) else return false
  if link.pacer.send_time_for(@parts + part_count, now) < soonest { return false }

  count_at_expiry = link.pacer.most_sent_before(expires, now)
  if count_at_expiry < link.pacer.sent_count + part_count { return false }
  if @plan?.is_current(link, now) != true
      and @plan?.rules_out(link, part_count, count_at_expiry, now) != true {
    @plan_afresh(link, now)
  }

  is_crowded_out = @plan?.rules_out(link, part_count, count_at_expiry, now) == true
  @refusals += Int(is_crowded_out)
  is_crowded_out
}

fn Commitments.plan_afresh(edit self, link: Link, now: Duration) {
  shares = link.shares(now)
  @parts = shares.sum(share => share.parts)
  @soonest_expiry = shares.filter_map(share => link.open[share.serial].job.expires).min()
  rota = Rota.new(link.pacer.sent_count, shares)
  @plan = Plan { rota, made_at: now, open_count: link.open.size }
}

// Counts a job that the link is about to start.
pub fn Commitments.add(edit self, link: Link, job: Job, now: Duration) {
  @parts += job.parts.size - 1
  if job.parts.size > 1 { @soonest_expiry = sooner(@soonest_expiry, job.expires) }
  if edit @plan is some(plan) and plan.is_current(link, now) {
    count_at_expiry = link.pacer.most_sent_before(job.expires, now)
    plan.rota.start(Share { serial: link.next_serial, parts: job.parts.size, count_at_expiry })
    plan.open_count += 1
  }
}

// None stands for never.
fn sooner(a: Duration?, b: Duration?) -> Duration? {
  if a is some(first) and b is some(second) { min(first, second) } else { a else b }
}
