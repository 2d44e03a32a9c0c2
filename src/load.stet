// How busy a gateway's links to one carrier are, and when that makes a text worth moving.
import ./backlog { Verdict }
import ./protocol { Job, Kind }

// Loads are always a little out of date, so a text has to gain this much.
const time_to_gain = 1s

// A link has sent the texts that are under way by `free_at`, and then sends a part in each `gap`.
pub data Pace { free_at: Duration, gap: Duration }

pub data Load {
  measured_at: Duration,
  links: List<Pace>,  // Only those that are answering.
  code_parts: Int,    // These two count the texts that are waiting.
  receipt_parts: Int,
}

pub fn Load.add(edit self, job: Job, copies: Int) { @adjust(job.kind, job.parts.size * copies) }
pub fn Load.remove(edit self, job: Job) { @adjust(job.kind, -job.parts.size) }

fn Load.adjust(edit self, kind: Kind, parts: Int) {
  match kind {
    :code => @code_parts += parts
    :receipt => @receipt_parts += parts
  }
}

fn Load.parts_to_clear(self, kind: Kind) -> Int {
  match kind {
    :code => @code_parts
    :receipt => @code_parts + @receipt_parts
  }
}

// Estimates when a text's last part would go, or returns none if there's no link. The links share
// the parts that are ahead of it, but all of its own go on one, and each awaits the one before.
fn Load.finish_time(
  self,
  part_count: Int,
  parts_ahead: Int,
  ready_at: Duration,
  round_trip: Duration,
) -> Duration? {
  if @links.is_empty() { return none }
  parts_per_second = @links.sum(link => 1.0 / link.gap.float_seconds())
  time_in_line = Duration.from_float_seconds(F64(parts_ahead) / parts_per_second)
    else panic("a line takes less than 36,000 years")

  @links
    .map(link => {
      max(link.free_at + time_in_line, ready_at) + max(link.gap, round_trip) * (part_count - 1)
    })
    .min()
}

// A message to the gateway that measured this is taken to need as long as its offer did.
fn Load.delay(self, now: Duration) -> Duration { now - @measured_at }

// Whether a link could send the job in time, if it were given the job now and nothing that's
// waiting went first.
pub fn Load.can_finish(self, job: Job, now: Duration) -> Bool {
  ready_at = now + @delay(now)
  @links.any(link => {
    not job.is_expired(max(link.free_at, ready_at) + link.gap * (job.parts.size - 1))
  })
}

// A text of this kind and size has `parts_ahead` of it here, and would be the last there.
fn is_sooner_there(kind: Kind, size: Int, parts_ahead: Int, here: Load, there: Load) -> Bool {
  now = here.measured_at
  delay = there.delay(now)
  time_here = here.finish_time(size, parts_ahead, now, delay * 2) else return true
  time_there = there.finish_time(size, there.parts_to_clear(kind), now + delay, delay * 2)
    else panic("an offer comes from an answering link")
  time_there + time_to_gain < time_here
}

// Decides whether to move a job that has `parts_behind` of its kind after it in line here. One that
// stays only ends the search if even the shortest text would gain nothing in its place.
pub fn judge_move(job: Job, here: Load, there: Load, parts_behind: Int = 0) -> Verdict {
  parts_ahead = here.parts_to_clear(job.kind) - parts_behind - job.parts.size
  if is_sooner_there(job.kind, job.parts.size, parts_ahead, here, there) {
    return if there.can_finish(job, here.measured_at) { :suits } else { :keep_looking }
  }

  if is_sooner_there(job.kind, 1, parts_ahead, here, there) { :keep_looking } else { :stop_looking }
}
