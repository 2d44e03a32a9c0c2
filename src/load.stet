// How busy a gateway's links to one carrier are, when they'd get to a text, and when that makes it
// worth moving.
import ./backlog { Verdict, Waiting }
import ./protocol { Job, Kind }
import ./reach { Reach }

// Loads are always a little out of date, so a text has to gain this much.
const time_to_gain = 1s

// A link has sent the texts that are under way by `free_at`, and then sends a part in each `gap`.
pub data Pace { free_at: Duration, gap: Duration, slowest_round_trip: Duration = 0s }

// The time between a text's parts if its link stays busy. Other texts take the turns that come
// while a part awaits its acknowledgment, so the next may wait a gap longer.
fn busy_part_time(gap: Duration, round_trip: Duration) -> Duration {
  if round_trip < gap { gap } else { round_trip + gap }
}

pub data Load {
  measured_at: Duration,
  links: List<Pace>,  // Only those that are answering.
  code_parts: Int,    // These two count the texts that are waiting.
  receipt_parts: Int,
}

// What a gateway tells one that has asked for help.
pub data Offer {
  load: Load,
  reach: Reach = Reach {},       // As it was asked.
  codes: Frozen<List<Waiting>>,  // The waiting codes within that reach, in their order.
  has_more_codes: Bool = false,
}

pub fn Load.add(edit self, job: Job, copies: Int) { @adjust(job.kind, job.parts.size * copies) }
pub fn Load.remove(edit self, job: Job) { @adjust(job.kind, -job.parts.size) }

fn Load.adjust(edit self, kind: Kind, parts: Int) {
  match kind {
    :code => @code_parts += parts
    :receipt => @receipt_parts += parts
  }
}

fn Load.parts_to_clear(self, kind: Kind) -> Int {
  match kind {
    :code => @code_parts
    :receipt => @code_parts + @receipt_parts
  }
}

// Estimates when a text's last part would go, or returns none if there's no link. The links share
// the parts that are ahead of it, but all of its own go on one, and each awaits the one before.
fn Load.finish_time(
  self,
  part_count: Int,
  parts_ahead: Int,
  ready_at: Duration,
  round_trip: Duration,
) -> Duration? {
  if @links.is_empty() { return none }
  parts_per_second = @links.sum(link => 1.0 / link.gap.float_seconds())
  time_in_line = Duration.from_float_seconds(F64(parts_ahead) / parts_per_second)
    else panic("a line takes less than 36,000 years")

  @links
    .map(link => {
      max(link.free_at + time_in_line, ready_at) + max(link.gap, round_trip) * (part_count - 1)
    })
    .min()
}

// How long after this was measured a short text could go, if it were the last of its kind in line.
pub fn Load.time_to_clear(self, kind: Kind) -> Duration {
  @finish_time_if_given(kind, 1, @measured_at) - @measured_at
}

// A message to the gateway that measured this is taken to need as long as its offer did.
pub fn Load.delay(self, now: Duration) -> Duration { now - @measured_at }

// Whether a link could send the job in time, if it were given the job now and nothing that's
// waiting went first.
pub fn Load.can_take_over_after_texts_under_way(self, job: Job, now: Duration) -> Bool {
  ready_at = now + @delay(now)
  @links.any(link => {
    not job.is_expired(max(link.free_at, ready_at) + link.gap * (job.parts.size - 1))
  })
}

// A load's links, as they would be once the texts that have been booked on them are sent.
pub type Forecast { links: List<Pace>, round_trip: Duration }

pub fn Load.forecast(self, round_trip: Duration) -> Forecast {
  Forecast { links: @links, round_trip }
}

// When a link would start a text. Without ample time, the link may pass the text over for others.
pub data Slot { link: Int, start: Duration, part_count: Int, has_ample_time: Bool }

// Returns the first slot from which a text's last part would go in time, if there is one.
pub fn Forecast.slot_for(self, text: Waiting, not_before: Duration = 0s) -> Slot? {
  var first: Slot? = none
  for position, link in @links {
    start = max(link.free_at, not_before)
    if first is some(slot) and slot.start <= start { continue }
    if not text.is_in_time(start, part_time: max(link.gap, @round_trip)) { continue }

    has_ample_time = text.is_in_time(start, busy_part_time(link.gap, link.slowest_round_trip))
    first = Slot { link: position, start, part_count: text.part_count, has_ample_time }
  }

  first
}

pub fn Forecast.book(edit self, slot: Slot) {
  edit link = @links[slot.link]
  link.free_at = slot.start + link.gap * slot.part_count
}

// Books parts on whichever link comes free first, but stops once all are busy past `until`. Parts
// that had to share a link would leave another free no later.
pub fn Forecast.book_parts(edit self, count: Int, not_before: Duration, until: Duration) {
  for _ in 0..count {
    edit link = @links.min_by(link => link.free_at) else return
    if link.free_at > until { return }
    link.free_at = max(link.free_at, not_before) + link.gap
  }
}

// Estimates when a text's last part would go if it were handed over now, and were the last in line.
fn Load.finish_time_if_given(self, kind: Kind, size: Int, now: Duration) -> Duration {
  delay = @delay(now)
  @finish_time(size, @parts_to_clear(kind), now + delay, delay * 2)
    else panic("an offer comes from an answering link")
}

// A text of this kind and size has `parts_ahead` of it here, and would be the last there.
pub fn is_sooner_there(kind: Kind, size: Int, parts_ahead: Int, here: Load, there: Load) -> Bool {
  now = here.measured_at
  time_here = here.finish_time(size, parts_ahead, now, there.delay(now) * 2) else return true
  there.finish_time_if_given(kind, size, now) + time_to_gain < time_here
}

// Decides whether to move a job that has `parts_behind` of its kind after it in line here. One that
// stays only ends the search if even the shortest text would gain nothing in its place.
pub fn judge_move(job: Job, here: Load, there: Load, parts_behind: Int = 0) -> Verdict {
  now = here.measured_at
  parts_ahead = here.parts_to_clear(job.kind) - parts_behind - job.parts.size
  if is_sooner_there(job.kind, job.parts.size, parts_ahead, here, there) {
    is_in_time = match job.kind {
      :code => not job.is_expired(there.finish_time_if_given(:code, job.parts.size, now))
      :receipt => there.can_take_over_after_texts_under_way(job, now)
    }

    return if is_in_time { :suits } else { :keep_looking }
  }

  if is_sooner_there(job.kind, 1, parts_ahead, here, there) { :keep_looking } else { :stop_looking }
}
