// Keeps a link to its rate. The link earns a turn in each gap, saves up to `burst` of them, and
// spends one on each part. Saved turns could overfill a minute, so a part also waits until a minute
// after the one that went `rate` parts before it.

pub type PartsPerMinute = Int where it >= 1
pub type Burst = Int where it >= 1

const micros_per_minute = 60_000_000

// Its private times are in microseconds, since a Duration's arithmetic is clamped and not exact.
pub type Pacer {
  pub readonly rate: PartsPerMinute,
  pub readonly burst: Burst,
  pub readonly gap: Duration,
  pub readonly sent_count: Int = 0,  // How many parts the link has ever sent.
  full_at: Int = 0,                  // When it will have earned back every turn that it has spent.
  // When the last `rate` parts went. It's frozen so that a pacer is cheap to copy.
  latest: Frozen<Deque<Int>> = Frozen.of(Deque()),
  pub readonly sent: ProofOnly<List<Duration>> = proof_only([]),
}
  // No minute, wherever it starts, holds more parts than the rate.
  claim every i in 0..@sent.size - @rate {
    @sent[i + @rate].micros() - @sent[i].micros() >= 60_000_000
  }

  // Beyond a burst, each part takes a gap to earn.
  claim every i in 0..@sent.size {
    every j in i + 1..@sent.size {
      @sent[j].micros() - @sent[i].micros() >= (j - i + 1 - @burst) * @gap.micros()
    }
  }

  claim @gap > 0s and @gap.micros() * @rate >= 60_000_000
  claim every i in 0..@sent.size {
    @full_at >= @sent[i].micros() + (@sent.size - i) * @gap.micros()
  }

  claim if @burst == 1 {
    @full_at == if @sent.last() is some(last) { last.micros() + @gap.micros() } else { 0 }
  }

  claim @latest.size == min(@sent.size, @rate)
  claim every i in 0..@latest.size { @latest[i] == @sent[@sent.size - @latest.size + i].micros() }

pub fn Pacer.new(rate: PartsPerMinute, burst: Burst = 1) -> Pacer {
  claim result.rate == rate and result.burst == burst and result.sent.size == 0

  // The link is no slower than it has to be, to within a microsecond for each part.
  claim (result.gap.micros() - 1) * rate < 60_000_000

  Pacer { rate, burst, gap: micros_per_minute.ceil_div(rate) * 1us }
}

// It has a whole turn, and the last minute has room for another part.
pub spec fn Pacer.may_send(self, now: Duration) -> Bool {
  has_turn = @full_at - now.micros() <= (@burst - 1) * @gap.micros()
  has_turn
    and (@sent.size < @rate or now.micros() - @sent[@sent.size - @rate].micros() >= 60_000_000)
}

pub fn Pacer.allows(self, now: Duration) -> Bool {
  claim result == @may_send(now)

  @soonest(1, now.micros()) == now.micros()
}

// Returns the earliest time, from now on, at which a part may go.
pub fn Pacer.next_send_time(self, now: Duration) -> Duration { @send_time_for(1, now) }

// The same, for the last of this many parts.
pub fn Pacer.send_time_for(self, count: Int, now: Duration) -> Duration {
  @soonest(count, now.micros()) * 1us
}

fn Pacer.soonest(self, count: Int, now: Int) -> Int {
  require count >= 1

  // With a burst of 1, each part just waits out the gap since the one before (rule 3).
  claim if @burst == 1 {
    first = if @sent.last() is some(last) { last.micros() + @gap.micros() } else { 0 }
    result == max(first, now) + (count - 1) * @gap.micros()
  }

  earned_at = max(@full_at, now) + (count - @burst) * @gap.micros()

  // Every `rate` parts take a minute. The first of them may wait for a part that has gone already.
  minutes = (count - 1) / @rate
  earlier = @latest.get(@latest.size - @rate + (count - 1) % @rate)
  room_at = if earlier is some(at) { max(at + micros_per_minute, now) } else { now }
  max(earned_at, room_at + minutes * micros_per_minute)
}

// Returns how many parts it could have sent before `end`, counting those that have gone already.
// With no end, or more than an Int holds, that's the largest Int.
pub fn Pacer.most_sent_before(self, end: Duration?, now: Duration) -> Int {
  last_moment = (end else return Int.max_value()).micros() - 1
  if last_moment < now.micros() { return @sent_count }
  earned = i128((last_moment - max(@full_at, now.micros())).floor_div(@gap.micros())) + @burst

  // Each whole minute has room for `rate`, and the rest for those that have gone a minute before.
  minutes = (last_moment - now.micros()) / micros_per_minute
  room = i128(minutes + 1) * @rate - @sent_after(last_moment - (minutes + 1) * micros_per_minute)
  Int.of(max(min(earned, room), 0) + @sent_count) else Int.max_value()
}

// Counts those of the last `rate` parts that went after this time.
fn Pacer.sent_after(self, time: Int) -> Int {
  var low = 0, high = @latest.size
  while low < high {
    middle = (low + high) / 2
    if @latest[middle] > time { high = middle } else { low = middle + 1 }
  }

  @latest.size - low
}

pub fn Pacer.record(edit self, now: Duration) {
  proved require @may_send(now)
  claim @sent == old @sent + [now]
  claim @rate == old @rate and @burst == old @burst

  @sent_count += 1
  @full_at = max(@full_at, now.micros()) + @gap.micros()
  rate = @rate
  @latest.edit_value(latest => {
    if latest.size == rate { latest.pop_front() }
    latest.push_back(now.micros())
  })

  @sent = proof_only(@sent + [now])
}

test "a gap that isn't a whole number of microseconds is rounded up" {
  var pacer = Pacer.new(7)
  expect pacer.allows(0s)
  pacer.record(0s)
  expect pacer.next_send_time(1s) == 8_571_429us
  expect not pacer.allows(8_571_428us) and pacer.allows(8_571_429us)
}

test "idle time doesn't allow a burst" {
  var pacer = Pacer.new(60)
  pacer.record(0s)
  pacer.record(1h)
  expect not pacer.allows(1h) and pacer.next_send_time(1h) == 1h + 1s
}
