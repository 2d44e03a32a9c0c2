// Keeps a link to its rate, by spacing its parts evenly. Idle time isn't saved up for a burst.

pub type PartsPerMinute = Int where it >= 1

const micros_per_minute = 60_000_000

pub type Pacer {
  pub readonly rate: PartsPerMinute,
  pub readonly gap: Duration,
  last_sent: Duration? = none,
  pub readonly sent: ProofOnly<List<Duration>> = proof_only([]),
}
  // No minute, wherever it starts, holds more parts than the rate.
  claim every i in 0..@sent.size - @rate {
    @sent[i + @rate].micros() - @sent[i].micros() >= 60_000_000
  }

  claim @gap > 0s and @gap.micros() * @rate >= 60_000_000
  claim @last_sent == @sent.last()
  claim every i in 0..@sent.size {
    every j in i..@sent.size {
      @sent[j].micros() - @sent[i].micros() >= (j - i) * @gap.micros()
    }
  }

pub fn Pacer.new(rate: PartsPerMinute) -> Pacer {
  claim result.rate == rate and result.sent.size == 0

  // The link is no slower than it has to be, to within a microsecond for each part.
  claim (result.gap.micros() - 1) * rate < 60_000_000

  Pacer { rate, gap: micros_per_minute.ceil_div(rate) * 1us }
}

pub fn Pacer.allows(self, now: Duration) -> Bool {
  last = @last_sent else return true
  now - last >= @gap
}

// Returns the earliest time, from now on, at which a part may go.
pub fn Pacer.next_turn(self, now: Duration) -> Duration {
  last = @last_sent else return now
  max(last + @gap, now)
}

pub fn Pacer.record(edit self, now: Duration) {
  proved require @allows(now)
  claim @sent == old @sent + [now]
  claim @rate == old @rate

  @last_sent = now
  @sent = proof_only(@sent + [now])
}

test "a gap that isn't a whole number of microseconds is rounded up" {
  var pacer = Pacer.new(7)
  expect pacer.allows(0s)
  pacer.record(0s)
  expect pacer.next_turn(1s) == 8_571_429us
  expect not pacer.allows(8_571_428us) and pacer.allows(8_571_429us)
}

test "idle time doesn't allow a burst" {
  var pacer = Pacer.new(60)
  pacer.record(0s)
  pacer.record(1h)
  expect not pacer.allows(1h) and pacer.next_turn(1h) == 1h + 1s
}
