import random
import ./worlds { pick }

// Sends parts as soon as they may go, and returns when each went.
fn Pacer.send(edit self, count: Int, from: Duration) -> List<Duration> {
  var times = List<Duration>(), now = from
  for _ in 0..count {
    now = @next_send_time(now)
    if not @allows(now) { panic("a part may go at its turn") }
    @record(now)
    times.push(now)
  }

  times
}

test "a link starts with all its turns, keeps a fraction of one, and saves no more than all" {
  var pacer = Pacer.new(30, 2)
  expect pacer.send(2, from: 0s) == [0s, 0s]
  expect pacer.send(2, from: 3s) == [3s, 4s]
  expect pacer.send(3, from: 1h) == [1h, 1h, 1h + 2s]
}

test "saved turns never put more parts in a minute than the rate" {
  var pacer = Pacer.new(6, 3)
  expect pacer.send(10, from: 0s) == [0s, 0s, 0s, 10s, 20s, 30s, 60s, 60s, 60s, 70s]
}

test "the largest burst doesn't overflow" {
  var pacer = Pacer.new(Int.max_value(), Int.max_value())
  now = each(0s, 1_000_000_000_000s)
  expect pacer.send(3, from: now) == [now, now, now]
  expect pacer.most_sent_before(now + 1h, now) == Int.max_value()
}

// The rules as the owner gave them, a second at a time. A turn is worth 60 credits.
data PlainPacer { rate: Int, burst: Int, credits: Int, now: Int = 0, sent: List<Int> = [] }

fn PlainPacer.tick(edit self) {
  @now += 1
  @credits = min(@credits + @rate, @burst * 60)
}

fn PlainPacer.send(edit self) -> Duration {
  while @credits < 60 or @sent.count(at => @now - at < 60) >= @rate { @tick() }
  @credits -= 60
  @sent.push(@now)
  @now * 1s
}

test "parts go just when a plain count of turns and of the last minute lets them" (seed: u32) {
  var rng = random.new(seed)
  rate = pick(edit rng, [1, 2, 3, 6, 10, 30])
  burst = 1 + rng.below(rate)
  var pacer = Pacer.new(rate, burst), plain = PlainPacer { rate, burst, credits: burst * 60 }
  for _ in 0..8 {
    for _ in 0..rng.below(pick(edit rng, [1, 10, 100])) { plain.tick() }
    now = plain.now * 1s
    count = 1 + rng.below(pick(edit rng, [3, rate * 3]))
    is_allowed = pacer.allows(now)
    times = List.filled_by(count, _ => plain.send())
    expect List.filled_by(count, ahead => pacer.send_time_for(ahead + 1, now)) == times
    expect is_allowed == (times[0] == now)
    for end in [now, times[0], times[count / 2], times[count / 2] + 1us, times[count - 1]] {
      if end > times[count - 1] { continue }
      expect pacer.most_sent_before(end, now) - pacer.sent_count == times.count(at => at < end)
    }

    expect pacer.send(count, from: now) == times
  }
}
