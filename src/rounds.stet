// How often a gateway goes over work that's still in hand.

const round_interval = 1s

// When nothing is moving, it slows down to this share of the time since anything did. So an outage
// of a year doesn't cost a round for every second.
const backoff_divisor = 100

pub fn round_after(last: Duration, last_activity: Duration) -> Duration {
  last + max(round_interval, (last - last_activity) / backoff_divisor)
}
