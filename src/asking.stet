// Decides how much a gateway with a backlog asks the others for help: in which rounds, and how far
// down its line of codes.
//
// Asking all of them in every round of an overloaded day would be nearly all of a run's work, and
// would seldom help. Comparing long lines to their ends each time would take quadratic time.
import ./backlog { Backlog }
import ./load { Offer }
import ./reach { Reach, always_compared }

// A pause in asking is this many times shorter than the shortest time that matters.
const pause_divisor = 100

// Each round, and each code that comes in, pays for comparing this many more codes.
const earned = 20

// How long another gateway would take to get through its codes, and through all its texts.
data Lines { codes: Duration, all: Duration }

pub type Asking {
  backed_up_at: Duration = 0s,
  asked_at: Duration = 0s,
  shortest: Lines? = none,  // Of those in the offers since then.
  // How many codes it may compare beyond the front of a line. It reaches to the end while this is
  // above 0, so it does after a flood of codes, and then from time to time.
  allowance: Int = 0,
  // How far it asks in this round, or none if it's pausing.
  pub readonly reach: Reach? = none,
}

pub fn Asking.new() -> Asking { Asking {} }

pub fn Asking.start_backlog(edit self, now: Duration) { @backed_up_at = now }

pub fn Asking.count_new_code(edit self) { @allowance += earned }

pub fn Asking.hear(edit self, offer: Offer) {
  lines = Lines { codes: offer.load.time_to_clear(:code), all: offer.load.time_to_clear(:receipt) }
  earlier = @shortest else lines
  @shortest = Lines { codes: min(lines.codes, earlier.codes), all: min(lines.all, earlier.all) }
  @pay(offer.reach, offer.codes.size)
}

// Help `is_urgent` if the gateway has texts that its own links aren't getting on with.
pub fn Asking.start_round(
  edit self,
  codes: Backlog,
  receipts: Backlog,
  is_urgent: Bool,
  now: Duration,
) {
  @allowance += earned
  if not is_urgent and now - @asked_at < @pause(codes, receipts, now) {
    @reach = none
    return
  }

  reach = Reach { through: if @allowance > 0 { codes.last_priority() } else { none } }
  @pay(reach, codes.size())
  @reach = reach
  @asked_at = now
  @shortest = none
}

// Little is lost by a pause that's short beside the other gateways' lines, beside the time that
// this one has been backed up, and beside the life of every waiting text.
fn Asking.pause(self, codes: Backlog, receipts: Backlog, now: Duration) -> Duration {
  lines = @shortest else return 0s
  var least = min(if codes.is_empty() { lines.all } else { lines.codes }, now - @backed_up_at)
  if codes.shortest_lifetime() is some(life) { least = min(least, life) }
  if receipts.shortest_lifetime() is some(life) { least = min(least, life) }
  least / pause_divisor
}

// Pays for comparing a line of this length, here or at another gateway.
fn Asking.pay(edit self, reach: Reach, code_count: Int) {
  if reach.through is not none { @allowance -= max(code_count - always_compared, 0) }
}
