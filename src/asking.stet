// Decides in which rounds a gateway with a backlog asks the others for help. Asking all of them in
// every round of an overloaded day would be nearly all of a run's work, and would seldom help.
import ./load { Load }
import ./protocol { Kind }
import ./rounds { backoff_divisor }

// How long another gateway would take to get through its codes, and through all its texts.
data Lines { codes: Duration, all: Duration }

pub type Asking {
  backed_up_at: Duration = 0s,
  asked_at: Duration = 0s,
  shortest: Lines? = none,           // Of those in the offers since then.
  pub readonly is_due: Bool = true,  // Whether it asks in this round.
}

pub fn Asking.new() -> Asking { Asking {} }

pub fn Asking.start_backlog(edit self, now: Duration) { @backed_up_at = now }

pub fn Asking.hear(edit self, offered: Load) {
  lines = Lines { codes: offered.time_to_clear(:code), all: offered.time_to_clear(:receipt) }
  earlier = @shortest else lines
  @shortest = Lines { codes: min(lines.codes, earlier.codes), all: min(lines.all, earlier.all) }
}

// `kind` is the most urgent that's waiting, and `lifetime` the least that any text was given, if
// one expires. It pauses for a small share of that, of its time backed up, and of the others'
// lines.
pub fn Asking.start_round(edit self, kind: Kind, lifetime: Duration?, now: Duration) {
  line = @shortest.map(lines => if kind is :code { lines.codes } else { lines.all }) else 0s
  pause = min(min(line, lifetime else line), now - @backed_up_at) / backoff_divisor
  @is_due = now - @asked_at >= pause
  if @is_due {
    @asked_at = now
    @shortest = none
  }
}
