// How far down their lines two gateways compare their codes. Short lines are compared whole in
// every round. Doing that with long ones would make a run take quadratic time.
import ./backlog { Backlog, Priority }

const always_compared = 100

// Each round, and each code that comes in, pays for comparing this many more.
const earned = 20

// The front of a line, and any further codes up to this priority.
pub data Reach { through: Priority? = none }

pub fn Reach.covers(self, position: Int, priority: Priority) -> Bool {
  position < always_compared or (@through is some(last) and priority <= last)
}

// Rounds reach to the end of the line for as long as they're paid for, so they do after a burst of
// codes, and then from time to time.
pub type Allowance { balance: Int = 0, pub readonly reach: Reach = Reach {} }

pub fn Allowance.new() -> Allowance { Allowance {} }

pub fn Allowance.earn(edit self) { @balance += earned }

pub fn Allowance.start_round(edit self, codes: Backlog) {
  @earn()
  @reach = Reach { through: if @balance > 0 { codes.last_priority() } else { none } }
  @pay(@reach, codes.size())
}

// Pays for comparing a line of this length, here or at another gateway.
pub fn Allowance.pay(edit self, reach: Reach, code_count: Int) {
  if reach.through is not none { @balance -= max(code_count - always_compared, 0) }
}
