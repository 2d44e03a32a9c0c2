// How far down their lines two gateways compare their codes. The one that asks decides.
import ./backlog { Priority }

pub const always_compared = 100

// The front of a line, and any further codes up to this priority.
pub data Reach { through: Priority? = none }

pub fn Reach.covers(self, position: Int, priority: Priority) -> Bool {
  position < always_compared or (@through is some(last) and priority <= last)
}
