// The receipts that a gateway keeps out of line, each until the one just before it is confirmed or
// its patience runs out. No route sees them, so they aren't sent, traded or counted in an offer.
import sorted { SortedMap }
import ./protocol { Job, TextId }

pub data Kept { job: Job, earlier: TextId }

pub type WaitingRoom {
  pub readonly patience: Duration,
  confirmed: Set<TextId> = Set(),  // The texts that this gateway knows to be confirmed.
  jobs: Map<TextId, Job> = Map(),  // Each is under the receipt that it waits for.
  by_age: SortedMap<(Duration, Int), TextId> = SortedMap.new(),  // The same keys, oldest job first.
  awaited: Deque<TextId> = Deque(),  // Those of the keys that have just been confirmed.
}

fn age_of(job: Job) -> (Duration, Int) { (job.handed_in, Int(job.text)) }

pub fn WaitingRoom.new(patience: Duration) -> WaitingRoom { WaitingRoom { patience } }

// With no patience nothing waits, so nobody needs to know what's confirmed.
pub fn WaitingRoom.is_in_use(self) -> Bool { @patience > 0s }

pub fn WaitingRoom.is_confirmed(self, text: TextId) -> Bool { @confirmed.has(text) }

pub fn WaitingRoom.texts(self) -> List<TextId> { @jobs.map((_, job) => job.text) }

pub fn WaitingRoom.keep(edit self, take job: Job, earlier: TextId) {
  if @by_age.put(age_of(job), earlier) is not none { panic("a text is handed in only once") }
  if @jobs.put(earlier, job) is not none { panic("only one receipt comes just after another") }
}

pub fn WaitingRoom.learn_confirmed(edit self, text: TextId) {
  if @confirmed.add(text) and @jobs.has(text) { @awaited.push_back(text) }
}

// Returns when the next receipt runs out of patience.
pub fn WaitingRoom.next_deadline(self) -> Duration? {
  oldest = try @by_age.first()
  oldest.key.0 + @patience
}

// Removes a receipt whose wait is over, if there is one.
pub fn WaitingRoom.take_freed(edit self, now: Duration) -> Kept? {
  if @awaited.pop_front() is some(earlier) { return @remove(earlier) }
  oldest = try @by_age.first()
  if now < oldest.key.0 + @patience { return none }
  @remove(oldest.value)
}

fn WaitingRoom.remove(edit self, earlier: TextId) -> Kept {
  job = @jobs.swap_remove(earlier) else panic("a receipt is waiting for it")
  _ = @by_age.remove(age_of(job))
  Kept { job, earlier }
}
