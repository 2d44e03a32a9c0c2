// The receipts that a gateway keeps out of line, each until the one just before it is confirmed or
// its patience runs out. No route sees them, so they aren't sent, traded or counted in an offer.
import sorted { SortedMap }
import ./protocol { Job, Request, Stamp, TextId }

pub data Kept { job: Job, earlier: TextId }

pub type WaitingRoom {
  pub readonly patience: Duration,
  confirmed: Set<TextId> = Set(),  // The texts that this gateway knows to be confirmed.
  jobs: Map<TextId, Job> = Map(),  // Each is under the receipt that it waits for.
  by_age: SortedMap<Stamp, TextId> = SortedMap.new(),  // The same keys, oldest job first.
  just_confirmed: Deque<TextId> = Deque(),  // Those of the keys whose wait is over.
}
  claim @by_age.is_valid()
  claim every earlier, job in @jobs { @by_age.get(job.stamp()) == earlier }
  claim every entry in @by_age.entries() {
    @jobs.get(entry.value) is some(job) and job.stamp() == entry.key
  }

  claim every earlier in @just_confirmed { @confirmed.has(earlier) }
  claim every method { @patience == old @patience }
  claim every method except [learn_confirmed] { identical(@confirmed, old @confirmed) }

pub spec fn WaitingRoom.copies(self, text: TextId) -> Int {
  @jobs.values().count(job => job.text == text)
}

pub spec fn WaitingRoom.is_true_to(self, request: Request) -> Bool {
  every _, job in @jobs { job.is_true_to(request) }
}

// If the request's text is here, it waits for the right receipt, and since the right time.
pub spec fn WaitingRoom.is_right_about(self, request: Request, at: Duration) -> Bool {
  every earlier, job in @jobs { Kept { job, earlier }.is_right_about(request, at) }
}

pub spec fn Kept.is_right_about(self, request: Request, at: Duration) -> Bool {
  @job.text != request.text or (@job.handed_in == at and request.earlier?.text == @earlier)
}

// Going by what's known here, a request that came `at` that time can't go in line yet.
pub spec fn WaitingRoom.bars(self, request: Request, at: Duration, now: Duration) -> Bool {
  request.earlier is some(earlier) and not @confirmed.has(earlier.text) and now < at + @patience
}

// No receipt here has waited out its patience by this time.
pub spec fn WaitingRoom.is_patient_until(self, time: Duration) -> Bool {
  every _, job in @jobs { time <= job.handed_in + @patience }
}

pub spec fn WaitingRoom.is_empty(self) -> Bool { @jobs.is_empty() }

pub spec fn WaitingRoom.has_same_jobs(self, was: WaitingRoom) -> Bool {
  identical(@jobs, was.jobs) and @patience == was.patience
}

// This has come out of what this was. No text is altered, lost or doubled.
spec fn WaitingRoom.has_lost_just(self, kept: Kept, was: WaitingRoom) -> Bool {
  loses_none = every text: TextId {
    @copies(text) + Int(kept.job.text == text) == was.copies(text)
  }

  alters_none = every earlier, job in @jobs { was.jobs.get(earlier) == job }
  loses_none and alters_none and was.jobs.get(kept.earlier) == kept.job
}

pub fn WaitingRoom.new(patience: Duration) -> WaitingRoom {
  claim result.patience == patience and result.is_empty()
  claim every text: TextId { not result.is_confirmed(text) }

  WaitingRoom { patience }
}

// With no patience nothing waits, so nobody needs to know what's confirmed.
pub fn WaitingRoom.is_in_use(self) -> Bool { @patience > 0s }

pub fn WaitingRoom.is_confirmed(self, text: TextId) -> Bool { @confirmed.has(text) }

pub fn WaitingRoom.texts(self) -> List<TextId> {
  claim every text: TextId { result.count_of(text) == @copies(text) }

  @jobs.map((_, job) => job.text)
}

pub fn WaitingRoom.keep(edit self, take job: Job, earlier: TextId) {
  claim every text: TextId {
    @copies(text) == old @copies(text) + Int((old job).text == text)
  }

  claim every key, kept in @jobs {
    (old @jobs).get(key) == kept or (key == earlier and kept == old job)
  }

  if @by_age.put(job.stamp(), earlier) is not none { panic("a text is handed in only once") }
  if @jobs.put(earlier, job) is not none { panic("only one receipt comes just after another") }
}

pub fn WaitingRoom.learn_confirmed(edit self, text: TextId) {
  claim every other: TextId {
    @is_confirmed(other) == (other == text or old @is_confirmed(other))
  }

  if @confirmed.add(text) and @jobs.has(text) { @just_confirmed.push_back(text) }
}

// Returns when the next receipt runs out of patience.
pub fn WaitingRoom.next_deadline(self) -> Duration? {
  claim if result is some(time) { @is_patient_until(time) } else { @is_empty() }

  oldest = try @by_age.first()
  oldest.key.0 + @patience
}

// Removes a receipt whose wait is over, if there is one.
pub fn WaitingRoom.take_freed(edit self, now: Duration) -> Kept? {
  claim if result is some(kept) {
    @has_lost_just(kept, old self)
      and (@is_confirmed(kept.earlier) or now >= kept.job.handed_in + @patience)
  } else {
    identical(@jobs, old @jobs) and @is_patient_until(now)
  }

  if @just_confirmed.pop_front() is some(earlier) { return @remove(earlier) }
  oldest = try @by_age.first()
  if now < oldest.key.0 + @patience { return none }
  @remove(oldest.value)
}

fn WaitingRoom.remove(edit self, earlier: TextId) -> Kept {
  claim result.earlier == earlier and @has_lost_just(result, old self)

  job = @jobs.swap_remove(earlier) else panic("a receipt is waiting for it")
  _ = @by_age.remove(job.stamp())
  Kept { job, earlier }
}
