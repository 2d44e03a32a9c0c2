// The texts of one kind, for one carrier, that no link has started on.
import sorted { Iter, SortedMap }
import ./census { Census }
import ./protocol { Job, Request, Stamp, TextId, all_true_to, copies_in }

// A job's place in line, where the least goes first. That's the soonest to expire, with those that
// never expire last, and then the oldest.
pub type Priority = (Bool, Duration, Stamp)

pub fn priority_of(job: Job) -> Priority { (job.expires is none, job.expires else 0s, job.stamp()) }

// As much of a waiting job as it takes to plan around it.
pub data Waiting { priority: Priority, part_count: Int, expires: Duration? }

pub fn waiting_for(job: Job) -> Waiting {
  Waiting { priority: priority_of(job), part_count: job.parts.size, expires: job.expires }
}

pub fn Waiting.is_in_time(self, start: Duration, part_time: Duration) -> Bool {
  end = @expires else return true
  start + part_time * (@part_count - 1) < end
}

pub type Backlog {
  pub readonly carrier: Text,
  pub readonly part_count: Int = 0,
  jobs: SortedMap<Priority, Job> = SortedMap.new(),
  sizes: Census = Census.new(),
  lifetimes: Census = Census.new(),  // In microseconds, of the jobs that expire.
}
  claim @jobs.is_valid()
  claim every entry in @jobs.entries() { entry.value.carrier == @carrier }
  claim every method { @carrier == old @carrier }

pub spec fn Backlog.copies(self, text: TextId) -> Int {
  @jobs.entries().count(entry => entry.value.text == text)
}

pub spec fn Backlog.is_true_to(self, request: Request) -> Bool {
  every entry in @jobs.entries() { entry.value.is_true_to(request) }
}

// These jobs have come out of what this was. No text is altered, lost or doubled.
pub spec fn Backlog.has_lost_all_of(self, taken: [Job], was: Backlog) -> Bool {
  alters_none = every request: Request {
    if was.is_true_to(request) { @is_true_to(request) and all_true_to(taken, request) }
  }

  loses_none = every text: TextId { @copies(text) + copies_in(taken, text) == was.copies(text) }
  keeps_carrier = @carrier == was.carrier and every job in taken { job.carrier == @carrier }
  alters_none and loses_none and keeps_carrier
}

pub spec fn Backlog.has_lost_just(self, taken: Job?, was: Backlog) -> Bool {
  job = taken else return @has_lost_all_of([], was)
  @has_lost_all_of([job], was)
}

pub fn Backlog.new(carrier: Str) -> Backlog {
  claim result.carrier == carrier
  claim every text: TextId { result.copies(text) == 0 }
  claim every request: Request { result.is_true_to(request) }

  Backlog { carrier }
}

pub fn Backlog.is_empty(self) -> Bool { @jobs.is_empty() }

pub fn Backlog.texts(self) -> List<TextId> {
  claim every text: TextId { result.count_of(text) == @copies(text) }

  @jobs.iter().map((_, job) => job.text)
}

pub fn Backlog.size(self) -> Int { @jobs.size }

pub fn Backlog.last_priority(self) -> Priority? { @jobs.last()?.key }

// Returns the fewest parts that any job has, and the latest that any expires.
pub fn Backlog.best_case(self) -> (Int, Duration?)? {
  (try @sizes.least(), (try @jobs.last()).value.expires)
}

pub fn Backlog.shortest_lifetime(self) -> Duration? { (try @lifetimes.least()) * 1us }

// Lists the jobs from the most urgent, while `is_wanted` accepts their position and priority.
pub fn Backlog.front(self, is_wanted: fn(Int, Priority) -> Bool) -> List<Waiting> {
  var front = List<Waiting>()
  for entry in @jobs.iter() {
    if not is_wanted(front.size, entry.key) { break }
    front.push(waiting_for(entry.value))
  }

  front
}

pub fn Backlog.add(edit self, take job: Job) {
  proved require job.carrier == @carrier
  claim every request: Request {
    if old @is_true_to(request) and (old job).is_true_to(request) { @is_true_to(request) }
  }

  claim every text: TextId {
    @copies(text) == old @copies(text) + Int((old job).text == text)
  }

  @part_count += job.parts.size
  @sizes.add(job.parts.size)
  if job.expires is some(end) { @lifetimes.add((end - job.handed_in).micros()) }
  priority = priority_of(job)
  if @jobs.put(priority, job) is not none { panic("a text is in only one place at a time") }
}

// Removes the most urgent job of those that suit.
pub fn Backlog.take_first(edit self, suits: fn(Job) -> Bool) -> Job? {
  claim @has_lost_just(result, old self)

  @remove(try find_first(@jobs.iter(), suits))
}

// The same, of those that go before a job with this priority.
pub fn Backlog.take_first_before(edit self, priority: Priority, suits: fn(Job) -> Bool) -> Job? {
  claim @has_lost_just(result, old self)

  @remove(try find_first(@jobs.iter().less_than(priority), suits))
}

// Removes the least urgent job of those that suit.
pub fn Backlog.take_last(edit self, suits: fn(Job) -> Bool) -> Job? {
  claim @has_lost_just(result, old self)

  @remove(try find_first(@jobs.iter().descending(), suits))
}

pub type Verdict = suits | keep_looking | stop_looking

// Goes through the jobs from the most urgent until it's stopped, and removes those that suit.
pub fn Backlog.take_from_start(edit self, judge: fn(Job) -> Verdict) -> List<Job> {
  claim @has_lost_all_of(result, old self)

  @remove_all(find_chosen(@jobs.iter(), judge))
}

// The same, from the least urgent.
pub fn Backlog.take_from_end(edit self, judge: fn(Job) -> Verdict) -> List<Job> {
  claim @has_lost_all_of(result, old self)

  @remove_all(find_chosen(@jobs.iter().descending(), judge))
}

pub fn Backlog.remove_expired(edit self, now: Duration) -> List<Job> {
  claim every job in result { job.is_expired(now) }
  claim every request: Request {
    if old @is_true_to(request) { @is_true_to(request) and all_true_to(result, request) }
  }

  claim every text: TextId { @copies(text) + copies_in(result, text) == old @copies(text) }

  var expired = List<Job>()
  while @jobs.first() is some(entry) and entry.value.is_expired(now) {
    expired.push(@remove(entry.key))
  }

  expired
}

fn find_first(entries: Iter<Priority, Job>, suits: fn(Job) -> Bool) -> Priority? {
  for entry in copy entries {
    if suits(entry.value) { return entry.key }
  }

  none
}

fn find_chosen(entries: Iter<Priority, Job>, judge: fn(Job) -> Verdict) -> List<Priority> {
  var priorities = List<Priority>()
  for entry in copy entries {
    match judge(entry.value) {
      :suits => priorities.push(entry.key)
      :keep_looking => {}
      :stop_looking => break
    }
  }

  priorities
}

fn Backlog.remove_all(edit self, priorities: [Priority]) -> List<Job> {
  claim @has_lost_all_of(result, old self)

  var taken = List<Job>()
  for priority in priorities { taken.push(@remove(priority)) }

  taken
}

fn Backlog.remove(edit self, priority: Priority) -> Job {
  claim result.carrier == @carrier
  claim every request: Request {
    if old @is_true_to(request) { @is_true_to(request) and result.is_true_to(request) }
  }

  claim (old @jobs).get(priority) == result
  claim every text: TextId {
    @copies(text) + Int(result.text == text) == old @copies(text)
  }

  job = @jobs.remove(priority) else panic("the job was just found")
  @part_count -= job.parts.size
  @sizes.remove(job.parts.size)
  if job.expires is some(end) { @lifetimes.remove((end - job.handed_in).micros()) }
  job
}
