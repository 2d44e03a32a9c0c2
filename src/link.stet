// A gateway's end of one carrier link. Many attempts can be open on it at once, and share its
// turns.
import sorted { SortedMap }
import ./attempt { Attempt }
import ./backlog { Priority, priority_of }
import ./load { Pace }
import ./pacer { Burst, Pacer, PartsPerMinute }
import ./policy { Policy }
import ./protocol { Ack, AttemptId, Job, LinkId, Part, Sending, TextId, copies_in }
import ./rota { Rota, Share, late_leavers }

// A held attempt, and its place in its gateway's line.
pub data Held { priority: Priority, attempt: AttemptId }

// A link's turns, for judging whether it could take a text on.
pub type Standby { pacer: Pacer, parts_under_way: Int }

// Whether one of the links could send the job in time, if nothing that's waiting went first.
pub fn any_can_finish_after_texts_under_way(links: [Standby], job: Job, now: Duration) -> Bool {
  links.any(link => {
    not job.is_expired(link.pacer.send_time_for(link.parts_under_way + job.parts.size, now))
  })
}

pub type Link {
  pub readonly id: LinkId,
  pub readonly carrier: Text,
  pub readonly pacer: Pacer,
  pub readonly open: Map<Int, Attempt> = Map(),
  pub readonly next_serial: Int = 0,
  // The serials of the attempts that are `:due`, in the order that they'll go. Some may have been
  // closed since.
  queue: Deque<Int> = Deque(),
  slowest_round_trip: Duration = 0s,  // The longest that an acknowledgment has taken.
  heard_at: Duration? = none,
  // A silent link sends no parts, since each would put another text in doubt.
  pub readonly silent_since: Duration? = none,
  // The serials of the attempts that are `:held`, by their place in line. There are none while it
  // answers.
  held: SortedMap<Priority, Int> = SortedMap.new(),
  pub readonly held_parts: Int = 0,  // The parts that it would take to send those afresh.
  // The job of every attempt that it has started, by serial, and every part that it has given out.
  pub readonly started: ProofOnly<List<Job>> = proof_only([]),
  pub readonly log: ProofOnly<List<Sending>> = proof_only([]),
}
  // Every part in the log counted against the rate, and was a true part of an unexpired text.
  claim @pacer.sent == @log.map(sending => sending.at)
  claim every sending in @log {
    sending.part.attempt.link == @id
      and @started.get(sending.part.attempt.serial) is some(job)
      and sending.part.is_from(job)
      and (job.expires is none or (job.expires is some(end) and sending.at < end))
  }

  claim every method except [start] { @started == old @started }
  claim every job in @started { job.carrier == @carrier }
  claim @started.size == @next_serial
  claim every serial, attempt in @open { @started.get(serial) == attempt.job }
  claim every method except [send] { @log == old @log }

  // A link only ever holds texts for its own carrier.
  claim every _, attempt in @open { attempt.job.carrier == @carrier }

  // Only `send` touches the record of what was sent, so nothing can reset it.
  claim every method except [send] { identical(@pacer, old @pacer) }

  claim every serial, _ in @open { serial < @next_serial }
  claim every method { @id == old @id and @carrier == old @carrier }
  claim every method {
    @pacer.rate == old @pacer.rate and @pacer.burst == old @pacer.burst
  }

  // A serial is never used again, and an open attempt never changes its text.
  claim every method { @next_serial >= old @next_serial }
  claim every method {
    every serial, attempt in @open {
      serial >= old @next_serial
        or ((old @open).get(serial) is some(earlier) and earlier.job == attempt.job)
    }
  }

  // Only these methods change which texts it has, and each of them accounts for the change.
  claim every method except [
    start,
    acknowledge,
    remove_expired,
    abandon_stalled,
    abandon,
    remove_where,
  ] {
    every text: TextId { @copies(text) == old @copies(text) }
  }

  // Only an acknowledgment makes it count a part as acknowledged.
  claim every method except [acknowledge] {
    every ack: Ack { old @counts(ack) or not @counts(ack) }
  }

// It goes by this part of an open attempt having reached the phone.
pub spec fn Link.counts(self, ack: Ack) -> Bool {
  @open.get(ack.serial) is some(attempt) and 0 <= ack.index < attempt.acked
}

// The acknowledgment is for the last part of an attempt at this text, and it counts all the others.
pub spec fn Link.is_finished_by(self, ack: Ack, text: TextId) -> Bool {
  @open.get(ack.serial) is some(attempt)
    and attempt.job.text == text
    and ack.index == attempt.acked
    and ack.index == attempt.job.parts.size - 1
}

pub spec fn is_counted(link: Link?, ack: Ack) -> Bool { link is some(known) and known.counts(ack) }

pub spec fn Link.copies(self, text: TextId) -> Int {
  @open.values().count(attempt => attempt.job.text == text)
}

// The link has kept its carrier, rate and burst, and its log has grown by just the parts that
// `sent` has gained. Nothing is sent on a link that isn't there.
pub spec fn has_logged(
  link: Link?,
  sent: [Sending],
  earlier: Link?,
  earlier_sent: [Sending],
) -> Bool {
  current = link else return earlier is none and sent == earlier_sent
  was = earlier else return false
  current.carrier == was.carrier
    and current.pacer.rate == was.pacer.rate
    and current.pacer.burst == was.pacer.burst
    and was.log.is_prefix_of(current.log)
    and sent == earlier_sent + current.log[was.log.size..]
}

pub fn Link.new(id: LinkId, carrier: Str, rate: PartsPerMinute, burst: Burst = 1) -> Link {
  claim result.id == id and result.carrier == carrier
  claim result.pacer.rate == rate and result.pacer.burst == burst
  claim result.log.is_empty() and result.started.is_empty()
  claim every text: TextId { result.copies(text) == 0 }
  claim result.open.is_empty()

  Link { id, carrier, pacer: Pacer.new(rate, burst) }
}

pub fn Link.is_answering(self) -> Bool { @silent_since is none }

pub fn Link.is_free(self, now: Duration) -> Bool { @is_answering() and @pacer.allows(now) }

pub fn Link.is_idle(self) -> Bool { @is_answering() and @open.is_empty() }

pub fn Link.has_part_due(self) -> Bool { not @queue.is_empty() }

pub fn Link.texts(self) -> List<TextId> {
  claim every text: TextId { result.count_of(text) == @copies(text) }

  @open.map((_, attempt) => attempt.job.text)
}

fn Link.parts_under_way(self) -> Int {
  var parts = 0
  for _, attempt in @open {
    if attempt.stage is not :set_aside { parts += attempt.parts_to_send() }
  }

  parts
}

// Returns what each attempt has still to send, in the order that they'll go if no part is lost.
// Those that are set aside come last.
pub fn Link.shares(self, now: Duration) -> List<Share> {
  not_due = @open.filter_map((serial, attempt) => {
    is_set_aside = attempt.stage is :set_aside
    has_more = is_set_aside or (attempt.is_awaited() and attempt.parts_to_send() > 0)
    if has_more { (is_set_aside, attempt.count_at_send, serial) } else { none }
  })

  serials = @queue.map(serial => serial) + not_due.sorted().map(each => each.2)
  serials.filter_map(serial => {
    attempt = try @open.get(serial)
    Share {
      serial,
      parts: attempt.parts_to_send(),
      count_at_expiry: @pacer.most_sent_before(attempt.job.expires, now),
      has_stalled: attempt.has_stalled(),
    }
  })
}

pub fn Link.pace(self, now: Duration) -> Pace {
  Pace {
    free_at: @pacer.next_send_time(now) + @pacer.gap * @parts_under_way(),
    gap: @pacer.gap,
    slowest_round_trip: @slowest_round_trip,
  }
}

pub fn Link.standby(self) -> Standby {
  Standby { pacer: @pacer, parts_under_way: @parts_under_way() }
}

// How long the job's last part would have to wait for its turn, once the first had gone.
fn Link.time_for_turns(self, job: Job, now: Duration) -> Duration {
  @pacer.send_time_for(job.parts.size, now) - @pacer.next_send_time(now)
}

// Whether the job's last part should go out in time even if acknowledgments are slow. If they take
// a gap or more, other texts take the turns that come meanwhile, so the two waits add up.
pub fn Link.has_ample_time(self, job: Job, now: Duration) -> Bool {
  turns = @time_for_turns(job, now)
  round_trips = @slowest_round_trip * (job.parts.size - 1)
  time = if @slowest_round_trip < @pacer.gap {
    max(turns, round_trips)
  } else {
    turns + round_trips
  }

  not job.is_expired(now + time)
}

// Whether the job's last part would go out in time if it had all of the link's turns. Round trips
// don't count, since a link that refused texts after a slow one would never see a quicker one.
pub fn Link.can_finish_alone(self, job: Job, now: Duration) -> Bool {
  not job.is_expired(now + @time_for_turns(job, now))
}

pub fn Link.start(edit self, take job: Job) {
  proved require job.carrier == @carrier
  claim @started == old @started + [old job]
  claim every text: TextId {
    @copies(text) == old @copies(text) + Int((old job).text == text)
  }

  @started = proof_only(@started + [job])
  @open[@next_serial] = Attempt { job }
  @queue.push_back(@next_serial)
  @next_serial += 1
}

// Returns the next part to put on the wire, if one is due and the rate allows it. No other function
// makes a Part.
pub fn Link.send(edit self, now: Duration) -> Part? {
  // Every part counts against the rate.
  claim @pacer.sent == if result is none { old @pacer.sent } else { old @pacer.sent + [now] }
  claim @log == if result is some(part) { old @log + [Sending { at: now, part }] } else { old @log }

  // The part is from an attempt that was already open, so an abandoned one never comes back.
  claim if result is some(part) { (old @open).has(part.attempt.serial) }

  // The part belongs to one of this link's attempts, whose text is for this link's carrier and
  // hasn't expired.
  claim if result is some(part) {
    part.attempt.link == @id
      and @open.get(part.attempt.serial) is some(attempt)
      and attempt.job.carrier == @carrier
      and (attempt.job.expires is none or (attempt.job.expires is some(end) and now < end))
      and part.text == attempt.job.text
      and part.phone == attempt.job.phone
      and part.count == attempt.job.parts.size
      and part.content == attempt.job.parts[part.index]
      and (attempt.may_have_arrived or part.index < part.count - 1)
  }

  if not @is_free(now) { return none }

  while @queue.pop_front() is some(serial) {
    edit attempt = @open.get(serial) else continue
    if attempt.job.is_expired(now) {
      attempt.stage = :expired
      continue
    }

    // A stall may have cost it the time that it needed. Any more of its parts would then be wasted,
    // so its turns go to other texts. It stays open, in case another link can take it.
    if attempt.has_stalled()
        and attempt.job.is_expired(@pacer.send_time_for(attempt.parts_to_send(), now)) {
      attempt.stage = :set_aside
      continue
    }

    @pacer.record(now)
    attempt.mark_sent(@pacer.sent_count, now)
    part = Part {
      attempt: AttemptId { link: @id, serial },
      text: attempt.job.text,
      phone: attempt.job.phone,
      index: attempt.acked,
      count: attempt.job.parts.size,
      content: attempt.job.parts[attempt.acked],
    }

    @log = proof_only(@log + [Sending { at: now, part }])
    return part
  }

  none
}

// Returns the job if that was its last part. An acknowledgment may be repeated or late.
pub fn Link.acknowledge(edit self, ack: Ack, now: Duration) -> Job? {
  claim if result is some(job) {
    @started.get(ack.serial) == job and ack.index == job.parts.size - 1
  }

  claim if result is some(job) { (old self).is_finished_by(ack, job.text) }
  claim every other: Ack { other == ack or old @counts(other) or not @counts(other) }
  claim every text: TextId {
    @copies(text) + Int(result?.text == text) == old @copies(text)
  }

  edit attempt = try @open.get(ack.serial)
  if ack.index != attempt.acked { return none }
  if attempt.stage is :awaited(sent_at) {
    @slowest_round_trip = max(@slowest_round_trip, now - sent_at)
  }

  if attempt.acked + 1 == attempt.job.parts.size { return (try @open.swap_remove(ack.serial)).job }

  attempt.acked += 1
  if attempt.stage is :awaited(_) | :set_aside {
    attempt.stage = :due
    @queue.push_back(ack.serial)
  }

  none
}

// Any word from the carrier shows that the link works, so its held attempts carry on.
pub fn Link.hear(edit self, now: Duration) {
  @heard_at = now
  if @is_answering() { return }
  @silent_since = none
  for _, edit attempt in @open { attempt.end_silence() }
  @held.clear()
  @held_parts = 0
}

// Thousands of attempts may be held for hours, so each step of a round skips a link that has no
// others. A held attempt can't expire, be stranded or go back in line, and its timeout can wait,
// since a silent link repeats nothing.
fn Link.is_all_held(self) -> Bool { @held.size == @open.size }

// Makes each unacknowledged part that has had its time due again. It stays in the same attempt, so
// a phone that has it already will ignore it. If nothing at all has been heard since such a part
// went out, the link falls silent.
pub fn Link.time_out(edit self, now: Duration, ack_timeout: Duration) {
  if @is_all_held() { return }
  var lost = List<Int>(), is_unheard = false
  for serial, edit attempt in @open {
    :awaited(sent_at) = attempt.stage else continue
    if now - sent_at < ack_timeout { continue }

    attempt.stage = :due
    @queue.push_back(serial)
    lost.push(serial)
    has_heard_since = @heard_at is some(heard) and heard > sent_at
    if not has_heard_since { is_unheard = true }
  }

  if is_unheard and @is_answering() {
    @silent_since = now
    for _, edit attempt in @open { attempt.stall(:silenced(since: now)) }
  } else {
    for serial in lost { @open[serial].stall(:delayed(since: now)) }
  }
}

// An attempt whose part is still awaiting its acknowledgment stays, since that part went in time.
pub fn Link.remove_expired(edit self, now: Duration) -> List<Job> {
  claim every job in result { job.is_expired(now) and @started.has(job) }
  claim every text: TextId { @copies(text) + copies_in(result, text) == old @copies(text) }

  if @is_all_held() { return [] }
  @remove_where(attempt => not attempt.is_awaited() and attempt.job.is_expired(now))
}

// Gives up the overdue attempts, except those that are worth holding. Unlike `abandon`, this keeps
// the rest in their order, which is the order in which their parts time out and are repeated.
pub fn Link.abandon_stalled(
  edit self,
  policy: Policy,
  others_can_finish: fn(Job) -> Bool,
  now: Duration,
) -> List<Job> {
  // These jobs go back in their gateway's line, so none is a receipt that may have arrived and that
  // never expires.
  claim every serial, attempt in old @open {
    if attempt.job.kind is :receipt and attempt.job.expires is none {
      if attempt.may_have_arrived or attempt.job.was_held { @open.get(serial) == attempt }
    }
  }

  claim every job in result { job.carrier == @carrier and @started.has(job) }
  claim every text: TextId { @copies(text) + copies_in(result, text) == old @copies(text) }

  since = @silent_since else return []
  if @is_all_held() { return [] }
  @remove_where(attempt => {
    not attempt.is_worth_holding() and attempt.is_overdue(policy, others_can_finish, since, now)
  })
}

// Puts the other overdue attempts in line for other links, and leaves them open.
pub fn Link.hold_stalled(
  edit self,
  policy: Policy,
  others_can_finish: fn(Job) -> Bool,
  now: Duration,
) {
  since = @silent_since else return
  if @is_all_held() { return }
  for serial, edit attempt in @open {
    if attempt.is_held() or not attempt.is_worth_holding() { continue }
    if not attempt.is_overdue(policy, others_can_finish, since, now) { continue }

    attempt.standing = :held
    _ = @held.put(priority_of(attempt.job), serial)
    @held_parts += attempt.job.parts.size
  }
}

// Returns the held attempt that's next in line, after this priority if there is one.
pub fn Link.next_held(self, after: Priority?) -> Held? {
  var rest = if after is some(last) { @held.iter().greater_than(last) } else { @held.iter() }
  entry = try rest.next()
  Held { priority: entry.key, attempt: AttemptId { link: @id, serial: entry.value } }
}

// Whether it has a text that's stranded, or that's waiting for it to answer.
pub fn Link.has_stalled_text(self, now: Duration) -> Bool {
  if not @is_answering() { return not @open.is_empty() }

  // Usually none is at risk, and then there's no need to work out a rota.
  @open.any((_, attempt) => attempt.at_risk_since() is not none)
    and Rota.new(@pacer.sent_count, @shares(now)).late.any(late => @open[late.serial].has_stalled())
}

// Returns the serials of the stranded attempts that would be overdue if the link had stayed silent.
pub fn Link.stranded(
  self,
  policy: Policy,
  others_can_finish: fn(Job) -> Bool,
  now: Duration,
) -> Set<Int> {
  // They're all for texts that expire, so none is a receipt that should be held.
  claim every serial in result {
    @open.get(serial) is some(attempt) and attempt.job.expires is not none
  }

  if @is_all_held() { return Set() }
  var overdue = Set<Int>()
  for serial, attempt in @open {
    since = attempt.at_risk_since() else continue
    if attempt.is_overdue(policy, others_can_finish, since, now) { overdue.add(serial) }
  }

  if overdue.is_empty() { return Set() }
  late_leavers(@pacer.sent_count, @shares(now), overdue)
}

// Gives up an open attempt.
pub fn Link.abandon(edit self, serial: Int) -> Job {
  claim result.carrier == @carrier and @started.has(result)
  claim every text: TextId {
    @copies(text) + Int(result.text == text) == old @copies(text)
  }

  attempt = @open.swap_remove(serial) else panic("the attempt is open")
  if attempt.is_held() {
    _ = @held.remove(priority_of(attempt.job))
    @held_parts -= attempt.job.parts.size
  }

  attempt.job
}

fn Link.remove_where(edit self, is_chosen: fn(Attempt) -> Bool) -> List<Job> {
  claim every job in result {
    any _, attempt in old @open { attempt.job == job and is_chosen(attempt) }
  }

  claim every serial, attempt in old @open { is_chosen(attempt) or @open.get(serial) == attempt }
  claim every job in result { job.carrier == @carrier and @started.has(job) }
  claim every text: TextId { @copies(text) + copies_in(result, text) == old @copies(text) }

  jobs = @open.filter_map((_, attempt) => if is_chosen(attempt) { attempt.job } else { none })
  prove every text: TextId {
    copies_in(jobs, text)
      == @open.entry_list().count(entry => is_chosen(entry.value) and entry.value.job.text == text)
  }

  @open.retain((_, attempt) => not is_chosen(attempt))
  jobs
}
