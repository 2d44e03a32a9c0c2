// All that one gateway has for one carrier: the waiting texts, and the links that share them. There
// may be no links.
import ./asking { Asking }
import ./backlog { Backlog, Priority, Verdict }
import ./lane { Choice, Lane }
import ./link { Held, Link, Standby, has_logged, is_counted }
import ./load { Load, Offer, judge_move }
import ./opening { Opening }
import ./pacer { Burst, PartsPerMinute }
import ./policy { Policy, restarted }
import ./protocol {
  Ack, AttemptId, Job, Kind, LinkId, Note, Output, Request, TextId, adds_only_remarks, all_true_to,
  confirms, confirms_no_more, copies_in, endings_in, heard_on, messages_in, no_early_expiry,
  sendings_in,
}
import ./reach { Reach }
import ./rescue { Rescue }

part route_restarts, route_rules

// A line of more texts than this isn't handed over for a moment's silence, only to be handed back.
// Its link is expected to answer again, after this many times as long as it has been silent.
const long_line = 100
const silence_factor = 100

pub type Route {
  pub readonly carrier: Text,
  pub readonly lanes: Map<LinkId, Lane> = Map(),
  codes: Backlog,
  receipts: Backlog,
  asking: Asking = Asking.new(),
  // When a text last came or went, a part was sent, or anything was noted. A probe doesn't count,
  // so rounds slow down while a link stays silent.
  pub readonly last_activity: Duration = 0s,
}
  // Texts wait only for links to their own carrier.
  claim @codes.carrier == @carrier and @receipts.carrier == @carrier
  claim every id, lane in @lanes { lane.link.id == id and lane.link.carrier == @carrier }
  claim every method { @carrier == old @carrier }

pub fn Route.new(carrier: Str) -> Route {
  claim result.carrier == carrier and result.lanes.is_empty()
  claim every text: TextId { result.copies(text) == 0 }
  claim every request: Request { result.is_true_to(request) }

  Route { carrier, codes: Backlog.new(carrier), receipts: Backlog.new(carrier) }
}

pub fn Route.add_link(edit self, id: LinkId, rate: PartsPerMinute, burst: Burst) {
  proved require not @lanes.has(id)
  claim every text: TextId { @copies(text) == old @copies(text) }
  claim every request: Request { @is_true_to(request) == old @is_true_to(request) }

  @lanes[id] = Lane.new(Link.new(id, @carrier, rate, burst))
}

pub fn Route.add(edit self, take job: Job, now: Duration) {
  proved require job.carrier == @carrier
  claim every request: Request {
    if old @is_true_to(request) and (old job).is_true_to(request) { @is_true_to(request) }
  }

  claim every id: LinkId { identical(@link(id), old @link(id)) }
  claim every text: TextId {
    @copies(text) == old @copies(text) + Int((old job).text == text)
  }

  for _, edit lane in @lanes {
    if lane.is_stumped and lane.link.can_finish_alone(job, now) { lane.is_stumped = false }
  }

  @last_activity = now
  if not @has_backlog() { @asking.start_backlog(now) }
  match job.kind {
    :code => {
      @codes.add(job)
      @asking.count_new_code()
    }
    :receipt => @receipts.add(job)
  }
}

fn Route.note(edit self, note: Note, now: Duration, edit out: List<Output>) {
  out.push(:note(note))
  @last_activity = now
}

fn Route.has_backlog(self) -> Bool { not (@codes.is_empty() and @receipts.is_empty()) }

fn Route.has_held_receipt(self) -> Bool { @lanes.any((_, lane) => lane.link.held_parts > 0) }

fn Route.has_answering_link(self) -> Bool { @lanes.any((_, lane) => lane.link.is_answering()) }

fn Route.has_stalled_text(self, now: Duration) -> Bool {
  @lanes.any((_, lane) => lane.link.has_stalled_text(now))
}

pub fn Route.is_idle(self) -> Bool {
  not @has_backlog() and @lanes.all((_, lane) => lane.link.is_idle())
}

pub fn Route.texts(self) -> List<TextId> {
  claim every text: TextId { result.count_of(text) == @copies(text) }

  var texts = @codes.texts() + @receipts.texts()
  for _, lane in @lanes { texts.append(lane.link.texts()) }

  texts
}

// Gives each link in turn as many parts as it's free to send.
pub fn Route.send(edit self, now: Duration, edit out: List<Output>) {
  claim @keeps_rules(out, old self, old out, now, moved: [])

  @expire_backlog(now, edit out)
  for id in @lanes.keys() {
    invariant @keeps_rules(out, old self, old out, now, moved: [])

    while @lanes[id].link.is_free(now) {
      if not @send_part(id, now, edit out) { break }
    }
  }
}

// Returns whether there was one for this free link. A text that's under way comes first, so that
// its parts stay close together. Then codes come before receipts.
fn Route.send_part(edit self, id: LinkId, now: Duration, edit out: List<Output>) -> Bool {
  claim @keeps_rules(out, old self, old out, now, moved: [])

  if @send_due_part(id, now, edit out) { return true }

  // Stating the rules after each step keeps the proof quick.
  prove @keeps_rules(out, old self, old out, now, moved: [])
  if not @start_job(id, now, edit out) { return false }
  prove @keeps_rules(out, old self, old out, now, moved: [])
  if not @send_due_part(id, now, edit out) {
    panic("a free link sends the text that it just started")
  }

  true
}

// Returns whether the link had one.
fn Route.send_due_part(edit self, id: LinkId, now: Duration, edit out: List<Output>) -> Bool {
  claim @keeps_rules(out, old self, old out, now, moved: [])

  part = @lanes[id].link.send(now) else return false
  out.push(:part(id, part))
  @last_activity = now
  true
}

// Returns whether there was one that the link could start.
fn Route.start_job(edit self, id: LinkId, now: Duration, edit out: List<Output>) -> Bool {
  claim @keeps_rules(out, old self, old out, now, moved: [])

  if @lanes[id].is_stumped { return false }
  choice = @take_job_for(id, now, edit out)
  if choice is :none_in_time { @lanes[id].is_stumped = true }
  :job(job) = take choice else return false
  @lanes[id].start(job, now)
  true
}

// Removes the job that a free link should start now. A held receipt has its place in line among the
// others, and this is when it's given up.
fn Route.take_job_for(edit self, id: LinkId, now: Duration, edit out: List<Output>) -> Choice {
  claim if result is :job(job) {
    job.carrier == @carrier and @keeps_rules(out, old self, old out, now, moved: [job])
  } else {
    @keeps_rules(out, old self, old out, now, moved: [])
  }

  of_codes = @lanes[id].take_next(edit @codes, now)
  if of_codes is :job(_) { return of_codes }

  next_held = @next_held(after: none)
  if next_held is some(held) and @lanes[id].weigh(@held_job(held), now) is :no_objection {
    earlier = @lanes[id].take_before(held.priority, edit @receipts, now)
    return :job(earlier else @give_up(held.attempt, now, edit out))
  }

  of_receipts = @lanes[id].take_next(edit @receipts, now)
  was_any_crowded_out = of_codes is :crowded_out or next_held is not none
  if of_receipts is :none_in_time and was_any_crowded_out { :crowded_out } else { of_receipts }
}

fn Route.held_job(self, held: Held) -> read Job {
  @lanes[held.attempt.link].link.open[held.attempt.serial].job
}

fn Route.next_held(self, after: Priority?) -> Held? {
  @lanes.filter_map((_, lane) => lane.link.next_held(after)).min_by(held => held.priority)
}

// Returns when a link that's waiting for its turn may next send.
pub fn Route.next_send_time(self, now: Duration) -> Duration? {
  @lanes
    .filter_map((_, lane) => {
      link = lane.link
      time = link.pacer.next_send_time(now)
      has_work = link.has_part_due() or @has_backlog() or @has_held_receipt()
      if time > now and has_work and link.is_answering() { time } else { none }
    })
    .min()
}

// Takes in an acknowledgment, or with none, the answer to a probe.
pub fn Route.hear(edit self, id: LinkId, ack: Ack?, now: Duration, edit out: List<Output>) {
  claim @keeps_texts(out, old self, old out, now, moved: [])
  claim @goes_by(heard_on(id, ack), out, old self, old out)

  if not @lanes[id].link.is_answering() { @note(:answering(id), now, edit out) }
  edit link = @lanes[id].link
  link.hear(now)
  if ack is some(given) and link.acknowledge(given, now) is some(job) {
    @note(:confirmed(job.text), now, edit out)
  }
}

// Does the work that's driven by time.
pub fn Route.review(edit self, policy: Policy, now: Duration, edit out: List<Output>) {
  claim @keeps_rules(out, old self, old out, now, moved: [])

  for id in @lanes.keys() {
    invariant @keeps_rules(out, old self, old out, now, moved: [])

    @review_link(id, policy, now, edit out)
  }

  if @has_stalled_text(now) { @restart_here(policy, now, edit out) }
  is_urgent = not @has_answering_link() or @has_stalled_text(now)
  @asking.start_round(@codes, @receipts, is_urgent, now)
}

fn Route.review_link(edit self, id: LinkId, policy: Policy, now: Duration, edit out: List<Output>) {
  claim @keeps_rules(out, old self, old out, now, moved: [])

  was_answering = @lanes[id].link.is_answering()
  @lanes[id].link.time_out(now, policy.ack_timeout)
  if not @lanes[id].link.is_answering() {
    if was_answering { @note(:silent(id), now, edit out) }
    out.push(:probe(id))
  }

  prove @keeps_rules(out, old self, old out, now, moved: [])
  @note_expired(@lanes[id].link.remove_expired(now), now, edit out)
}

fn any_can_finish(links: [Standby], job: Job, now: Duration) -> Bool {
  links.any(link => link.can_finish_after_texts_under_way(job, now))
}

// Returns what to ask the other gateways in this round, if anything.
pub fn Route.help_wanted(self, now: Duration) -> Reach? {
  reach = try @asking.reach
  if @has_backlog() or @has_stalled_text(now) { reach } else { none }
}

pub fn Route.offer(self, reach: Reach, now: Duration) -> Offer? {
  // A gateway offers to take work just when it has a working link to that carrier.
  claim (result is not none) == any _, lane in @lanes {
    lane.link.carrier == @carrier and lane.link.silent_since is none
  }

  if not @has_answering_link() { return none }

  // Texts that no link here will start are in nobody's way.
  load = @load(now)
  if @lanes.all((_, lane) => lane.is_stumped or not lane.link.is_answering()) {
    idle = Load { ..load, code_parts: 0, receipt_parts: 0 }
    return Offer { load: idle, reach, codes: Frozen.of([]) }
  }

  codes = @codes.front((position, priority) => reach.covers(position, priority))
  Offer { load, reach, has_more_codes: codes.size < @codes.size(), codes: Frozen.of(codes) }
}

fn Route.load(self, now: Duration) -> Load {
  links = @lanes.filter_map((_, lane) => {
    if lane.link.is_answering() { lane.link.pace(now) } else { none }
  })

  Load {
    measured_at: now,
    links,
    code_parts: @codes.part_count,
    receipt_parts: @receipts.part_count + @lanes.map((_, lane) => lane.link.held_parts).sum(),
  }
}

// Returns when this gateway expects the link to be working, unless it's not worth waiting for.
fn Route.working_at(self, link: Link, now: Duration) -> Duration? {
  since = link.silent_since else return now
  if @codes.size() + @receipts.size() <= long_line { return none }
  wait = (now - since) * silence_factor
  if wait < link.pacer.gap * (@codes.part_count + @receipts.part_count) { now + wait } else { none }
}

// The load that it goes by when it gives work away.
fn Route.expected_load(self, now: Duration) -> Load {
  links = @lanes.filter_map((_, lane) => lane.link.pace(try @working_at(lane.link, now)))
  Load { ..@load(now), links }
}

// Removes the jobs that should go to the gateway that made this offer.
pub fn Route.give_away(
  edit self,
  offer: Offer,
  giver_count: Int,
  policy: Policy,
  now: Duration,
  edit out: List<Output>,
) -> List<Job> {
  claim every job in result { job.carrier == @carrier }
  claim @keeps_rules(out, old self, old out, now, moved: result)

  @asking.hear(offer)
  @expire_backlog(now, edit out)
  stranded = @restart_for_offer(offer.load, policy, now, edit out)
  prove @keeps_rules(out, old self, old out, now, moved: stranded)
  jobs = stranded + @take_for_offer(offer, stranded, giver_count, now, edit out)
  prove @keeps_rules(out, old self, old out, now, moved: jobs)
  if not jobs.is_empty() { @last_activity = now }
  jobs
}

// Removes the codes that only the other gateway could send in time, and then the jobs that it would
// send sooner. Held receipts only go if it could start them almost at once. `given` are the
// jobs that are going there already.
//
// Other gateways may be acting on the same offer, so for those that can wait, each job that's given
// counts once for each possible giver. Otherwise they would all swamp the idlest one, which would
// hand the work back.
fn Route.take_for_offer(
  edit self,
  offer: Offer,
  given: [Job],
  giver_count: Int,
  now: Duration,
  edit out: List<Output>,
) -> List<Job> {
  claim every job in result { job.carrier == @carrier }
  claim @keeps_rules(out, old self, old out, now, moved: result)

  links = @lanes.filter_map((_, lane) => @working_at(lane.link, now).map(_ => lane.link.standby()))
  var rescue = Rescue.new(@expected_load(now), offer)
  rescued = @codes.take_from_start(job => rescue.judge(job, any_can_finish(links, job, now)))

  var here = @expected_load(now), there = offer.load
  for job in given + rescued { there.add(job, giver_count) }
  codes = take_for_trade(edit @codes, edit here, edit there, giver_count, (job, verdict) => {
    rescue.amend(job, verdict)
  })

  receipts =
    take_for_trade(edit @receipts, edit here, edit there, giver_count, (_, verdict) => verdict)
  if not @has_held_receipt() { return rescued + codes + receipts }

  opening = Opening.new(here, offer.load, given + rescued + codes, receipts)
  rescued + codes + receipts + @release_for(opening, now, edit out)
}

fn Route.release_for(
  edit self,
  take opening: Opening,
  now: Duration,
  edit out: List<Output>,
) -> List<Job> {
  claim every job in result { job.carrier == @carrier }
  claim @keeps_rules(out, old self, old out, now, moved: result)

  var jobs = List<Job>(), last: Priority? = none
  while @next_held(after: last) is some(held) {
    invariant @keeps_rules(out, old self, old out, now, moved: jobs)

    last = held.priority
    match opening.judge(@held_job(held)) {
      :suits => jobs.push(@give_up(held.attempt, now, edit out))
      :keep_looking => {}
      :stop_looking => break
    }
  }

  jobs
}

fn take_for_trade(
  edit backlog: Backlog,
  edit here: Load,
  edit there: Load,
  giver_count: Int,
  amend: fn(Job, Verdict) -> Verdict,
) -> List<Job> {
  claim backlog.has_lost_all_of(result, old backlog)

  var parts_behind = 0
  backlog.take_from_end(job => {
    verdict = amend(job, judge_move(job, here, there, parts_behind))
    if verdict is :suits {
      here.remove(job)
      there.add(job, giver_count)
    } else {
      parts_behind += job.parts.size
    }

    verdict
  })
}

fn Route.expire_backlog(edit self, now: Duration, edit out: List<Output>) {
  claim @keeps_rules(out, old self, old out, now, moved: [])

  @note_expired(@codes.remove_expired(now), now, edit out)
  @note_expired(@receipts.remove_expired(now), now, edit out)
}

fn Route.note_expired(edit self, jobs: [Job], now: Duration, edit out: List<Output>) {
  proved require every job in jobs { job.is_expired(now) }
  claim every text: TextId {
    endings_in(out, text) == endings_in(old out, text) + copies_in(jobs, text)
  }

  claim every request: Request {
    if all_true_to(jobs, request) and no_early_expiry(old out, request, now) {
      no_early_expiry(out, request, now)
    }
  }

  claim every id: LinkId { sendings_in(out, id, now) == sendings_in(old out, id, now) }
  claim identical(messages_in(out), messages_in(old out)) and confirms_no_more(out, old out)

  for job in jobs { @note(:expired(job.text), now, edit out) }
}
