// All that one gateway has for one carrier: the waiting texts, and the links that share them. There
// may be no links.
import ./asking { Asking }
import ./backlog { Backlog, Priority, Verdict }
import ./lane { Choice, Lane }
import ./link { Held, Link, any_can_finish_after_texts_under_way, has_logged, is_counted }
import ./load { Load, Offer, judge_move }
import ./opening { Opening }
import ./pacer { Burst, PartsPerMinute }
import ./policy { Policy, restarted }
import ./protocol {
  Ack, AttemptId, Job, LinkId, Note, Output, Request, TextId, adds_only_remarks, all_true_to,
  confirms, confirms_no_more, copies_in, endings_in, heard_on, messages_in, no_early_expiry,
  sendings_in,
}
import ./reach { Reach }
import ./rescue { Rescue }

part route_sending, route_rounds, route_restarts, route_trading, route_rules

pub type Route {
  pub readonly carrier: Text,
  pub readonly lanes: Map<LinkId, Lane> = Map(),
  codes: Backlog,
  receipts: Backlog,
  asking: Asking = Asking.new(),
  // When a text last came or went, a part was sent, or anything was noted. A probe doesn't count,
  // so rounds slow down while a link stays silent.
  pub readonly last_activity: Duration = 0s,
}
  // Texts wait only for links to their own carrier.
  claim @codes.carrier == @carrier and @receipts.carrier == @carrier
  claim every id, lane in @lanes { lane.link.id == id and lane.link.carrier == @carrier }
  claim every method { @carrier == old @carrier }

pub fn Route.new(carrier: Str) -> Route {
  claim result.carrier == carrier and result.lanes.is_empty()
  claim every text: TextId { result.copies(text) == 0 }
  claim every request: Request { result.is_true_to(request) }

  Route { carrier, codes: Backlog.new(carrier), receipts: Backlog.new(carrier) }
}

pub fn Route.add_link(edit self, id: LinkId, rate: PartsPerMinute, burst: Burst) {
  proved require not @lanes.has(id)
  claim every text: TextId { @copies(text) == old @copies(text) }
  claim every request: Request { @is_true_to(request) == old @is_true_to(request) }

  @lanes[id] = Lane.new(Link.new(id, @carrier, rate, burst))
}

pub fn Route.add(edit self, take job: Job, now: Duration) {
  proved require job.carrier == @carrier
  claim every request: Request {
    if old @is_true_to(request) and (old job).is_true_to(request) { @is_true_to(request) }
  }

  claim every id: LinkId { identical(@link(id), old @link(id)) }
  claim every text: TextId {
    @copies(text) == old @copies(text) + Int((old job).text == text)
  }

  for _, edit lane in @lanes {
    if lane.is_stumped and lane.link.can_finish_alone(job, now) { lane.is_stumped = false }
  }

  @last_activity = now
  if not @has_backlog() { @asking.start_backlog(now) }
  match job.kind {
    :code => {
      @codes.add(job)
      @asking.count_new_code()
    }
    :receipt => @receipts.add(job)
  }
}

fn Route.note(edit self, note: Note, now: Duration, edit out: List<Output>) {
  out.push(:note(note))
  @last_activity = now
}

fn Route.has_backlog(self) -> Bool { not (@codes.is_empty() and @receipts.is_empty()) }

fn Route.has_held_receipt(self) -> Bool { @lanes.any((_, lane) => lane.link.held_parts > 0) }

fn Route.has_answering_link(self) -> Bool { @lanes.any((_, lane) => lane.link.is_answering()) }

fn Route.has_stalled_text(self, now: Duration) -> Bool {
  @lanes.any((_, lane) => lane.link.has_stalled_text(now))
}

pub fn Route.is_idle(self) -> Bool {
  not @has_backlog() and @lanes.all((_, lane) => lane.link.is_idle())
}

pub fn Route.texts(self) -> List<TextId> {
  claim every text: TextId { result.count_of(text) == @copies(text) }

  var texts = @codes.texts() + @receipts.texts()
  for _, lane in @lanes { texts.append(lane.link.texts()) }

  texts
}

fn Route.held_job(self, held: Held) -> read Job {
  @lanes[held.attempt.link].link.open[held.attempt.serial].job
}

fn Route.next_held(self, after: Priority?) -> Held? {
  @lanes.filter_map((_, lane) => lane.link.next_held(after)).min_by(held => held.priority)
}

fn Route.expire_backlog(edit self, now: Duration, edit out: List<Output>) {
  claim @keeps_rules(out, old self, old out, now, moved: [])

  @note_expired(@codes.remove_expired(now), now, edit out)
  @note_expired(@receipts.remove_expired(now), now, edit out)
}

fn Route.note_expired(edit self, jobs: [Job], now: Duration, edit out: List<Output>) {
  proved require every job in jobs { job.is_expired(now) }
  claim every text: TextId {
    endings_in(out, text) == endings_in(old out, text) + copies_in(jobs, text)
  }

  claim every request: Request {
    if all_true_to(jobs, request) and no_early_expiry(old out, request, now) {
      no_early_expiry(out, request, now)
    }
  }

  claim every id: LinkId { sendings_in(out, id, now) == sendings_in(old out, id, now) }
  claim identical(messages_in(out), messages_in(old out)) and confirms_no_more(out, old out)

  for job in jobs { @note(:expired(job.text), now, edit out) }
}
