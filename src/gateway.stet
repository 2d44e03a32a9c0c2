// The rules that each gateway follows. A gateway sees only its inputs and the time, and acts only
// through its outputs, so it knows nothing of outages or of what the phones show.
import ./cutting
import ./handovers { Handovers }
import ./link { Link, has_logged, is_counted }
import ./load { Offer }
import ./pacer { Burst, PartsPerMinute }
import ./policy { Policy }
import ./post { Post }
import ./protocol {
  Ack, GatewayId, Input, Job, Letter, LinkId, Output, Request, TextId, adds_only_remarks,
  all_true_to, confirms, copies_in, endings_in, heard_on, messages_in, no_early_expiry, sendings_in,
}
import ./rounds { round_after }
import ./route { Route }
import ./waiting_room { Kept, WaitingRoom }

part gateway_rules

pub type Gateway {
  id: GatewayId,
  policy: Policy,
  routes: Map<Text, Route> = Map(),
  link_carriers: Map<LinkId, Text> = Map(),
  peers: Map<Text, List<GatewayId>> = Map(),  // The other gateways with a link to each carrier.
  pub readonly handovers: Handovers = Handovers.new(),
  pub readonly waiting_room: WaitingRoom,
  watchers: Map<TextId, GatewayId> = Map(),  // Whom to tell when each receipt is confirmed.
  post: Post = Post.new(),
  last_round: Duration? = none,
  last_handover: Duration = 0s,
}
  claim every carrier, route in @routes { route.carrier == carrier }
  claim every carrier, route in @routes {
    every id, _ in route.lanes { @link_carriers.get(id) == carrier }
  }

  claim every text: TextId {
    if @post.carries(:confirmed(text)) { @waiting_room.is_confirmed(text) }
  }

pub fn Gateway.new(id: GatewayId, policy: Policy) -> Gateway {
  claim result.is_fresh() and every link: LinkId { result.link(link) is none }
  claim result.waiting_room.patience == (policy.order_patience else 0s)

  Gateway { id, policy, waiting_room: WaitingRoom.new(policy.order_patience else 0s) }
}

pub fn Gateway.add_link(
  edit self,
  id: LinkId,
  carrier: Str,
  rate: PartsPerMinute,
  burst: Burst = 1,
) {
  require not @link_carriers.has(id)
  claim @link(id) is some(link)
    and link.carrier == carrier
    and link.pacer.rate == rate
    and link.pacer.burst == burst

  claim every other: LinkId { other == id or identical(@link(other), old @link(other)) }
  claim if old @is_fresh() { @is_fresh() }

  @link_carriers[id] = carrier
  @routes.get_or_insert(carrier, Route.new(carrier)).add_link(id, rate, burst)
}

pub fn Gateway.add_peer(edit self, peer: GatewayId, carrier: Str) {
  @peers.get_or_insert(carrier, []).push_unique(peer)
}

pub fn Gateway.handle(edit self, input: Input, now: Duration) -> List<Output> {
  // No text vanishes or is doubled. Each stays until it's logged as confirmed or expired, or until
  // its handover is answered.
  claim every text: TextId {
    @copies(text) + endings_in(result, text) == old @copies(text) + old @copies_brought(input, text)
  }

  // It puts out a part only on the link that gave it out, so the claims on Link cover every one.
  claim @logs(result, old self, [], now)

  // It confirms a text only once each part of one attempt has been acknowledged.
  claim @goes_by(input.heard(), result, old self, [])

  // It never alters a text, or drops one as expired before its time.
  claim every request: Request {
    if old @is_true_to(request) and input.is_true_to(request) {
      @is_true_to(request) and no_early_expiry(result, request, now)
    }
  }

  // It offers only a carrier that it has a link to, hands over only in reply to an offer, and says
  // that it has taken a handover only if it has.
  claim @tells_truth(result) and @handovers.follows(old @handovers, input)

  // It lets no receipt into line before its time, and keeps none out beyond its patience.
  claim @keeps_order(old self, input, now) and @learns_only(old self, input, result)
  claim @waiting_room.is_patient_until(now)

  var out = @take_in(input, now)
  @end_waits(now, edit out)
  @act(now, edit out)
  prove @keeps_order(old self, input, now)
  @send_letters(now, edit out)
  out
}

// Returns when the gateway next needs a `:wake`, if no other input comes first. Ask after each
// `handle`.
pub fn Gateway.next_wake(self, now: Duration) -> Duration? {
  // It asks in time for any receipt that runs out of patience.
  claim if result is some(time) {
    @waiting_room.is_patient_until(time)
  } else {
    @waiting_room.is_empty()
  }

  var times = @routes.filter_map((_, route) => route.next_send_time(now))
  if @next_round(now) is some(time) { times.push(time) }
  if @waiting_room.next_deadline() is some(time) { times.push(time) }
  if @post.next_repeat() is some(time) { times.push(time) }
  times.min()
}

// Returns the texts that are waiting here or under way, but not those that it has handed over.
pub fn Gateway.texts(self) -> List<TextId> {
  claim every text: TextId { result.count_of(text) == @copies_here(text) }

  var texts = @waiting_room.texts()
  for _, route in @routes { texts.append(route.texts()) }
  texts
}

fn Gateway.job_for(self, request: Request, now: Duration) -> Job {
  Job {
    text: request.text,
    kind: request.kind,
    phone: request.phone,
    carrier: request.carrier,
    parts: cutting.cut(request.body),
    handed_in: now,
    expires: request.expires,
    home: if @waiting_room.is_in_use() and request.is_in_order() { @id } else { none },
  }
}

fn Gateway.add(edit self, take job: Job, now: Duration) {
  claim every text: TextId {
    @copies(text) == old @copies(text) + Int((old job).text == text)
  }

  claim every id: LinkId { identical(@link(id), old @link(id)) }
  claim every request: Request {
    if old @lines_are_true_to(request) and (old job).is_true_to(request) {
      @lines_are_true_to(request)
    }
  }

  edit route = @routes.get_or_insert(job.carrier, Route.new(job.carrier))
  route.add(job, now)
}

fn Gateway.take_in(edit self, input: Input, now: Duration) -> List<Output> {
  claim every text: TextId {
    @copies(text) + endings_in(result, text) == old @copies(text) + old @copies_brought(input, text)
  }

  claim @logs(result, old self, [], now)
  claim every request: Request {
    if old @is_true_to(request) and input.is_true_to(request) {
      @is_true_to(request) and no_early_expiry(result, request, now)
    }
  }

  claim @tells_truth(result)
  claim @goes_by(input.heard(), result, old self, [])
  claim @handovers.follows(old @handovers, input)
  claim @keeps_order(old self, input, now) and @learns_only(old self, input, result)

  var out = List<Output>()
  match input {
    :request(request) => @admit(request, now, edit out)
    :ack(link, ack) => {
      @hear(link, ack, now, edit out)
      @learn_own_confirmations(out, now)
    }
    :probe_answer(link) => @hear(link, none, now, edit out)
    :message(peer, :ask(carrier, reach)) => if @routes[carrier].offer(reach, now) is some(offer) {
      out.push(:message(peer, :offer(carrier, offer)))
    }
    :message(peer, :offer(carrier, offer)) => @trade(peer, carrier, offer, now, edit out)
    :message(peer, :handover(handover)) => {
      out.push(:message(peer, :taken(handover.serial)))
      if @handovers.accept(peer, handover.serial) { @take_over(handover.jobs, now, edit out) }
    }
    :message(_, :taken(serial)) => @handovers.hear_answer(serial)
    :message(peer, :letter(letter)) => {
      out.push(:message(peer, :received(letter.serial)))
      if @post.accept(peer, letter.serial) { @read_letter(peer, letter, now) }
    }
    :message(peer, :received(serial)) => @post.hear_answer(peer, serial)
    :wake => {}
  }

  out
}

fn Gateway.admit(edit self, request: Request, now: Duration, edit out: List<Output>) {
  claim every text: TextId {
    @copies(text) == old @copies(text) + Int(request.text == text)
  }

  claim every other: Request {
    if old @is_true_to(other) and (other.text != request.text or other == request) {
      @is_true_to(other)
    }
  }

  claim @keeps_order(old self, :request(request), now) and @only_remarks(out, old self, old out)

  job = @job_for(request, now)
  if request.earlier is some(earlier)
      and @waiting_room.is_in_use()
      and not @waiting_room.is_confirmed(earlier.text) {
    out.push(:note(:keeps_waiting(job.text, earlier.text)))
    @waiting_room.keep(job, earlier.text)
    if earlier.gateway != @id { @post.tell(earlier.gateway, :wanted(earlier.text), now) }
  } else {
    @add(job, now)
  }
}

fn Gateway.read_letter(edit self, peer: GatewayId, letter: Letter, now: Duration) {
  claim @waiting_room.has_same_jobs(old @waiting_room)
  claim @learns_only(old self, :message(peer, :letter(letter)), [])

  for word in letter.words {
    match word {
      :wanted(text) if @waiting_room.is_confirmed(text) => @post.tell(peer, :confirmed(text), now)
      :wanted(text) => @watchers[text] = peer
      :confirmed(text) => @learn_confirmed(text, now)
    }
  }
}

fn Gateway.learn_own_confirmations(edit self, out: [Output], now: Duration) {
  claim @waiting_room.has_same_jobs(old @waiting_room) and @learns_only(old self, :wake, out)

  for output in out {
    if output is :note(:confirmed(text)) { @learn_confirmed(text, now) }
  }
}

fn Gateway.learn_confirmed(edit self, text: TextId, now: Duration) {
  claim @waiting_room.has_same_jobs(old @waiting_room)
  claim @learns_only(old self, :wake, [:note(:confirmed(text))])

  if not @waiting_room.is_in_use() { return }
  @waiting_room.learn_confirmed(text)
  if @watchers.swap_remove(text) is some(peer) { @post.tell(peer, :confirmed(text), now) }
}

// Puts the receipts whose wait is over in line. They keep the age that they were handed in with.
fn Gateway.end_waits(edit self, now: Duration, edit out: List<Output>) {
  claim every text: TextId { @copies(text) == old @copies(text) }
  claim every request: Request {
    if old @is_true_to(request) { @is_true_to(request) }
  }

  claim @keeps_order(old self, :wake, now) and @only_remarks(out, old self, old out)
  claim @waiting_room.is_patient_until(now)

  while @waiting_room.take_freed(now) is some(kept) {
    invariant every text: TextId { @copies(text) == old @copies(text) }
    invariant every request: Request {
      if old @is_true_to(request) { @is_true_to(request) }
    }

    invariant @keeps_order(old self, :wake, now) and @only_remarks(out, old self, old out)

    Kept { job, earlier } = take kept
    out.push(
      :note(
        if @waiting_room.is_confirmed(earlier) {
          :lets_follow(job.text, earlier)
        } else {
          :lets_go_ahead(job.text, earlier)
        }
      )
    )

    @add(job, now)
  }
}

fn Gateway.hear(edit self, link: LinkId, ack: Ack?, now: Duration, edit out: List<Output>) {
  claim @keeps_texts(out, old self, old out, now, added: [])
  claim @goes_by(heard_on(link, ack), out, old self, old out)

  @routes[@link_carriers[link]].hear(link, ack, now, edit out)
}

// Sends what can go now, and runs a round if one is due.
fn Gateway.act(edit self, now: Duration, edit out: List<Output>) {
  claim @keeps_rules(out, old self, old out, now, added: [])

  for _, edit route in @routes {
    invariant @keeps_rules(out, old self, old out, now, added: [])

    route.send(now, edit out)
  }

  if @next_round(now) == now { @run_round(now, edit out) }
}

fn Gateway.send_letters(edit self, now: Duration, edit out: List<Output>) {
  claim @keeps_rules(out, old self, old out, now, added: [])

  for (peer, letter) in @post.send(now) { out.push(:message(peer, :letter(letter))) }
}

fn Gateway.take_over(edit self, jobs: [Job], now: Duration, edit out: List<Output>) {
  claim @keeps_rules(out, old self, old out, now, added: jobs)

  for done, job in jobs {
    invariant @keeps_rules(out, old self, old out, now, added: jobs[..done])

    out.push(:note(:took_over(job.text)))
    if job.home is some(home) and home != @id { @watchers[job.text] = home }
    @add(job, now)
  }
}

fn Gateway.trade(
  edit self,
  peer: GatewayId,
  carrier: Str,
  offer: Offer,
  now: Duration,
  edit out: List<Output>,
) {
  claim @keeps_rules(out, old self, old out, now, added: [])
  claim @handovers.follows(old @handovers, :message(peer, :offer(carrier, offer)))

  // The offer may not count what the peer was last given.
  if @handovers.is_awaiting(peer, carrier) { return }

  // The possible givers are this gateway and its peers, less the one that made the offer.
  giver_count = @peers[carrier].size
  jobs = @routes[carrier].give_away(offer, giver_count, @policy, now, edit out)
  if jobs.is_empty() { return }
  @last_handover = now
  spec before = out
  for job in jobs {
    invariant adds_only_remarks(out, before)

    out.push(:note(:handed_over(job.text, peer)))
  }

  prove if old @tells_truth(out) { @tells_truth(out) }
  handover = @handovers.give(peer, carrier, jobs)
  prove @handovers.has_given(peer, handover)
  prove if old @tells_truth(out) { @tells_truth(out) }
  out.push(:message(peer, :handover(handover)))
}

// Returns when any of the work that's still in hand last moved, if there is some. Work that's over
// doesn't count, or each passing text would hurry the rounds for those that are stuck.
fn Gateway.last_activity(self) -> Duration? {
  var latest: Duration? = if @handovers.unanswered.is_empty() { none } else { @last_handover }
  for _, route in @routes {
    if not route.is_idle() { latest = max(latest else 0s, route.last_activity) }
  }

  latest
}

fn Gateway.next_round(self, now: Duration) -> Duration? {
  last_activity = try @last_activity()
  last = @last_round else return now
  max(round_after(last, last_activity), now)
}

fn Gateway.run_round(edit self, now: Duration, edit out: List<Output>) {
  claim @keeps_rules(out, old self, old out, now, added: [])

  @last_round = now
  for carrier in @routes.keys() {
    invariant @keeps_rules(out, old self, old out, now, added: [])

    @review(carrier, now, edit out)
    @ask_for_help(carrier, now, edit out)
  }

  for each in @handovers.unanswered { out.push(:message(each.peer, :handover(each.handover))) }
}

fn Gateway.review(edit self, carrier: Str, now: Duration, edit out: List<Output>) {
  claim @keeps_rules(out, old self, old out, now, added: [])

  @routes[carrier].review(@policy, now, edit out)
  prove @keeps_rules(out, old self, old out, now, added: [])
  @routes[carrier].send(now, edit out)
}

fn Gateway.ask_for_help(self, carrier: Str, now: Duration, edit out: List<Output>) {
  claim @keeps_rules(out, self, old out, now, added: [])

  if @routes[carrier].help_wanted(now) is some(reach) and @peers.get(carrier) is some(peers) {
    for peer in peers { out.push(:message(peer, :ask(carrier, reach))) }
  }
}
