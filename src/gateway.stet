// The rules that each gateway follows. A gateway sees only its inputs and the time, and acts only
// through its outputs, so it knows nothing of outages or of what the phones show.
import ./cutting
import ./handovers { Handovers }
import ./link { Link, has_logged }
import ./load { Load }
import ./pacer { PartsPerMinute }
import ./policy { Policy }
import ./protocol {
  GatewayId, Input, Job, LinkId, Message, Output, Request, TextId, copies_in, endings_in,
  all_true_to, no_early_expiry, sendings_in,
}
import ./route { Route }

// A gateway with work in hand reviews it this often.
const round_interval = 1s

// When nothing is moving, it slows down to this share of the time since anything did. So an outage
// of a year doesn't cost a round for every second.
const backoff_divisor = 100

pub type Gateway {
  policy: Policy,
  routes: Map<Text, Route> = Map(),
  link_carriers: Map<LinkId, Text> = Map(),
  peers: Map<Text, List<GatewayId>> = Map(),  // The other gateways with a link to each carrier.
  pub readonly handovers: Handovers = Handovers.new(),
  last_round: Duration? = none,
  last_activity: Duration = 0s,
}
  claim every carrier, route in @routes { route.carrier == carrier }
  claim every carrier, route in @routes {
    every id, _ in route.links { @link_carriers.get(id) == carrier }
  }

// A gateway answers for the texts that it has, and for those in its unanswered handovers.
pub spec fn Gateway.copies(self, text: TextId) -> Int {
  @routes.values().sum(route => route.copies(text)) + @handovers.copies(text)
}

// How many copies of the text an input brings. An answer to a handover takes some away.
pub spec fn Gateway.copies_brought(self, input: Input, text: TextId) -> Int {
  match input {
    :request(request) => Int(request.text == text)
    :message(peer, message) => @copies_received(peer, message, text)
    :ack(_, _) | :probe_answer(_) | :wake => 0
  }
}

pub spec fn Gateway.copies_received(self, peer: GatewayId, message: Message, text: TextId) -> Int {
  match message {
    :handover(handover) => {
      if @handovers.has_taken(peer, handover.serial) { 0 } else { copies_in(handover.jobs, text) }
    }
    :taken(serial) => -@handovers.copies_under(serial, text)
    :ask(_) | :offer(_, _) => 0
  }
}

spec fn Gateway.accounts_for(self, text: TextId, out: [Output]) -> Int {
  @copies(text) + endings_in(out, text)
}

pub spec fn Gateway.link(self, id: LinkId) -> Link? {
  carrier = try @link_carriers.get(id)
  route = try @routes.get(carrier)
  route.links.get(id)
}

// The parts that were added to the outputs are just those that each link has logged.
pub spec fn Gateway.logs(
  self,
  out: [Output],
  earlier: Gateway,
  earlier_out: [Output],
  now: Duration,
) -> Bool {
  every id: LinkId {
    has_logged(
      @link(id),
      sendings_in(out, id, now),
      earlier.link(id),
      sendings_in(earlier_out, id, now),
    )
  }
}

pub spec fn Gateway.is_true_to(self, request: Request) -> Bool {
  @handovers.is_true_to(request) and every _, route in @routes { route.is_true_to(request) }
}

// No text was altered, or dropped before its time.
spec fn Gateway.stays_true(
  self,
  out: [Output],
  earlier: Gateway,
  earlier_out: [Output],
  now: Duration,
) -> Bool {
  every request: Request {
    if earlier.is_true_to(request) and no_early_expiry(earlier_out, request, now) {
      @is_true_to(request) and no_early_expiry(out, request, now)
    }
  }
}

pub fn Gateway.new(policy: Policy) -> Gateway { Gateway { policy } }

pub fn Gateway.add_link(edit self, id: LinkId, carrier: Str, rate: PartsPerMinute) {
  require not @link_carriers.has(id)

  @link_carriers[id] = carrier
  @routes.get_or_insert(carrier, Route.new(carrier)).add_link(id, rate)
}

pub fn Gateway.add_peer(edit self, peer: GatewayId, carrier: Str) {
  @peers.get_or_insert(carrier, []).push_unique(peer)
}

pub fn Gateway.handle(edit self, input: Input, now: Duration) -> List<Output> {
  // No text vanishes or is doubled. Each stays until it's logged as confirmed or expired, or until
  // its handover is answered.
  claim every text: TextId {
    @copies(text) + endings_in(result, text) == old @copies(text) + old @copies_brought(input, text)
  }

  // It puts out a part only on the link that gave it out, so the claims on Link cover every one.
  claim @logs(result, old self, [], now)

  // It never alters a text, or drops one as expired before its time.
  claim every request: Request {
    if old @is_true_to(request) and input.is_true_to(request) {
      @is_true_to(request) and no_early_expiry(result, request, now)
    }
  }

  var out = List<Output>()
  match input {
    :request(request) => @add(job_for(request, now), now)
    :ack(link, ack) => @routes[@link_carriers[link]].hear(link, ack, now, edit out)
    :probe_answer(link) => @routes[@link_carriers[link]].hear(link, none, now, edit out)
    :message(peer, message) => @receive(peer, message, now, edit out)
    :wake => {}
  }

  @send(now, edit out)
  if @next_round(now) == now { @run_round(now, edit out) }
  if input is :request(_) or out.any(output => output is :part(_, _) | :note(_)) {
    @last_activity = now
  }

  out
}

// Returns when the gateway next needs a `:wake`, if no other input comes first. Ask after each
// `handle`.
pub fn Gateway.next_wake(self, now: Duration) -> Duration? {
  var times = @routes.filter_map((_, route) => route.next_turn(now))
  if @next_round(now) is some(time) { times.push(time) }
  times.min()
}

// Returns the texts that are waiting here or under way, but not those that it has handed over.
pub fn Gateway.texts(self) -> List<TextId> {
  var texts = List<TextId>()
  for _, route in @routes { texts.append(route.texts()) }
  texts
}

fn job_for(request: Request, now: Duration) -> Job {
  Job {
    text: request.text,
    kind: request.kind,
    phone: request.phone,
    carrier: request.carrier,
    parts: cutting.cut(request.body),
    handed_in: now,
    expires: request.expires,
  }
}

fn Gateway.add(edit self, take job: Job, now: Duration) {
  claim every text: TextId {
    @copies(text) == old @copies(text) + Int((old job).text == text)
  }

  claim every id: LinkId { identical(@link(id), old @link(id)) }
  claim every request: Request {
    if old @is_true_to(request) and (old job).is_true_to(request) { @is_true_to(request) }
  }

  edit route = @routes.get_or_insert(job.carrier, Route.new(job.carrier))
  route.add(job, now)
}

fn Gateway.send(edit self, now: Duration, edit out: List<Output>) {
  claim every text: TextId { @accounts_for(text, out) == old @accounts_for(text, out) }
  claim @logs(out, old self, old out, now)
  claim @stays_true(out, old self, old out, now)

  for _, edit route in @routes {
    invariant every text: TextId { @accounts_for(text, out) == old @accounts_for(text, out) }
    invariant @logs(out, old self, old out, now)
    invariant @stays_true(out, old self, old out, now)

    route.send(now, edit out)
  }
}

fn Gateway.receive(
  edit self,
  peer: GatewayId,
  message: Message,
  now: Duration,
  edit out: List<Output>,
) {
  claim every text: TextId {
    @accounts_for(text, out)
      == old @accounts_for(text, out) + old @copies_received(peer, message, text)
  }

  claim @logs(out, old self, old out, now)
  claim every request: Request {
    if old @is_true_to(request)
        and no_early_expiry(old out, request, now)
        and Input.message(peer, message).is_true_to(request) {
      @is_true_to(request) and no_early_expiry(out, request, now)
    }
  }

  match message {
    :ask(carrier) => if @routes[carrier].offer() is some(load) {
      out.push(:message(peer, :offer(carrier, load)))
    }
    :offer(carrier, load) => @trade(peer, carrier, load, now, edit out)
    :handover(handover) => {
      out.push(:message(peer, :taken(handover.serial)))
      if not @handovers.accept(peer, handover.serial) { return }
      for done, job in handover.jobs {
        invariant @logs(out, old self, old out, now)
        invariant every request: Request {
          if old @is_true_to(request)
              and no_early_expiry(old out, request, now)
              and all_true_to(handover.jobs, request) {
            @is_true_to(request) and no_early_expiry(out, request, now)
          }
        }

        invariant every text: TextId {
          @accounts_for(text, out)
            == old @accounts_for(text, out) + copies_in(handover.jobs[..done], text)
        }

        out.push(:note(:took_over(job.text)))
        @add(job, now)
      }
    }
    :taken(serial) => @handovers.hear_answer(serial)
  }
}

fn Gateway.trade(
  edit self,
  peer: GatewayId,
  carrier: Str,
  offer: Load,
  now: Duration,
  edit out: List<Output>,
) {
  claim every text: TextId { @accounts_for(text, out) == old @accounts_for(text, out) }
  claim @logs(out, old self, old out, now)
  claim @stays_true(out, old self, old out, now)

  // The offer may not count what the peer was last given.
  if @handovers.is_awaiting(peer, carrier) { return }

  // The possible givers are this gateway and its peers, less the one that made the offer.
  giver_count = @peers[carrier].size
  jobs = @routes[carrier].give_away(offer, giver_count, @policy, now, edit out)
  if jobs.is_empty() { return }
  spec before = out
  for job in jobs {
    invariant every request: Request {
      if no_early_expiry(before, request, now) { no_early_expiry(out, request, now) }
    }

    invariant every text: TextId { endings_in(out, text) == endings_in(before, text) }
    invariant every id: LinkId { sendings_in(out, id, now) == sendings_in(before, id, now) }

    out.push(:note(:handed_over(job.text, peer)))
  }

  out.push(:message(peer, :handover(@handovers.give(peer, carrier, jobs))))
}

fn Gateway.is_idle(self) -> Bool {
  @handovers.unanswered.is_empty() and @routes.all((_, route) => route.is_idle())
}

fn Gateway.next_round(self, now: Duration) -> Duration? {
  if @is_idle() { return none }
  last = @last_round else return now
  max(last + max(round_interval, (last - @last_activity) / backoff_divisor), now)
}

fn Gateway.run_round(edit self, now: Duration, edit out: List<Output>) {
  claim every text: TextId { @accounts_for(text, out) == old @accounts_for(text, out) }
  claim @logs(out, old self, old out, now)
  claim @stays_true(out, old self, old out, now)

  @last_round = now
  for carrier, edit route in @routes {
    invariant every text: TextId { @accounts_for(text, out) == old @accounts_for(text, out) }
    invariant @logs(out, old self, old out, now)
    invariant @stays_true(out, old self, old out, now)

    route.review(@policy, now, edit out)
    route.send(now, edit out)
    if route.wants_help() and @peers.get(carrier) is some(peers) {
      for peer in peers { out.push(:message(peer, :ask(carrier))) }
    }
  }

  for each in @handovers.unanswered { out.push(:message(each.peer, :handover(each.handover))) }
}
