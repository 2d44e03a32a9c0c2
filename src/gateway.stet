// The rules that each gateway follows. A gateway sees only its inputs and the time, and acts only
// through its outputs, so it knows nothing of outages or of what the phones show.
import ./cutting
import ./pacer { PartsPerMinute }
import ./policy { Policy }
import ./protocol { Input, Job, LinkId, Output, Request }
import ./route { Route }

// A gateway with work in hand reviews it this often.
const round_interval = 1s

// When nothing is moving, it slows down to this share of the time since anything did. So an outage
// of a year doesn't cost a round for every second.
const backoff_divisor = 100

pub type Gateway {
  policy: Policy,
  routes: Map<Text, Route> = Map(),
  link_carriers: Map<LinkId, Text> = Map(),
  last_round: Duration? = none,
  last_activity: Duration = 0s,
}
  claim every carrier, route in @routes { route.carrier == carrier }

pub fn Gateway.new(policy: Policy) -> Gateway { Gateway { policy } }

pub fn Gateway.add_link(edit self, id: LinkId, carrier: Str, rate: PartsPerMinute) {
  @link_carriers[id] = carrier
  @routes.get_or_insert(carrier, Route.new(carrier)).add_link(id, rate)
}

pub fn Gateway.handle(edit self, input: Input, now: Duration) -> List<Output> {
  var out = List<Output>()
  match input {
    :request(request) => @add(job_for(request, now))
    :ack(link, ack) => @routes[@link_carriers[link]].hear(link, ack, now, edit out)
    :probe_answer(link) => @routes[@link_carriers[link]].hear(link, none, now, edit out)
    :wake => {}
  }

  for _, edit route in @routes { route.send(now, edit out) }
  if @next_round(now) == now { @run_round(now, edit out) }
  if input is :request(_) or out.any(output => output is :part(_, _) | :note(_)) {
    @last_activity = now
  }

  out
}

// Returns when the gateway next needs a `:wake`, if no other input comes first. Ask after each
// `handle`.
pub fn Gateway.next_wake(self, now: Duration) -> Duration? {
  var times = @routes.filter_map((_, route) => route.next_turn(now))
  if @next_round(now) is some(time) { times.push(time) }
  times.min()
}

fn job_for(request: Request, now: Duration) -> Job {
  Job {
    text: request.text,
    kind: request.kind,
    phone: request.phone,
    carrier: request.carrier,
    parts: cutting.cut(request.body),
    handed_in: now,
    expires: request.expires,
  }
}

fn Gateway.add(edit self, take job: Job) {
  edit route = @routes.get_or_insert(job.carrier, Route.new(job.carrier))
  route.add(job)
}

fn Gateway.next_round(self, now: Duration) -> Duration? {
  if @routes.all((_, route) => route.is_idle()) { return none }
  last = @last_round else return now
  max(last + max(round_interval, (last - @last_activity) / backoff_divisor), now)
}

fn Gateway.run_round(edit self, now: Duration, edit out: List<Output>) {
  @last_round = now
  for _, edit route in @routes {
    route.review(@policy, now, edit out)
    route.send(now, edit out)
  }
}
