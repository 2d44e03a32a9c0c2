// What gateways, carriers and phones say to each other. Every time here is a Duration since the
// start of the run.
import ./load { Offer }
import ./reach { Reach }

pub type TextId = distinct Int
pub type PhoneId = distinct Int
pub type LinkId = distinct Int
pub type GatewayId = distinct Int

pub type Kind = code | receipt

// A text as the operator hands it to a gateway.
pub data Request {
  text: TextId,
  kind: Kind,
  phone: PhoneId,
  carrier: Text,
  body: Text,
  expires: Duration?,
  earlier: Earlier? = none,
}

// The receipt just before another in its phone's order, and where it was handed in.
pub data Earlier { text: TextId, gateway: GatewayId }

// Whether it has a place in the order of its phone's receipts.
pub fn Request.is_in_order(self) -> Bool { @kind is :receipt and @expires is none }

// When a text was handed in, and then its position in the scenario. Texts sort by it from the
// oldest, and no two have the same.
pub type Stamp = (Duration, Int)

pub fn stamp(handed_in: Duration, text: TextId) -> Stamp { (handed_in, Int(text)) }

// A text that has been cut into parts, and still has to be sent.
pub data Job {
  text: TextId,
  kind: Kind,
  phone: PhoneId,
  carrier: Text,
  parts: List<Text>,
  handed_in: Duration,
  expires: Duration?,
  extra_patience: Duration = 0s,
  was_held: Bool = false,   // If so, an earlier attempt may have arrived.
  home: GatewayId? = none,  // Where it was handed in, if a later receipt may wait for it.
} where parts.size > 0 and extra_patience >= 0s

pub fn Job.stamp(self) -> Stamp { stamp(@handed_in, @text) }

pub fn Job.is_expired(self, now: Duration) -> Bool { @expires is some(end) and now >= end }

// A job for this request's text is just what was asked for. Jobs for other texts pass.
pub spec fn Job.is_true_to(self, request: Request) -> Bool {
  @text != request.text
    or (@kind == request.kind
      and @phone == request.phone
      and @carrier == request.carrier
      and @expires == request.expires
      and @parts.join("") == request.body)
}

pub spec fn all_true_to(jobs: [Job], request: Request) -> Bool {
  every job in jobs { job.is_true_to(request) }
}

pub spec fn copies_in(jobs: [Job], text: TextId) -> Int { jobs.count(job => job.text == text) }

// One try at sending a whole text. Each link numbers its own attempts, so gateways needn't agree on
// anything to keep them apart.
pub data AttemptId { link: LinkId, serial: Int }

pub data Part {
  attempt: AttemptId,
  text: TextId,
  phone: PhoneId,
  index: Int,
  count: Int,
  content: Text,
} where 0 <= index < count

pub fn Part.is_last(self) -> Bool { @index == @count - 1 }

pub spec fn Part.is_from(self, job: Job) -> Bool {
  @text == job.text
    and @phone == job.phone
    and @count == job.parts.size
    and job.parts.get(@index) == @content
}

// A part that went out on a link, and when. Only proofs keep these.
pub data Sending { at: Duration, part: Part }

// The carrier's word that a part reached the phone.
pub data Ack { serial: Int, index: Int }

pub fn Part.ack(self) -> Ack { Ack { serial: @attempt.serial, index: @index } }

// Jobs on their way to another gateway. Each giver numbers its own handovers.
pub data Handover { serial: Int, jobs: Frozen<List<Job>> }

// A gateway asks where a receipt was handed in to hear when it's confirmed. One that confirms a
// receipt that it took over tells that same gateway, so word finds its way however it's traded.
pub type Word = wanted(TextId) | confirmed(TextId)

// Each sender numbers its own letters.
pub data Letter { serial: Int, words: Frozen<List<Word>> }

// A gateway with work in hand asks the others about that carrier. Each that has a working link to
// it makes an offer, and the asker hands over whatever would be sent sooner there.
pub type Message =
  | ask(carrier: Text, Reach)
  | offer(carrier: Text, Offer)
  | handover(Handover)
  | taken(serial: Int)
  | letter(Letter)
  | received(serial: Int)

// All that a gateway can learn about the world.
pub type Input =
  | request(Request)
  | ack(LinkId, Ack)
  | probe_answer(LinkId)
  | message(from: GatewayId, Message)
  | wake

pub spec fn Input.heard(self) -> (LinkId, Ack)? {
  if self is :ack(link, ack) { (link, ack) } else { none }
}

pub spec fn heard_on(link: LinkId, ack: Ack?) -> (LinkId, Ack)? { (link, try ack) }

pub spec fn Input.is_true_to(self, request: Request) -> Bool {
  match self {
    :request(given) => given.text != request.text or given == request
    :message(_, :handover(handover)) => all_true_to(handover.jobs, request)
    else => true
  }
}

// If this hands in the request's text, it's that request, at its time.
pub spec fn Input.is_right_about(self, request: Request, at: Duration, now: Duration) -> Bool {
  :request(given) = self else return true
  given.text != request.text or (given == request and now == at)
}

pub spec fn Input.says_confirmed(self, text: TextId) -> Bool {
  self is :message(_, :letter(letter)) and letter.words.has(:confirmed(text))
}

// All that a gateway can do.
pub type Output = part(LinkId, Part) | probe(LinkId) | message(to: GatewayId, Message) | note(Note)

// A line in a gateway's log.
pub type Note =
  | confirmed(TextId)
  | expired(TextId)
  | silent(LinkId)
  | answering(LinkId)
  | restarted(TextId, LinkId)
  | handed_over(TextId, to: GatewayId)
  | took_over(TextId)
  | keeps_waiting(TextId, earlier: TextId)
  | lets_follow(TextId, earlier: TextId)
  | lets_go_ahead(TextId, earlier: TextId)

pub spec fn Note.ends(self, text: TextId) -> Bool {
  self is :confirmed(id) | :expired(id) and id == text
}

pub spec fn endings_in(outputs: [Output], text: TextId) -> Int {
  outputs.count(output => output is :note(note) and note.ends(text))
}

pub spec fn confirms(outputs: [Output], text: TextId) -> Bool {
  any output in outputs { output is :note(:confirmed(id)) and id == text }
}

// What was added to the outputs confirms no text.
pub spec fn confirms_no_more(out: [Output], was_out: [Output]) -> Bool {
  every text: TextId { confirms(was_out, text) or not confirms(out, text) }
}

// The request's text isn't logged as expired before its time.
pub spec fn no_early_expiry(outputs: [Output], request: Request, now: Duration) -> Bool {
  every output in outputs {
    if output is :note(:expired(text)) and text == request.text {
      request.expires is some(end) and end <= now
    }
  }
}

pub spec fn sendings_in(outputs: [Output], link: LinkId, now: Duration) -> [Sending] {
  outputs.flat_map(output => if output is :part(on, part) and on == link {
    [Sending { at: now, part }]
  } else {
    []
  })
}

pub spec fn messages_in(outputs: [Output]) -> [Output] {
  outputs.filter(output => output is :message(_, _))
}

// What was added to the outputs sends no part or message, and ends no text.
pub spec fn adds_only_remarks(out: [Output], was_out: [Output]) -> Bool {
  ends_none = every text: TextId { endings_in(out, text) == endings_in(was_out, text) }
  sends_none = every id: LinkId {
    every now: Duration { sendings_in(out, id, now) == sendings_in(was_out, id, now) }
  }

  expires_none = every request: Request {
    every now: Duration {
      if no_early_expiry(was_out, request, now) { no_early_expiry(out, request, now) }
    }
  }

  tells_none = identical(messages_in(out), messages_in(was_out))
  ends_none and confirms_no_more(out, was_out) and sends_none and expires_none and tells_none
}
