// The terms that a gateway's claims are written in. None of this runs.
part of gateway

// A gateway answers for the texts that it has, and for those in its unanswered handovers.
pub spec fn Gateway.copies(self, text: TextId) -> Int {
  @copies_here(text) + @handovers.copies(text)
}

pub spec fn Gateway.copies_here(self, text: TextId) -> Int {
  @routes.values().sum(route => route.copies(text)) + @waiting_room.copies(text)
}

// How many copies of the text an input brings. An answer to a handover takes some away.
pub spec fn Gateway.copies_brought(self, input: Input, text: TextId) -> Int {
  match input {
    :request(request) => Int(request.text == text)
    :message(peer, :handover(handover)) => {
      if @handovers.has_taken(peer, handover.serial) { 0 } else { copies_in(handover.jobs, text) }
    }
    :message(_, :taken(serial)) => -@handovers.copies_under(serial, text)
    else => 0
  }
}

pub spec fn Gateway.link(self, id: LinkId) -> Link? {
  carrier = try @link_carriers.get(id)
  route = try @routes.get(carrier)
  route.link(id)
}

pub spec fn Gateway.is_true_to(self, request: Request) -> Bool {
  @lines_are_true_to(request) and @waiting_room.is_true_to(request)
}

// This covers every job that's in line or handed over, or that a link has ever started.
pub spec fn Gateway.lines_are_true_to(self, request: Request) -> Bool {
  @handovers.is_true_to(request) and every _, route in @routes { route.is_true_to(request) }
}

// None of those jobs is for this text, since no job is true to every request for its text.
pub spec fn Gateway.lines_lack(self, text: TextId) -> Bool {
  every request: Request { request.text != text or @lines_are_true_to(request) }
}

// The input is a handover of this text that the gateway hasn't taken yet.
pub spec fn Gateway.is_given(self, input: Input, text: TextId) -> Bool {
  input is :message(peer, :handover(handover))
    and not @handovers.has_taken(peer, handover.serial)
    and any job in handover.jobs { job.text == text }
}

// A receipt that has to wait hasn't gone into line, unless another gateway handed it over.
pub spec fn Gateway.keeps_order(self, was: Gateway, input: Input, now: Duration) -> Bool {
  @waiting_room.patience == was.waiting_room.patience and every request: Request {
    every at: Duration {
      if was.waiting_room.is_right_about(request, at) and input.is_right_about(request, at, now) {
        must_stay_out = @waiting_room.bars(request, at, now)
          and was.lines_lack(request.text)
          and not was.is_given(input, request.text)
        @waiting_room.is_right_about(request, at)
          and (@lines_lack(request.text) or not must_stay_out)
      }
    }
  }
}

// It forgets no confirmation, and learns only of its own and those that it's told of.
pub spec fn Gateway.learns_only(self, was: Gateway, input: Input, out: [Output]) -> Bool {
  every text: TextId {
    if was.waiting_room.is_confirmed(text) {
      @waiting_room.is_confirmed(text)
    } else {
      confirms(out, text) or input.says_confirmed(text) or not @waiting_room.is_confirmed(text)
    }
  }
}

pub spec fn Gateway.serves(self, carrier: Str) -> Bool {
  any id: LinkId { @link(id) is some(link) and link.carrier == carrier }
}

// All that the outputs tell other gateways is so.
pub spec fn Gateway.tells_truth(self, out: [Output]) -> Bool {
  every output in messages_in(out) {
    match output {
      :message(_, :offer(carrier, _)) => @serves(carrier)
      :message(peer, :handover(handover)) => @handovers.has_given(peer, handover)
      :message(peer, :taken(serial)) => @handovers.has_taken(peer, serial)
      :message(_, :letter(letter)) => every word in letter.words {
        if word is :confirmed(text) { @waiting_room.is_confirmed(text) }
      }
      else => true
    }
  }
}

pub spec fn Gateway.is_fresh(self) -> Bool {
  has_no_texts = every text: TextId { @copies_here(text) == 0 }
  is_true = every request: Request { @is_true_to(request) }
  has_sent_nothing = every id: LinkId {
    if @link(id) is some(link) { link.log.is_empty() and link.open.is_empty() }
  }

  knows_nothing = every text: TextId { not @waiting_room.is_confirmed(text) }
  has_no_texts
    and @waiting_room.is_empty()
    and knows_nothing
    and is_true
    and has_sent_nothing
    and @handovers.is_fresh()
}

// The parts that were added to the outputs are just those that each link has logged.
pub spec fn Gateway.logs(
  self,
  out: [Output],
  was: Gateway,
  was_out: [Output],
  now: Duration,
) -> Bool {
  every id: LinkId {
    has_logged(@link(id), sendings_in(out, id, now), was.link(id), sendings_in(was_out, id, now))
  }
}

// This is `Route.goes_by`, for all of its links.
pub spec fn Gateway.goes_by(
  self,
  heard: (LinkId, Ack)?,
  out: [Output],
  was: Gateway,
  was_out: [Output],
) -> Bool {
  counts_only_heard = every id: LinkId {
    every ack: Ack {
      if is_counted(@link(id), ack) { is_counted(was.link(id), ack) or heard == (id, ack) }
    }
  }

  counts_only_heard and every text: TextId {
    if confirms(out, text) and not confirms(was_out, text) {
      heard is some((id, ack)) and was.link(id) is some(link) and link.is_finished_by(ack, text)
    }
  }
}

// What every step of a gateway keeps to, as it goes from `was` and adds outputs to `was_out`.
// `added` is the jobs that it has taken in. Only `hear` takes in an acknowledgment.
spec fn Gateway.keeps_rules(
  self,
  out: [Output],
  was: Gateway,
  was_out: [Output],
  now: Duration,
  added: [Job],
) -> Bool {
  @keeps_texts(out, was, was_out, now, added) and @goes_by(none, out, was, was_out)
}

spec fn Gateway.keeps_texts(
  self,
  out: [Output],
  was: Gateway,
  was_out: [Output],
  now: Duration,
  added: [Job],
) -> Bool {
  loses_none = every text: TextId {
    @copies(text) + endings_in(out, text)
      == was.copies(text) + endings_in(was_out, text) + copies_in(added, text)
  }

  alters_none = every request: Request {
    if was.lines_are_true_to(request) and all_true_to(added, request) {
      @lines_are_true_to(request)
        and (no_early_expiry(out, request, now) or not no_early_expiry(was_out, request, now))
    }
  }

  stays_truthful = @tells_truth(out) or not was.tells_truth(was_out)
  loses_none and @logs(out, was, was_out, now) and alters_none and stays_truthful
}

// It has left its links alone, learned nothing, and put out nothing but remarks.
spec fn Gateway.only_remarks(self, out: [Output], was: Gateway, was_out: [Output]) -> Bool {
  same_links = every id: LinkId { identical(@link(id), was.link(id)) }
  same_links and @learns_only(was, :wake, []) and adds_only_remarks(out, was_out)
}
