// The terms that a gateway's claims are written in. None of this runs.
part of gateway

// A gateway answers for the texts that it has, and for those in its unanswered handovers.
pub spec fn Gateway.copies(self, text: TextId) -> Int {
  @copies_here(text) + @handovers.copies(text)
}

pub spec fn Gateway.copies_here(self, text: TextId) -> Int {
  @routes.values().sum(route => route.copies(text))
}

// How many copies of the text an input brings. An answer to a handover takes some away.
pub spec fn Gateway.copies_brought(self, input: Input, text: TextId) -> Int {
  match input {
    :request(request) => Int(request.text == text)
    :message(peer, :handover(handover)) => {
      if @handovers.has_taken(peer, handover.serial) { 0 } else { copies_in(handover.jobs, text) }
    }
    :message(_, :taken(serial)) => -@handovers.copies_under(serial, text)
    else => 0
  }
}

pub spec fn Gateway.link(self, id: LinkId) -> Link? {
  carrier = try @link_carriers.get(id)
  route = try @routes.get(carrier)
  route.links.get(id)
}

pub spec fn Gateway.is_true_to(self, request: Request) -> Bool {
  @handovers.is_true_to(request) and every _, route in @routes { route.is_true_to(request) }
}

pub spec fn Gateway.serves(self, carrier: Str) -> Bool {
  any id: LinkId { @link(id) is some(link) and link.carrier == carrier }
}

// All that the outputs tell other gateways is so.
pub spec fn Gateway.tells_truth(self, out: [Output]) -> Bool {
  every output in messages_in(out) {
    match output {
      :message(_, :offer(carrier, _)) => @serves(carrier)
      :message(peer, :handover(handover)) => @handovers.has_given(peer, handover)
      :message(peer, :taken(serial)) => @handovers.has_taken(peer, serial)
      else => true
    }
  }
}

pub spec fn Gateway.is_fresh(self) -> Bool {
  has_no_texts = every text: TextId { @copies_here(text) == 0 }
  is_true = every request: Request { @is_true_to(request) }
  has_sent_nothing = every id: LinkId {
    if @link(id) is some(link) { link.log.is_empty() and link.open.is_empty() }
  }

  has_no_texts and is_true and has_sent_nothing and @handovers.is_fresh()
}

// The parts that were added to the outputs are just those that each link has logged.
pub spec fn Gateway.logs(
  self,
  out: [Output],
  was: Gateway,
  was_out: [Output],
  now: Duration,
) -> Bool {
  every id: LinkId {
    has_logged(@link(id), sendings_in(out, id, now), was.link(id), sendings_in(was_out, id, now))
  }
}

// This is `Route.goes_by`, for all of its links.
pub spec fn Gateway.goes_by(
  self,
  heard: (LinkId, Ack)?,
  out: [Output],
  was: Gateway,
  was_out: [Output],
) -> Bool {
  counts_only_heard = every id: LinkId {
    every ack: Ack {
      if is_counted(@link(id), ack) { is_counted(was.link(id), ack) or heard == (id, ack) }
    }
  }

  counts_only_heard and every text: TextId {
    if confirms(out, text) and not confirms(was_out, text) {
      heard is some((id, ack)) and was.link(id) is some(link) and link.is_finished_by(ack, text)
    }
  }
}

// What every step of a gateway keeps to, as it goes from `was` and adds outputs to `was_out`.
// `added` is the jobs that it has taken in. Only `hear` takes in an acknowledgment.
spec fn Gateway.keeps_rules(
  self,
  out: [Output],
  was: Gateway,
  was_out: [Output],
  now: Duration,
  added: [Job],
) -> Bool {
  @keeps_texts(out, was, was_out, now, added) and @goes_by(none, out, was, was_out)
}

spec fn Gateway.keeps_texts(
  self,
  out: [Output],
  was: Gateway,
  was_out: [Output],
  now: Duration,
  added: [Job],
) -> Bool {
  loses_none = every text: TextId {
    @copies(text) + endings_in(out, text)
      == was.copies(text) + endings_in(was_out, text) + copies_in(added, text)
  }

  alters_none = every request: Request {
    if was.is_true_to(request)
        and all_true_to(added, request)
        and no_early_expiry(was_out, request, now) {
      @is_true_to(request) and no_early_expiry(out, request, now)
    }
  }

  stays_truthful = @tells_truth(out) or not was.tells_truth(was_out)
  loses_none and @logs(out, was, was_out, now) and alters_none and stays_truthful
}
