// The terms that a route's claims are written in. None of this runs.
part of route

pub spec fn Route.link(self, id: LinkId) -> Link? { @lanes.get(id)?.link }

pub spec fn Route.copies(self, text: TextId) -> Int {
  @lanes.values().sum(lane => lane.link.copies(text)) + @codes.copies(text) + @receipts.copies(text)
}

pub spec fn Route.is_true_to(self, request: Request) -> Bool {
  @codes.is_true_to(request)
    and @receipts.is_true_to(request)
    and every _, lane in @lanes { all_true_to(lane.link.started, request) }
}

// What every step of a route keeps to, as it goes from `was` and adds outputs to `was_out`. `moved`
// is the jobs that it has taken out to put elsewhere. Only `hear` takes in an acknowledgment.
pub spec fn Route.keeps_rules(
  self,
  out: [Output],
  was: Route,
  was_out: [Output],
  now: Duration,
  moved: [Job],
) -> Bool {
  @keeps_texts(out, was, was_out, now, moved) and @goes_by(none, out, was, was_out)
}

// It has counted no acknowledgment but the one that it has `heard`, and has confirmed a text only
// if that was the last that an attempt at it lacked.
pub spec fn Route.goes_by(
  self,
  heard: (LinkId, Ack)?,
  out: [Output],
  was: Route,
  was_out: [Output],
) -> Bool {
  counts_only_heard = every id: LinkId {
    every ack: Ack {
      if is_counted(@link(id), ack) { is_counted(was.link(id), ack) or heard == (id, ack) }
    }
  }

  counts_only_heard and every text: TextId {
    if confirms(out, text) and not confirms(was_out, text) {
      heard is some((id, ack)) and was.link(id) is some(link) and link.is_finished_by(ack, text)
    }
  }
}

pub spec fn Route.keeps_texts(
  self,
  out: [Output],
  was: Route,
  was_out: [Output],
  now: Duration,
  moved: [Job],
) -> Bool {
  // Each text is still here, has moved, or is noted as confirmed or expired.
  loses_none = every text: TextId {
    @copies(text) + copies_in(moved, text) + endings_in(out, text)
      == was.copies(text) + endings_in(was_out, text)
  }

  logs_every_part = every id: LinkId {
    has_logged(@link(id), sendings_in(out, id, now), was.link(id), sendings_in(was_out, id, now))
  }

  alters_none = every request: Request {
    if was.is_true_to(request) {
      @is_true_to(request)
        and all_true_to(moved, request)
        and (no_early_expiry(out, request, now) or not no_early_expiry(was_out, request, now))
    }
  }

  tells_no_peer = identical(messages_in(out), messages_in(was_out))
  loses_none and logs_every_part and alters_none and tells_no_peer
}
