// Passes jobs between gateways exactly once, over a network that loses and repeats messages.
//
// A handover is repeated until it's answered, and is never taken back. The giver can't tell a lost
// handover from a lost answer, and taking it back could leave two gateways sending the same texts.
import ./protocol { GatewayId, Handover, Input, Job, Request, TextId, all_true_to, copies_in }

pub data Unanswered { peer: GatewayId, carrier: Text, handover: Handover }

pub type Handovers {
  pub readonly next_serial: Int = 0,
  pub readonly unanswered: List<Unanswered> = [],
  taken: Set<(GatewayId, Int)> = Set(),
}
  claim every each in @unanswered { each.handover.serial < @next_serial }
  claim every j in 0..@unanswered.size {
    every i in 0..j {
      @unanswered[i].handover.serial < @unanswered[j].handover.serial
    }
  }

  claim every each in @unanswered {
    every job in each.handover.jobs { job.carrier == each.carrier }
  }

pub spec fn Handovers.copies(self, text: TextId) -> Int {
  @unanswered.sum(each => copies_in(each.handover.jobs, text))
}

// Counts the copies that an answer with this serial would let go of.
pub spec fn Handovers.copies_under(self, serial: Int, text: TextId) -> Int {
  @unanswered.sum(each => if each.handover.serial == serial {
    copies_in(each.handover.jobs, text)
  } else {
    0
  })
}

pub spec fn Handovers.is_true_to(self, request: Request) -> Bool {
  every each in @unanswered { all_true_to(each.handover.jobs, request) }
}

pub spec fn Handovers.is_fresh(self) -> Bool { @unanswered.is_empty() and @taken.is_empty() }

pub spec fn Handovers.has_given(self, peer: GatewayId, handover: Handover) -> Bool {
  any each in @unanswered { each.peer == peer and each.handover == handover }
}

// How an input may change a gateway's handovers. A new one goes only to the gateway that has just
// made an offer, and is for the carrier that was offered. One is dropped only by its own answer.
pub spec fn Handovers.follows(self, was: Handovers, input: Input) -> Bool {
  takes_this = every giver: GatewayId {
    every serial: Int {
      is_this =
        input is :message(from, :handover(handover)) and from == giver and handover.serial == serial
      @has_taken(giver, serial) == (was.has_taken(giver, serial) or is_this)
    }
  }

  is_same = @unanswered == was.unanswered and @next_serial == was.next_serial
  takes_this and match input {
    :message(peer, :offer(carrier, _)) => is_same
      or (@unanswered.last() is some(new)
        and @unanswered == was.unanswered + [new]
        and new.peer == peer
        and new.carrier == carrier
        and new.handover.serial == was.next_serial
        and @next_serial == was.next_serial + 1)
    :message(_, :taken(serial)) => @next_serial == was.next_serial
      and @unanswered == was.unanswered.filter(each => each.handover.serial != serial)
    else => is_same
  }
}

pub fn Handovers.new() -> Handovers { Handovers {} }

pub fn Handovers.is_awaiting(self, peer: GatewayId, carrier: Str) -> Bool {
  @unanswered.any(each => each.peer == peer and each.carrier == carrier)
}

pub fn Handovers.give(edit self, peer: GatewayId, carrier: Str, take jobs: List<Job>) -> Handover {
  proved require every job in jobs { job.carrier == carrier }
  claim @unanswered == old @unanswered + [Unanswered { peer, carrier, handover: result }]
  claim every text: TextId {
    @copies(text) == old @copies(text) + copies_in(old jobs, text)
  }

  handover = Handover { serial: @next_serial, jobs: Frozen.of(jobs) }
  @next_serial += 1
  @unanswered.push(Unanswered { peer, carrier, handover })
  handover
}

pub fn Handovers.hear_answer(edit self, serial: Int) {
  // A handover is only dropped by its own answer.
  claim every each in old @unanswered { each.handover.serial == serial or @unanswered.has(each) }
  claim every text: TextId {
    @copies(text) == old @copies(text) - old @copies_under(serial, text)
  }

  @unanswered.retain(each => each.handover.serial != serial)
}

pub fn Handovers.has_taken(self, giver: GatewayId, serial: Int) -> Bool {
  @taken.has((giver, serial))
}

// Returns whether this is the first time that the handover has arrived.
pub fn Handovers.accept(edit self, giver: GatewayId, serial: Int) -> Bool {
  claim result == not (old @taken).has((giver, serial))
  claim @taken.has((giver, serial)) and @taken.has_all(old @taken)

  @taken.add((giver, serial))
}
