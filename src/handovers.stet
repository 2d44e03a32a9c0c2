// Passes jobs between gateways exactly once, over a network that loses and repeats messages.
//
// A handover is repeated until it's answered, and is never taken back. The giver can't tell a lost
// handover from a lost answer, and taking it back could leave two gateways sending the same texts.
import ./protocol { GatewayId, Handover, Job, Request, TextId, all_true_to, copies_in }

pub data Unanswered { peer: GatewayId, carrier: Text, handover: Handover }

pub type Handovers {
  next_serial: Int = 0,
  pub readonly unanswered: List<Unanswered> = [],
  taken: Set<(GatewayId, Int)> = Set(),
}
  claim every each in @unanswered { each.handover.serial < @next_serial }

pub spec fn Handovers.copies(self, text: TextId) -> Int {
  @unanswered.sum(each => copies_in(each.handover.jobs, text))
}

// Counts the copies that an answer with this serial would let go of.
pub spec fn Handovers.copies_under(self, serial: Int, text: TextId) -> Int {
  @unanswered.sum(each => if each.handover.serial == serial {
    copies_in(each.handover.jobs, text)
  } else {
    0
  })
}

pub spec fn Handovers.is_true_to(self, request: Request) -> Bool {
  every each in @unanswered { all_true_to(each.handover.jobs, request) }
}

pub fn Handovers.new() -> Handovers { Handovers {} }

pub fn Handovers.is_awaiting(self, peer: GatewayId, carrier: Str) -> Bool {
  @unanswered.any(each => each.peer == peer and each.carrier == carrier)
}

pub fn Handovers.give(edit self, peer: GatewayId, carrier: Str, take jobs: List<Job>) -> Handover {
  claim every text: TextId {
    @copies(text) == old @copies(text) + copies_in(old jobs, text)
  }

  handover = Handover { serial: @next_serial, jobs: Frozen.of(jobs) }
  @next_serial += 1
  @unanswered.push(Unanswered { peer, carrier, handover })
  handover
}

pub fn Handovers.hear_answer(edit self, serial: Int) {
  // A handover is only dropped by its own answer.
  claim every each in old @unanswered { each.handover.serial == serial or @unanswered.has(each) }
  claim every text: TextId {
    @copies(text) == old @copies(text) - old @copies_under(serial, text)
  }

  @unanswered.retain(each => each.handover.serial != serial)
}

pub fn Handovers.has_taken(self, giver: GatewayId, serial: Int) -> Bool {
  @taken.has((giver, serial))
}

// Returns whether this is the first time that the handover has arrived.
pub fn Handovers.accept(edit self, giver: GatewayId, serial: Int) -> Bool {
  claim result == not (old @taken).has((giver, serial))
  claim @taken.has((giver, serial)) and @taken.has_all(old @taken)

  @taken.add((giver, serial))
}
