// Why a handover moves its texts exactly once, however its messages are lost, repeated or
// reordered. None of this runs.
part of simulation

spec fn was_taken(gateways: [Gateway], giver: GatewayId, taker: GatewayId, serial: Int) -> Bool {
  gateways.get(Int(taker)) is some(gateway) and gateway.handovers.has_taken(giver, serial)
}

spec fn is_unanswered(
  gateways: [Gateway],
  giver: GatewayId,
  taker: GatewayId,
  handover: Handover,
) -> Bool {
  gateways.get(Int(giver)) is some(gateway) and gateway.handovers.has_given(taker, handover)
}

// A handover has only been taken if it was made, and only by the gateway that it was for.
spec fn takers_are_right(gateways: [Gateway]) -> Bool {
  every giver: GatewayId {
    every taker: GatewayId {
      every serial: Int {
        if was_taken(gateways, giver, taker, serial) {
          gateways.get(Int(giver)) is some(gateway)
            and serial < gateway.handovers.next_serial
            and every each in gateway.handovers.unanswered {
              each.handover.serial != serial or each.peer == taker
            }
        }
      }
    }
  }
}

// A message may be stale, but what it says was so.
spec fn is_backed(gateways: [Gateway], from: GatewayId, to: GatewayId, message: Message) -> Bool {
  match message {
    :handover(handover) =>
      was_taken(gateways, from, to, handover.serial) or is_unanswered(gateways, from, to, handover)
    :taken(serial) => was_taken(gateways, to, from, serial)
    else => true
  }
}

// One gateway has handled an input that could have come.
spec fn has_handled(before: [Gateway], after: [Gateway], id: GatewayId, input: Input) -> Bool {
  is_possible = if input is :message(from, message) {
    is_backed(before, from, id, message)
  } else {
    true
  }

  is_possible
    and takers_are_right(before)
    and after.size == before.size
    and 0 <= Int(id) < before.size
    and after[Int(id)].handovers.follows(before[Int(id)].handovers, input)
    and every other in 0..before.size { other == Int(id) or identical(after[other], before[other]) }
}

proof fn handovers_stay_right(before: [Gateway], after: [Gateway], id: GatewayId, input: Input) {
  require has_handled(before, after, id, input)
  claim takers_are_right(after)
  claim every from: GatewayId {
    every to: GatewayId {
      every message: Message {
        if is_backed(before, from, to, message) { is_backed(after, from, to, message) }
      }
    }
  }
}

// Counts the text in a giver's handovers that haven't been taken.
spec fn in_transit(
  gateways: [Gateway],
  giver: GatewayId,
  handovers: [Unanswered],
  text: TextId,
) -> Int {
  handovers.sum(each => {
    if was_taken(gateways, giver, each.peer, each.handover.serial) {
      0
    } else {
      copies_in(each.handover.jobs, text)
    }
  })
}

// Counts the text in one gateway, or on its way from it.
spec fn copies_with(gateways: [Gateway], id: GatewayId, text: TextId) -> Int {
  gateway = gateways.get(Int(id)) else return 0
  gateway.copies_here(text) + in_transit(gateways, id, gateway.handovers.unanswered, text)
}

spec fn copies_with_first(count: Int, gateways: [Gateway], text: TextId) -> Int {
  if count <= 0 or count > gateways.size { return 0 }
  copies_with_first(count - 1, gateways, text) + copies_with(gateways, GatewayId(count - 1), text)
}

spec fn copies_with_all(gateways: [Gateway], text: TextId) -> Int {
  copies_with_first(gateways.size, gateways, text)
}

// Counts the text in a handover from this giver, if the input is its first arrival.
spec fn newly_taken(
  gateways: [Gateway],
  giver: GatewayId,
  taker: GatewayId,
  input: Input,
  text: TextId,
) -> Int {
  :message(from, :handover(handover)) = input else return 0
  if from != giver or was_taken(gateways, giver, taker, handover.serial) { return 0 }
  copies_in(handover.jobs, text)
}

// A taken handover stops counting as on its way, once. Nothing else does.
proof fn taking_ends_transit(
  before: [Gateway],
  after: [Gateway],
  id: GatewayId,
  input: Input,
  giver: GatewayId,
  text: TextId,
) {
  require has_handled(before, after, id, input), 0 <= Int(giver) < before.size
  claim in_transit(after, giver, before[Int(giver)].handovers.unanswered, text)
    == in_transit(before, giver, before[Int(giver)].handovers.unanswered, text)
      - newly_taken(before, giver, id, input, text)

  handovers = before[Int(giver)].handovers.unanswered
  if input is :message(from, :handover(handover))
      and from == giver
      and not was_taken(before, giver, id, handover.serial) {
    if handovers.find_where(each => each.peer == id and each.handover == handover) is some(at) {
      sum_differs_at(
        handovers,
        at,
        each => if was_taken(after, giver, each.peer, each.handover.serial) {
          0
        } else {
          copies_in(each.handover.jobs, text)
        },
        each => if was_taken(before, giver, each.peer, each.handover.serial) {
          0
        } else {
          copies_in(each.handover.jobs, text)
        },
      )
    }
  }
}

// A new handover counts as on its way, and one that's answered had stopped counting already.
proof fn giving_starts_transit(
  before: [Gateway],
  after: [Gateway],
  id: GatewayId,
  input: Input,
  text: TextId,
) {
  require has_handled(before, after, id, input)
  claim in_transit(after, id, after[Int(id)].handovers.unanswered, text)
      - in_transit(after, id, before[Int(id)].handovers.unanswered, text)
    == after[Int(id)].handovers.copies(text)
      - before[Int(id)].handovers.copies(text)
      + if input is :message(_, :taken(serial)) {
        before[Int(id)].handovers.copies_under(serial, text)
      } else {
        0
      }

  if input is :message(_, :taken(serial)) {
    prove every each in before[Int(id)].handovers.unanswered {
      each.handover.serial != serial or was_taken(after, id, each.peer, serial)
    }
  }
}

spec fn requested_by(input: Input, text: TextId) -> Int {
  Int(input is :request(request) and request.text == text)
}

proof fn handling_loses_none(
  before: [Gateway],
  after: [Gateway],
  id: GatewayId,
  input: Input,
  text: TextId,
  outputs: [Output],
) {
  require has_handled(before, after, id, input)
  require after[Int(id)].copies(text) + endings_in(outputs, text)
    == before[Int(id)].copies(text) + before[Int(id)].copies_brought(input, text)
  claim copies_with_all(after, text) + endings_in(outputs, text)
    == copies_with_all(before, text) + requested_by(input, text)

  giver = if input is :message(from, _) { from } else { id }
  moved = newly_taken(before, giver, id, input, text)
  gained = requested_by(input, text) + moved - endings_in(outputs, text)
  giving_starts_transit(before, after, id, input, text)
  prove every other in 0..before.size {
    copies_with(after, GatewayId(other), text)
      == copies_with(before, GatewayId(other), text)
        + (if other == Int(id) { gained } else { 0 })
        - (if other == Int(giver) { moved } else { 0 })
  } by {
    taking_ends_transit(before, after, id, input, GatewayId(other), text)
  }

  prove every count in 0..=before.size {
    copies_with_first(count, after, text)
      == copies_with_first(count, before, text)
        + (if Int(id) < count { gained } else { 0 })
        - (if 0 <= Int(giver) < count { moved } else { 0 })
  }
}
