// Why a handover moves its texts exactly once, however its messages are lost, repeated or
// reordered. None of this runs.
part of simulation

spec fn was_taken(gateways: [Gateway], giver: GatewayId, taker: GatewayId, serial: Int) -> Bool {
  gateways.get(Int(taker)) is some(gateway) and gateway.handovers.has_taken(giver, serial)
}

spec fn is_unanswered(
  gateways: [Gateway],
  giver: GatewayId,
  taker: GatewayId,
  handover: Handover,
) -> Bool {
  gateways.get(Int(giver)) is some(gateway) and gateway.handovers.has_given(taker, handover)
}

// A handover has only been taken if it was made, and only by the gateway that it was for.
spec fn takers_are_right(gateways: [Gateway]) -> Bool {
  every giver: GatewayId {
    every taker: GatewayId {
      every serial: Int {
        if was_taken(gateways, giver, taker, serial) {
          gateways.get(Int(giver)) is some(gateway)
            and serial < gateway.handovers.next_serial
            and every each in gateway.handovers.unanswered {
              each.handover.serial != serial or each.peer == taker
            }
        }
      }
    }
  }
}

// A message may be stale, but what it says was so.
spec fn is_backed(gateways: [Gateway], from: GatewayId, to: GatewayId, message: Message) -> Bool {
  match message {
    :handover(handover) =>
      was_taken(gateways, from, to, handover.serial) or is_unanswered(gateways, from, to, handover)
    :taken(serial) => was_taken(gateways, to, from, serial)
    else => true
  }
}

// One gateway has handled an input that could have come.
spec fn has_handled(before: [Gateway], after: [Gateway], id: GatewayId, input: Input) -> Bool {
  is_possible = if input is :message(from, message) {
    is_backed(before, from, id, message)
  } else {
    true
  }

  is_possible
    and takers_are_right(before)
    and after.size == before.size
    and 0 <= Int(id) < before.size
    and after[Int(id)].handovers.follows(before[Int(id)].handovers, input)
    and every other in 0..before.size { other == Int(id) or identical(after[other], before[other]) }
}

proof fn handovers_stay_right(before: [Gateway], after: [Gateway], id: GatewayId, input: Input) {
  require has_handled(before, after, id, input)
  claim takers_are_right(after)
  claim every from: GatewayId {
    every to: GatewayId {
      every message: Message {
        if is_backed(before, from, to, message) { is_backed(after, from, to, message) }
      }
    }
  }
}
