import ./samples { receipt }

test "a handover is kept until its own answer comes" {
  var handovers = Handovers.new()
  first = handovers.give(GatewayId(1), "Safaricom", [receipt(1)])
  expect handovers.is_awaiting(GatewayId(1), "Safaricom")
  expect not handovers.is_awaiting(GatewayId(1), "Airtel")
  handovers.hear_answer(first.serial)
  second = handovers.give(GatewayId(1), "Safaricom", [receipt(2)])
  handovers.hear_answer(first.serial)
  expect handovers.unanswered.map(each => each.handover) == [second]
}

test "a repeated handover is accepted once, and givers number theirs separately" {
  var handovers = Handovers.new()
  expect handovers.accept(GatewayId(1), 0)
  expect handovers.accept(GatewayId(2), 0)
  expect not handovers.accept(GatewayId(1), 0)
}
