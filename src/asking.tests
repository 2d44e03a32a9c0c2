import ./samples { code }

fn line_of(count: Int) -> Backlog {
  var codes = Backlog.new("Safaricom")
  for id in 0..count { codes.add(code(id, 1h)) }
  codes
}

// Returns how many of 1,000 rounds reach to the end of a line that doesn't change.
fn full_rounds(codes: Backlog) -> Int {
  last = codes.last_priority() else panic("the line isn't empty")
  var asking = Asking.new(), count = 0
  for second in 0..1000 {
    asking.start_round(codes, receipts: line_of(0), is_urgent: true, now: second * 1s)
    count += Int(asking.reach is some(reach) and reach.covers(codes.size() - 1, last))
  }

  count
}

test "a short line is compared whole in every round, and a long one from time to time" {
  expect full_rounds(line_of(100)) == 1000
  expect full_rounds(line_of(1100)) == 20
}
