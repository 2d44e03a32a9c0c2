import ./samples { code, receipt }

fn load(parts_per_second: F64, urgent_parts: Int, receipt_parts: Int) -> Load {
  Load { parts_per_second, urgent_parts, receipt_parts }
}

test "a text moves if it would be finished more than a second sooner" {
  expect is_worth_moving(receipt(1), load(1.0, 1, 2), load(1.0, 0, 0))
  expect not is_worth_moving(receipt(1), load(1.0, 0, 2), load(1.0, 0, 0))
  expect not is_worth_moving(receipt(1, 2), load(1.0, 1, 2), load(1.0, 0, 0))
  expect not is_worth_moving(receipt(1), load(10.0, 0, 50), load(0.1, 0, 0))
}

test "receipts don't stand in a code's way, here or there" {
  expect is_worth_moving(code(1, 1m), load(1.0, 5, 0), load(1.0, 0, 1000))
  expect not is_worth_moving(code(1, 1m), load(1.0, 1, 1000), load(1.0, 0, 0))
}

expect is_worth_moving(receipt(1), load(0.0, 0, 1), load(0.1, 1000, 1000))
