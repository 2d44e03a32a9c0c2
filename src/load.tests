import ./samples { code, receipt }

// Its links are all free now, and are given by their gaps.
fn load(gaps: [Duration], code_parts: Int, receipt_parts: Int) -> Load {
  links = gaps.map(gap => Pace { free_at: 0s, gap })
  Load { measured_at: 0s, links, code_parts, receipt_parts }
}

fn is_worth_moving(job: Job, here: Load, there: Load) -> Bool {
  judge_move(job, here, there) is :suits
}

test "a text moves if it would be finished more than a second sooner" {
  expect is_worth_moving(receipt(1), load([1s], 1, 2), load([1s], 0, 0))
  expect not is_worth_moving(receipt(1), load([1s], 0, 2), load([1s], 0, 0))
  expect not is_worth_moving(receipt(1, 2), load([1s], 1, 2), load([1s], 0, 0))
  expect not is_worth_moving(receipt(1), load([100ms], 0, 50), load([10s], 0, 1))
  expect is_worth_moving(receipt(1), load([100ms], 0, 50), load([10s], 0, 0))
}

test "receipts don't stand in a code's way, here or there" {
  expect is_worth_moving(code(1, 1m), load([1s], 5, 0), load([1s], 0, 1000))
  expect not is_worth_moving(code(1, 1m), load([1s], 1, 1000), load([1s], 0, 0))
}

test "links share a line, but not a text" {
  expect not is_worth_moving(receipt(1), load([4s, 4s], 0, 11), load([3s], 0, 7))
  expect is_worth_moving(receipt(1, 2), load([4s, 4s], 0, 2), load([2500ms], 0, 0))
}

test "a faster link gains a long text nothing if its acknowledgments are slow" {
  here = Load { ..load([4s], 0, 9), measured_at: 2s }
  expect not is_worth_moving(receipt(1, 9), here, load([1s], 0, 0))
}

test "the search for texts to move goes on just while a short one could gain" {
  here = load([1s], 0, 20)
  expect judge_move(receipt(1, 5), here, load([10s], 0, 0), parts_behind: 13) is :keep_looking
  expect judge_move(receipt(1, 5), here, load([10s], 0, 0), parts_behind: 14) is :stop_looking
}

expect is_worth_moving(receipt(1), load([], 0, 1), load([10s], 1000, 1000))
