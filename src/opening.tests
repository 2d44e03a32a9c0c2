import ./load { Pace }
import ./samples { code, receipt }

// It's 100 seconds, and no link here is answering.
fn silent() -> Load {
  Load { measured_at: 100s, links: [], code_parts: 0, receipt_parts: 0 }
}

// This took a second to come, so a handover would get there at 101 seconds.
fn offer(free_at: Duration, gap: Duration, code_parts: Int = 0, receipt_parts: Int = 0) -> Load {
  Load { measured_at: 99s, links: [Pace { free_at, gap }], code_parts, receipt_parts }
}

// Returns how many of the held receipts 10 to 19 are handed over.
fn count_given(here: Load, there: Load, codes: [Job] = [], receipts: [Job] = []) -> Int {
  var opening = Opening.new(here, there, codes, receipts), count = 0
  for id in 10..20 { count += Int(opening.judge(receipt(id)) is :suits) }
  count
}

test "a held receipt goes if it would start within five seconds of getting there" {
  expect count_given(silent(), offer(106s, 1m)) == 1
  expect count_given(silent(), offer(106s + 1us, 1m)) == 0
  expect count_given(silent(), offer(99s, 1s)) == 6
}

test "the texts that are waiting there go first" {
  expect count_given(silent(), offer(99s, 1s, code_parts: 3, receipt_parts: 4)) == 1
  expect count_given(silent(), offer(99s, 1m, receipt_parts: 1)) == 0
}

test "texts in the same handover are in its way just if they'd go before it" {
  there = offer(99s, 1s)
  expect count_given(silent(), there, codes: [code(30, 1h, 2)]) == 4
  expect count_given(silent(), there, receipts: [Job { ..receipt(30, 3), expires: 1h }]) == 3
  expect count_given(silent(), there, receipts: [receipt(9, 2), receipt(30, 50)]) == 4
}

test "a held receipt stays for a link here that would send it as soon" {
  here = Load { ..silent(), links: [Pace { free_at: 102s, gap: 1m }] }
  var opening = Opening.new(here, offer(99s, 1m), [], [])
  expect opening.judge(receipt(1)) is :keep_looking
  expect opening.judge(receipt(2)) is :suits
}
