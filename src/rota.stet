// Foresees how a link's turns will be shared among the texts that are under way on it. They go in
// laps, each sending one part in every lap, and a new text joins at the end of one.
//
// A rota has no clock. It tells time by the link's count of all the parts that it has ever sent.

// What an attempt has still to send, and the highest that the count can be when its text expires.
pub data Share { serial: Int, parts: Int, count_at_expiry: Int, has_stalled: Bool = false }

// An attempt goes on until it expires, or if it has stalled, until it has too few turns left.
fn Share.goes_on(self, sent_count: Int) -> Bool {
  @count_at_expiry - sent_count >= if @has_stalled { @parts } else { 1 }
}

// An attempt that won't finish in time.
pub data Late { serial: Int, takes_turns: Bool }

// An attempt that will finish in time, and how many more parts could go before its last.
pub data Margin { serial: Int, spare: Int }

// `tightest` is of the attempts that finish in this lap.
type Lap { end_count: Int, tightest: Margin? = none }

fn Lap.finish(edit self, share: Share) {
  spare = share.count_at_expiry - @end_count
  if @tightest is some(tightest) and tightest.spare < spare { return }
  @tightest = Margin { serial: share.serial, spare }
}

pub type Rota {
  pub readonly sent_count: Int,
  laps: List<Lap> = [],
  // A new text with more parts than this has to spare would make it late.
  pub readonly limit: Margin? = none,
  pub readonly late: List<Late> = [],
}

// The shares are in the order that they'll go.
pub fn Rota.new(sent_count: Int, in_order: [Share]) -> Rota {
  var rota = Rota { sent_count }, shares = copy in_order
  while not shares.is_empty() {
    var lap = Lap { end_count: rota.count_after(rota.laps.size) }
    for edit share in shares {
      if not share.goes_on(lap.end_count) {
        rota.late.push(Late { serial: share.serial, takes_turns: not rota.laps.is_empty() })
        share.parts = 0
        continue
      }

      lap.end_count += 1
      share.parts -= 1
      if share.parts == 0 { lap.finish(share) }
    }

    shares.retain(share => share.parts > 0)
    rota.laps.push(lap)
  }

  rota.find_limit()
  rota
}

// Returns the count after this many laps.
fn Rota.count_after(self, lap_count: Int) -> Int {
  @laps.first_items(lap_count).last()?.end_count else @sent_count
}

// A new text takes a turn before each lap, so one that ends sooner has less to fear.
fn Rota.find_limit(edit self) {
  @limit = none
  for earlier_laps, lap in @laps {
    margin = lap.tightest else continue
    if @limit is some(limit) and limit.spare < margin.spare { continue }
    if margin.spare <= earlier_laps { @limit = margin }
  }
}

// Returns what the count would be once the last part of a new text had gone.
pub fn Rota.count_at_finish(self, part_count: Int) -> Int {
  @count_after(part_count - 1) + part_count
}

// Adds a new text that there's room for, whose first part takes the next turn.
pub fn Rota.start(edit self, share: Share) {
  later_parts = share.parts - 1
  @laps.grow_to(later_parts, Lap { end_count: @count_after(@laps.size) })
  @sent_count += 1
  for earlier_laps, edit lap in @laps {
    lap.end_count += 1 + min(earlier_laps + 1, later_parts)
    if edit lap.tightest is some(tightest) { tightest.spare -= 1 + min(earlier_laps, later_parts) }
  }

  if later_parts > 0 { @laps[later_parts - 1].finish(share) }
  @find_limit()
}

// Returns those of the attempts that may leave that can't finish in time. One that leaves frees its
// turns, which may save another, so those that would take any are picked one at a time, newest
// first.
pub fn late_leavers(sent_count: Int, take shares: List<Share>, may_leave: Set<Int>) -> Set<Int> {
  claim every serial in result { may_leave.has(serial) }

  var leavers = Set<Int>()
  loop {
    late = Rota.new(sent_count, shares).late.filter(each => may_leave.has(each.serial))
    waster = late.filter(each => each.takes_turns).max_by(each => each.serial) else {
      leavers.extend(late.map(each => each.serial))
      return leavers
    }

    leavers.add(waster.serial)
    shares.retain(share => share.serial != waster.serial)
  }
}
