// Foresees how a link's turns will be shared among the texts that are under way on it. They go in
// rounds, each sending one part in every round, and a new text joins at the end of one.
//
// Turns are numbered by the link's count of parts, so its first part ever took turn 1.

// What an attempt has still to send, and the last turn before its text expires.
pub data Share { serial: Int, parts: Int, last_turn: Int, has_stalled: Bool = false }

// An attempt goes on until it expires, or if it has stalled, until it has too few turns left.
fn Share.goes_on(self, turns_spent: Int) -> Bool {
  @last_turn - turns_spent >= if @has_stalled { @parts } else { 1 }
}

// An attempt that won't finish in time.
pub data Late { serial: Int, takes_turns: Bool }

// An attempt that will finish in time, and how many more parts could go before its last.
pub data Margin { serial: Int, spare: Int }

// `tightest` is of the attempts that finish in this round.
type Round { last_turn: Int, tightest: Margin? = none }

fn Round.finish(edit self, share: Share) {
  spare = share.last_turn - @last_turn
  if @tightest is some(tightest) and tightest.spare < spare { return }
  @tightest = Margin { serial: share.serial, spare }
}

pub type Rota {
  pub readonly turns_spent: Int,
  rounds: List<Round> = [],
  // A new text with more parts than this has to spare would make it late.
  pub readonly limit: Margin? = none,
  pub readonly late: List<Late> = [],
}

// The shares are in the order that they'll go.
pub fn Rota.new(turns_spent: Int, in_order: [Share]) -> Rota {
  var rota = Rota { turns_spent }, shares = copy in_order
  while not shares.is_empty() {
    var round = Round { last_turn: rota.end_of(rota.rounds.size) }
    for edit share in shares {
      if not share.goes_on(round.last_turn) {
        rota.late.push(Late { serial: share.serial, takes_turns: not rota.rounds.is_empty() })
        share.parts = 0
        continue
      }

      round.last_turn += 1
      share.parts -= 1
      if share.parts == 0 { round.finish(share) }
    }

    shares.retain(share => share.parts > 0)
    rota.rounds.push(round)
  }

  rota.find_limit()
  rota
}

// Returns the last turn that this many rounds take.
fn Rota.end_of(self, round_count: Int) -> Int {
  @rounds.first_items(round_count).last()?.last_turn else @turns_spent
}

// A new text takes a turn before each round, so one that ends sooner has less to fear.
fn Rota.find_limit(edit self) {
  @limit = none
  for earlier_rounds, round in @rounds {
    margin = round.tightest else continue
    if @limit is some(limit) and limit.spare < margin.spare { continue }
    if margin.spare <= earlier_rounds { @limit = margin }
  }
}

// Returns the turn that the last part of a new text would take.
pub fn Rota.last_turn_for(self, part_count: Int) -> Int { @end_of(part_count - 1) + part_count }

// Adds a new text that there's room for, whose first part takes the next turn.
pub fn Rota.start(edit self, share: Share) {
  later_parts = share.parts - 1
  @rounds.grow_to(later_parts, Round { last_turn: @end_of(@rounds.size) })
  @turns_spent += 1
  for earlier_rounds, edit round in @rounds {
    round.last_turn += 1 + min(earlier_rounds + 1, later_parts)
    if edit round.tightest is some(tightest) {
      tightest.spare -= 1 + min(earlier_rounds, later_parts)
    }
  }

  if later_parts > 0 { @rounds[later_parts - 1].finish(share) }
  @find_limit()
}

// Returns those of the attempts that may leave that can't finish in time. One that leaves frees its
// turns, which may save another, so those that would take any are picked one at a time, newest
// first.
pub fn late_leavers(turns_spent: Int, take shares: List<Share>, may_leave: Set<Int>) -> Set<Int> {
  claim every serial in result { may_leave.has(serial) }

  var leavers = Set<Int>()
  loop {
    late = Rota.new(turns_spent, shares).late.filter(each => may_leave.has(each.serial))
    waster = late.filter(each => each.takes_turns).max_by(each => each.serial) else {
      leavers.extend(late.map(each => each.serial))
      return leavers
    }

    leavers.add(waster.serial)
    shares.retain(share => share.serial != waster.serial)
  }
}
