// Finds the codes that would expire in this gateway's line, and that another could send in time.
import ./backlog { Verdict, Waiting, waiting_for }
import ./load { Forecast, Load, Offer }
import ./protocol { Job, TextId }

// A search through both gateways' codes together, from the most urgent.
pub type Rescue {
  here: Forecast,
  there: Forecast,
  arrival: Duration,  // When a handover would get there.
  offer: read Offer,
  judged: Int = 0,                // How many of the codes here it has come to.
  is_cut_short: Bool = false,     // Whether the rest are beyond the offer's reach.
  booked_there: Int = 0,          // How many of the offer's codes the forecast has come to.
  too_late: Set<TextId> = Set(),  // The codes that neither could send in time.
}

pub fn Rescue.new(here: Load, offer: Offer) -> Rescue {
  now = here.measured_at
  delay = offer.load.delay(now)
  Rescue {
    here: here.forecast(round_trip: delay * 2),
    there: offer.load.forecast(round_trip: delay * 2),
    arrival: now + delay,
    offer,
  }
}

// Decides whether to move the next code in line here. One that its link might pass over is at risk
// too, but only moves to a link that wouldn't. A forecast doesn't foresee a full minute, so
// `has_turns_here` says whether any link here could send it even if it went first.
pub fn Rescue.judge(edit self, job: Job, has_turns_here: Bool) -> Verdict {
  code = waiting_for(job)
  @is_cut_short = not @is_within_reach(code)
  if @is_cut_short { return :stop_looking }
  @judged += 1

  slot_here = if has_turns_here { @here.slot_for(code) } else { none }
  if slot_here?.has_ample_time != true {
    @book_there_before(code)
    if @there.slot_for(code, not_before: @arrival) is some(slot)
        and (slot_here is none or slot.has_ample_time) {
      @there.book(slot)
      return :suits
    }
  }

  if slot_here is some(slot) { @here.book(slot) } else { @too_late.add(job.text) }
  :keep_looking
}

// Amends a verdict on moving one of the other codes, merely to go sooner. That goes by a rougher
// estimate, which mustn't move a code that's too late. Nor may it search a long line in a round
// that doesn't reach to its end.
pub fn Rescue.amend(self, job: Job, verdict: Verdict) -> Verdict {
  if verdict is :stop_looking or (verdict is :suits and not @too_late.has(job.text)) {
    return verdict
  }

  if @is_cut_short and @offer.reach.through is none { :stop_looking } else { :keep_looking }
}

// The offer has to list all the codes that go before this one.
fn Rescue.is_within_reach(self, code: Waiting) -> Bool {
  is_asked_for = @offer.reach.through is some(last) and code.priority <= last
  is_listed = not @offer.has_more_codes
    or (@offer.codes.last() is some(last) and code.priority < last.priority)
  is_asked_for or (is_listed and @offer.reach.covers(@judged, code.priority))
}

// Books the codes there that go before this one, or will be under way when it arrives. Those that
// would expire take no turns.
fn Rescue.book_there_before(edit self, code: Waiting) {
  while @offer.codes.get(@booked_there) is some(other) {
    slot = @there.slot_for(other)
    starts_first = slot is some(early) and early.start < @arrival
    if other.priority > code.priority and not starts_first { return }
    if slot is some(taken) { @there.book(taken) }
    @booked_there += 1
  }
}
