// Finds the codes that would expire in this gateway's line, and that another could send in time.
import ./backlog { Verdict, Waiting, waiting_for }
import ./load { Forecast, Load, Offer }
import ./protocol { Job, TextId }

// A search through both gateways' codes together, from the most urgent.
pub type Rescue {
  here: Forecast,
  there: Forecast,
  arrival: Duration,  // When a handover would get there.
  codes_there: [Waiting],
  booked_there: Int = 0,                       // How many of those the forecast has come to.
  pub readonly too_late: Set<TextId> = Set(),  // The codes that neither could send in time.
}

pub fn Rescue.new(here: Load, offer: Offer) -> Rescue {
  now = here.measured_at
  delay = offer.load.delay(now)
  Rescue {
    here: here.forecast(round_trip: delay * 2),
    there: offer.load.forecast(round_trip: delay * 2),
    arrival: now + delay,
    codes_there: offer.codes,
  }
}

// Decides whether to move the next code in line here. One that its link might pass over is at risk
// too, but only moves to a link that wouldn't.
pub fn Rescue.judge(edit self, job: Job) -> Verdict {
  code = waiting_for(job)
  slot_here = @here.slot_for(code)
  if slot_here?.has_ample_time != true {
    @book_there_before(code)
    if @there.slot_for(code, not_before: @arrival) is some(slot)
        and (slot_here is none or slot.has_ample_time) {
      @there.book(slot)
      return :suits
    }
  }

  if slot_here is some(slot) { @here.book(slot) } else { @too_late.add(job.text) }
  :keep_looking
}

// Books the codes there that go before this one, or will be under way when it arrives. Those that
// would expire take no turns.
fn Rescue.book_there_before(edit self, code: Waiting) {
  while @codes_there.get(@booked_there) is some(other) {
    slot = @there.slot_for(other)
    starts_first = slot is some(early) and early.start < @arrival
    if other.turn > code.turn and not starts_first { return }
    if slot is some(taken) { @there.book(taken) }
    @booked_there += 1
  }
}
