// Decides which held receipts to hand over. Each may have arrived, so it isn't given up for a place
// in another gateway's line, from which it could even be traded back.
import ./backlog { Verdict, priority_of, waiting_for }
import ./load { Forecast, Load, is_sooner_there }
import ./protocol { Job }

// The other gateway has to be able to start it this soon after getting it.
const longest_wait = 5s

// The room that an offer has for held receipts, which are judged from the oldest.
pub type Opening {
  here: Load,
  there: Load,
  forecast: Forecast,
  arrival: Duration,
  fellows: List<Job>,  // The receipts in the same handover that aren't booked yet, last first.
  parts_staying: Int = 0,
}

// `urgent` and `receipts` are being handed over too. An offer doesn't say how old its receipts are,
// so all of those are taken to go first.
pub fn Opening.new(here: Load, offered: Load, urgent: [Job], receipts: [Job]) -> Opening {
  delay = offered.delay(here.measured_at)
  arrival = here.measured_at + delay
  var opening = Opening {
    here,
    there: offered,
    forecast: offered.forecast(round_trip: delay * 2),
    arrival,
    fellows: receipts.sorted_by(job => priority_of(job)).reversed(),
  }

  waiting = offered.code_parts + offered.receipt_parts
  opening.forecast.book_parts(waiting, not_before: 0s, until: arrival + longest_wait)
  for job in urgent { opening.book_ahead(job) }
  opening
}

pub fn Opening.judge(edit self, job: Job) -> Verdict {
  while @fellows.last() is some(fellow) and priority_of(fellow) < priority_of(job) {
    @book_ahead(fellow)
    _ = @fellows.pop()
  }

  slot = @forecast.slot_for(waiting_for(job), not_before: @arrival)
    else panic("an offer comes from an answering link, and a held receipt never expires")
  if slot.start > @arrival + longest_wait { return :stop_looking }

  parts_ahead = @here.code_parts + @parts_staying
  if not is_sooner_there(:receipt, job.parts.size, parts_ahead, @here, @there) {
    @parts_staying += job.parts.size
    return :keep_looking
  }

  @forecast.book(slot)
  @there.add(job, 1)
  :suits
}

fn Opening.book_ahead(edit self, job: Job) {
  @forecast.book_parts(job.parts.size, not_before: @arrival, until: @arrival + longest_wait)
  @there.add(job, 1)
}
