// How a route offers to take work from other gateways, and picks what to give them.
part of route

// A line of more texts than this isn't handed over for a moment's silence, only to be handed back.
// Its link is expected to answer again, after this many times as long as it has been silent.
const long_line = 100
const silence_factor = 100

pub fn Route.offer(self, reach: Reach, now: Duration) -> Offer? {
  // A gateway offers to take work just when it has a working link to that carrier.
  claim (result is not none) == any _, lane in @lanes {
    lane.link.carrier == @carrier and lane.link.silent_since is none
  }

  if not @has_answering_link() { return none }

  // Texts that no link here will start are in nobody's way.
  load = @load(now)
  if @lanes.all((_, lane) => lane.is_stumped or not lane.link.is_answering()) {
    idle = Load { ..load, code_parts: 0, receipt_parts: 0 }
    return Offer { load: idle, reach, codes: Frozen.of([]) }
  }

  codes = @codes.front((position, priority) => reach.covers(position, priority))
  Offer { load, reach, has_more_codes: codes.size < @codes.size(), codes: Frozen.of(codes) }
}

fn Route.load(self, now: Duration) -> Load {
  links = @lanes.filter_map((_, lane) => {
    if lane.link.is_answering() { lane.link.pace(now) } else { none }
  })

  Load {
    measured_at: now,
    links,
    code_parts: @codes.part_count,
    receipt_parts: @receipts.part_count + @lanes.map((_, lane) => lane.link.held_parts).sum(),
  }
}

// Returns when this gateway expects the link to be working, unless it's not worth waiting for.
fn Route.working_at(self, link: Link, now: Duration) -> Duration? {
  since = link.silent_since else return now
  if @codes.size() + @receipts.size() <= long_line { return none }
  wait = (now - since) * silence_factor
  if wait < link.pacer.gap * (@codes.part_count + @receipts.part_count) { now + wait } else { none }
}

// The load that it goes by when it gives work away.
fn Route.expected_load(self, now: Duration) -> Load {
  links = @lanes.filter_map((_, lane) => lane.link.pace(try @working_at(lane.link, now)))
  Load { ..@load(now), links }
}

// Removes the jobs that should go to the gateway that made this offer.
pub fn Route.give_away(
  edit self,
  offer: Offer,
  giver_count: Int,
  policy: Policy,
  now: Duration,
  edit out: List<Output>,
) -> List<Job> {
  claim every job in result { job.carrier == @carrier }
  claim @keeps_rules(out, old self, old out, now, moved: result)

  @asking.hear(offer)
  @expire_backlog(now, edit out)
  stranded = @restart_for_offer(offer.load, policy, now, edit out)
  prove @keeps_rules(out, old self, old out, now, moved: stranded)
  jobs = stranded + @take_for_offer(offer, stranded, giver_count, now, edit out)
  prove @keeps_rules(out, old self, old out, now, moved: jobs)
  if not jobs.is_empty() { @last_activity = now }
  jobs
}

// Removes the codes that only the other gateway could send in time, and then the jobs that it would
// send sooner. Held receipts only go if it could start them almost at once. `given` are the
// jobs that are going there already.
//
// Other gateways may be acting on the same offer, so for those that can wait, each job that's given
// counts once for each possible giver. Otherwise they would all swamp the idlest one, which would
// hand the work back.
fn Route.take_for_offer(
  edit self,
  offer: Offer,
  given: [Job],
  giver_count: Int,
  now: Duration,
  edit out: List<Output>,
) -> List<Job> {
  claim every job in result { job.carrier == @carrier }
  claim @keeps_rules(out, old self, old out, now, moved: result)

  links = @lanes.filter_map((_, lane) => @working_at(lane.link, now).map(_ => lane.link.standby()))
  var rescue = Rescue.new(@expected_load(now), offer)
  rescued = @codes.take_from_start(job => {
    rescue.judge(job, has_turns_here: any_can_finish_after_texts_under_way(links, job, now))
  })

  var here = @expected_load(now), there = offer.load
  for job in given + rescued { there.add(job, giver_count) }
  codes = take_for_trade(edit @codes, edit here, edit there, giver_count, (job, verdict) => {
    rescue.amend(job, verdict)
  })

  receipts =
    take_for_trade(edit @receipts, edit here, edit there, giver_count, (_, verdict) => verdict)
  if not @has_held_receipt() { return rescued + codes + receipts }

  opening = Opening.new(here, offer.load, given + rescued + codes, receipts)
  rescued + codes + receipts + @give_up_held_for(opening, now, edit out)
}

fn Route.give_up_held_for(
  edit self,
  take opening: Opening,
  now: Duration,
  edit out: List<Output>,
) -> List<Job> {
  claim every job in result { job.carrier == @carrier }
  claim @keeps_rules(out, old self, old out, now, moved: result)

  var jobs = List<Job>(), last: Priority? = none
  while @next_held(after: last) is some(held) {
    invariant @keeps_rules(out, old self, old out, now, moved: jobs)

    last = held.priority
    match opening.judge(@held_job(held)) {
      :suits => jobs.push(@give_up(held.attempt, now, edit out))
      :keep_looking => {}
      :stop_looking => break
    }
  }

  jobs
}

fn take_for_trade(
  edit backlog: Backlog,
  edit here: Load,
  edit there: Load,
  giver_count: Int,
  amend: fn(Job, Verdict) -> Verdict,
) -> List<Job> {
  claim backlog.has_lost_all_of(result, old backlog)

  var parts_behind = 0
  backlog.take_from_end(job => {
    verdict = amend(job, judge_move(job, here, there, parts_behind))
    if verdict is :suits {
      here.remove(job)
      there.add(job, giver_count)
    } else {
      parts_behind += job.parts.size
    }

    verdict
  })
}
