// How a route starts texts afresh, when their links are silent or have answered too late.
part of route

// Puts back in line the texts that have waited long enough, and that another link here could send
// in time. A link is never that other one for its own text, since it would send all that's under
// way first.
fn Route.restart_here(edit self, policy: Policy, now: Duration, edit out: List<Output>) {
  claim @keeps_rules(out, old self, old out, now, moved: [])

  others = @lanes.filter_map((_, lane) => {
    if lane.link.is_answering() { lane.link.standby() } else { none }
  })

  @restart_stalled(
    policy,
    job => any_can_finish_after_texts_under_way(others, job, now),
    now,
    edit out,
  )
  stranded = @stranded(policy, job => any_can_finish_after_texts_under_way(others, job, now), now)
  for attempt in stranded {
    invariant @keeps_rules(out, old self, old out, now, moved: [])

    @add(@give_up(attempt, now, edit out), now)
  }
}

// The same, if the other link is in an offer. Trading picks urgent codes out of line, but not
// receipts, so the stranded receipts are returned to be handed over.
fn Route.restart_for_offer(
  edit self,
  there: Load,
  policy: Policy,
  now: Duration,
  edit out: List<Output>,
) -> List<Job> {
  claim every job in result { job.carrier == @carrier }
  claim @keeps_rules(out, old self, old out, now, moved: result)

  @restart_stalled(
    policy,
    job => there.can_take_over_after_texts_under_way(job, now),
    now,
    edit out,
  )
  stranded = @stranded(policy, job => there.can_take_over_after_texts_under_way(job, now), now)
  var receipts = List<Job>()
  for attempt in stranded {
    invariant @keeps_rules(out, old self, old out, now, moved: receipts)

    job = @give_up(attempt, now, edit out)
    if job.kind is :receipt { receipts.push(job) } else { @add(job, now) }
  }

  receipts
}

// Puts the overdue texts of each silent link back in line. Those that are worth holding stay on
// their links instead.
fn Route.restart_stalled(
  edit self,
  policy: Policy,
  others_can_finish: fn(Job) -> Bool,
  now: Duration,
  edit out: List<Output>,
) {
  claim @keeps_rules(out, old self, old out, now, moved: [])

  for id in @lanes.keys() {
    invariant @keeps_rules(out, old self, old out, now, moved: [])

    @lanes[id].link.hold_stalled(policy, others_can_finish, now)
    prove @keeps_rules(out, old self, old out, now, moved: [])
    spec before = self
    stalled = @lanes[id].link.abandon_stalled(policy, others_can_finish, now)
    prove every text: TextId {
      @copies(text) + copies_in(stalled, text) == before.copies(text)
    }

    spec returning = stalled
    for done, job in take stalled {
      invariant @keeps_rules(out, old self, old out, now, moved: returning[done..])

      fresh = @start_afresh(job, id, now, edit out)
      prove @keeps_rules(out, old self, old out, now, moved: returning[done..])
      @add(fresh, now)
    }
  }

  // Any link can finish a held receipt, since it never expires.
  if @has_held_receipt() {
    for _, edit lane in @lanes { lane.is_stumped = false }
  }
}

fn Route.stranded(
  self,
  policy: Policy,
  others_can_finish: fn(Job) -> Bool,
  now: Duration,
) -> List<AttemptId> {
  var attempts = List<AttemptId>()
  for id, lane in @lanes {
    for serial in lane.link.stranded(policy, others_can_finish, now) {
      attempts.push(AttemptId { link: id, serial })
    }
  }

  attempts
}

// Closes an attempt that's stranded or held, and returns its job to be started afresh.
fn Route.give_up(edit self, attempt: AttemptId, now: Duration, edit out: List<Output>) -> Job {
  claim result.carrier == @carrier and @keeps_rules(out, old self, old out, now, moved: [result])

  edit link = @lanes[attempt.link].link
  is_held = link.open[attempt.serial].is_held()
  var job = link.abandon(attempt.serial)
  if is_held { job.was_held = true }
  @start_afresh(job, attempt.link, now, edit out)
}

// Every job that's taken off a link comes through here, whatever the reason.
fn Route.start_afresh(
  edit self,
  take job: Job,
  taken_off: LinkId,
  now: Duration,
  edit out: List<Output>,
) -> Job {
  claim identical(self, Route { ..old self, last_activity: now })
    and adds_only_remarks(out, old out)
  claim result == restarted(old job)

  @note(:restarted(job.text, taken_off), now, edit out)
  restarted(job)
}
