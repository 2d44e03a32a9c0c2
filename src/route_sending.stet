// How a route sends its texts, and hears that they have arrived.
part of route

// Gives each link as many parts as it's free to send, before the next is tried.
pub fn Route.send(edit self, now: Duration, edit out: List<Output>) {
  claim @keeps_rules(out, old self, old out, now, moved: [])

  @expire_backlog(now, edit out)
  for id in @lanes.keys() {
    invariant @keeps_rules(out, old self, old out, now, moved: [])

    while @lanes[id].link.is_free(now) {
      if not @send_part(id, now, edit out) { break }
    }
  }
}

// Returns whether there was one for this free link. A text that's under way comes first, so that
// its parts stay close together. Then codes come before receipts.
fn Route.send_part(edit self, id: LinkId, now: Duration, edit out: List<Output>) -> Bool {
  claim @keeps_rules(out, old self, old out, now, moved: [])

  if @send_due_part(id, now, edit out) { return true }

  // Stating the rules after each step keeps the proof quick.
  prove @keeps_rules(out, old self, old out, now, moved: [])
  if not @start_job(id, now, edit out) { return false }
  prove @keeps_rules(out, old self, old out, now, moved: [])
  if not @send_due_part(id, now, edit out) {
    panic("a free link sends the text that it just started")
  }

  true
}

// Returns whether the link had one.
fn Route.send_due_part(edit self, id: LinkId, now: Duration, edit out: List<Output>) -> Bool {
  claim @keeps_rules(out, old self, old out, now, moved: [])

  part = @lanes[id].link.send(now) else return false
  out.push(:part(id, part))
  @last_activity = now
  true
}

// Returns whether there was one that the link could start.
fn Route.start_job(edit self, id: LinkId, now: Duration, edit out: List<Output>) -> Bool {
  claim @keeps_rules(out, old self, old out, now, moved: [])

  if @lanes[id].is_stumped { return false }
  match @take_job_for(id, now, edit out) {
    :job(job) => {
      spec before = self
      spec started = job
      @lanes[id].start(job, now)
      prove every text: TextId {
        @copies(text) == before.copies(text) + Int(started.text == text)
      }

      return true
    }
    :crowded_out => {}
    :none_in_time => @lanes[id].is_stumped = true
  }

  false
}

// Removes the job that a free link should start now. A held receipt has its place in line among the
// others, and this is when it's given up.
fn Route.take_job_for(edit self, id: LinkId, now: Duration, edit out: List<Output>) -> Choice {
  claim if result is :job(job) {
    job.carrier == @carrier and @keeps_rules(out, old self, old out, now, moved: [job])
  } else {
    @keeps_rules(out, old self, old out, now, moved: [])
  }

  of_codes = @lanes[id].take_next(edit @codes, now)
  if of_codes is :job(_) { return of_codes }

  next_held = @next_held(after: none)
  if next_held is some(held) and @lanes[id].weigh(@held_job(held), now) is :no_objection {
    earlier = @lanes[id].take_before(held.priority, edit @receipts, now)
    return :job(earlier else @give_up(held.attempt, now, edit out))
  }

  of_receipts = @lanes[id].take_next(edit @receipts, now)
  was_any_crowded_out = of_codes is :crowded_out or next_held is not none
  if of_receipts is :none_in_time and was_any_crowded_out { :crowded_out } else { of_receipts }
}

// Returns when a link that's waiting for its turn may next send.
pub fn Route.next_send_time(self, now: Duration) -> Duration? {
  @lanes
    .filter_map((_, lane) => {
      link = lane.link
      time = link.pacer.next_send_time(now)
      has_work = link.has_part_due() or @has_backlog() or @has_held_receipt()
      if time > now and has_work and link.is_answering() { time } else { none }
    })
    .min()
}

// Takes in an acknowledgment, or with none, the answer to a probe.
pub fn Route.hear(edit self, id: LinkId, ack: Ack?, now: Duration, edit out: List<Output>) {
  claim @keeps_texts(out, old self, old out, now, moved: [])
  claim @goes_by(heard_on(id, ack), out, old self, old out)

  if not @lanes[id].link.is_answering() { @note(:answering(id), now, edit out) }
  edit link = @lanes[id].link
  link.hear(now)
  if ack is some(given) and link.acknowledge(given, now) is some(job) {
    @note(:confirmed(job.text), now, edit out)
  }
}
