// What a route does in each of its gateway's rounds.
part of route

// Does the work that's driven by time.
pub fn Route.review(edit self, policy: Policy, now: Duration, edit out: List<Output>) {
  claim @keeps_rules(out, old self, old out, now, moved: [])

  for id in @lanes.keys() {
    invariant @keeps_rules(out, old self, old out, now, moved: [])

    @review_link(id, policy, now, edit out)
  }

  if @has_stalled_text(now) { @restart_here(policy, now, edit out) }
  is_urgent = not @has_answering_link() or @has_stalled_text(now)
  @asking.start_round(@codes, @receipts, is_urgent, now)
}

fn Route.review_link(edit self, id: LinkId, policy: Policy, now: Duration, edit out: List<Output>) {
  claim @keeps_rules(out, old self, old out, now, moved: [])

  was_answering = @lanes[id].link.is_answering()
  @lanes[id].link.time_out(now, policy.ack_timeout)
  if not @lanes[id].link.is_answering() {
    if was_answering { @note(:silent(id), now, edit out) }
    out.push(:probe(id))
  }

  prove @keeps_rules(out, old self, old out, now, moved: [])
  @note_expired(@lanes[id].link.remove_expired(now), now, edit out)
}

// Returns what to ask the other gateways in this round, if anything.
pub fn Route.help_wanted(self, now: Duration) -> Reach? {
  reach = try @asking.reach
  if @has_backlog() or @has_stalled_text(now) { reach } else { none }
}
