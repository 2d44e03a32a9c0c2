# Notes

## Open questions
- **Should a link that answers too late go on sending a text that it can't finish?** The ticket says
  to treat the text "as though the link had stayed silent", and a silent link sends nothing. So once
  the link's turns alone rule the text out, no more of it is sent there, even if no other link can
  take it. Those turns go to other texts.

## Rules that must always hold
1. A phone shows only whole texts, exactly as they were written. Parts from different attempts never
   combine.
2. All parts of one attempt use the same link.
3. No link sends faster than its rate, even when it repeats a part or has turns saved up. No minute,
   wherever it starts, holds more parts than `parts_per_minute`.
4. No part of a code is sent once the code has expired.
5. Work moves only to a link that serves the recipient's carrier.
6. No text vanishes. Each one is confirmed, expires, or is reported as stuck.
7. A text that reached a phone twice is always reported as one that may have.
8. A text that's reported as confirmed really reached its phone, whole.
9. A receipt that may have arrived, and has no expiry time, is never given up only to wait in its
   own gateway's line.
10. Holding a receipt back never leaves it stuck while its gateway can reach a working link to its
    carrier.
11. With `order_patience`, no part of a receipt is sent before the one just before it has reached
    the phone, unless it has waited out `order_patience`.
12. Waiting for order never loses a receipt, or keeps it out of line beyond `order_patience`.
13. A link never sends more than `burst` parts in one instant, however long it has been idle.
14. With `burst` left out or 1, a link saves nothing up, so its parts are at least a gap apart and
    every run is as it would be without the setting.
15. A link with a `burst` above 1 never starts a text on turns that one under way needs to finish in
    time.
16. A text is taken off an answering link only if it can't finish there in time.

## Other rules
- A link serves exactly one carrier.
- Gateways don't crash or forget their work. They only lose links, or are cut off from the others.
- A receipt that may have arrived is in the end risked twice, rather than left unconfirmed.
- An unanswered handover is never taken back, since the other gateway may be sending its texts. They
  wait until the two can talk again, so a gateway that's cut off for good may leave receipts stuck.
- A text under way goes before a code, so a code can expire behind a long receipt.
- A gateway whose only link falls silent may hand over its whole backlog. But if more than 100 texts
  are in line, it trades as though a silent link will be back after 100 times as long as it has been
  silent. It stops counting on the link once that's longer than the link would take over the line.
- Any `ack_timeout` is obeyed, however far below the round trip it is.
- A text in the GSM alphabet has 160 characters alone or 153 in a part, and `€` and the other
  escaped characters count twice. Any other text has 70 or 67, and an emoji counts twice. There's no
  limit on the number of parts, and attempt numbers never wrap around as real SMS references do.
- A link starts with `burst` turns, and earns one in each gap until it has that many again. It keeps
  fractions, and goes on earning while it's silent or waiting for rule 3. Each part spends a whole
  turn, even a repeated one. Probes don't count as parts.
- A gap is a minute divided by the link's rate, rounded up to a microsecond.
- A link sends all that it can in an instant before its gateway's next link is tried.
- A text has expired at the instant of `expires`. A part sent before then may arrive after, and the
  report marks a text that's shown then as late.
- A text counts as expired if no gateway confirmed it, even if the phone showed it. One that never
  expires and was never confirmed is stuck.
- Among codes, and among receipts, the soonest to expire goes first, and then the oldest. Without
  `order_patience`, texts to one phone may arrive in any order.
- A link passes over a text of several parts whose time is short, going by its turns and its slowest
  round trip so far. If it passes over all of one kind, it tries the one with the most time left.
- A link never starts a text that its turns and rule 3 alone would leave half-sent. That text can
  still be traded. Slow acknowledgments rule nothing out, so even a doomed code goes before receipts.
- Saved turns count in both of those judgments, and in whether a text on a silent link could start
  afresh on another of its gateway's.
- Texts under way on a link take turns a part each, however urgent they are. With a `burst` above 1,
  the link reckons on that order, and on no lost part, to see whether a new text would leave itself
  or another half-sent. One under way that can't finish anyway isn't protected.
- A text that's refused for that reason doesn't hold up those behind it that fit. Only held receipts
  stay in their order.
- Trading reckons on one part in each gap from a link's next turn. It foresees neither the other
  saved turns nor a later wait for rule 3. But a code counts as one that would expire where it is if
  rule 3 leaves no link there the turns for it, after the texts under way.
- A receipt with no expiry time, whose last part has gone out in any attempt, is *held* once its
  patience has run out. It keeps that attempt until another link of its gateway starts it there and
  then, or it's handed to a gateway that could start it within five seconds of getting it, going by
  that one's offer.
- If a held receipt's link answers, the same attempt carries on, and a late acknowledgment confirms
  it. Its patience starts again if the link falls silent again.
- A held receipt keeps its place in its own gateway's line. At another, every text that's waiting is
  taken to go before it. It isn't handed over if a link here would send it about as soon.
- A text stalls when a part of it goes unacknowledged, or when its link falls silent. It's
  *stranded* if the link answers but can't finish it in time, going by its turns and the other texts
  under way. Its patience runs from when it last stalled. Round trips strand nothing.
- If several are stranded, the newest leave first, and only until the rest can finish.
- A stranded code goes back in line, from where it may be traded. A stranded receipt that only
  another gateway could send in time is handed to it at once.
- Each fresh start makes a text more patient: by 1 second, then 3, then 7 and so on.
- An acknowledgment for an attempt that was given up confirms nothing.
- A code that would expire where it is moves to a gateway that could send it in time, before any
  text that can wait. Texts under way there are in its way, and so are the codes that would go
  before it, unless they'd expire unsent. Codes that would go after it aren't, even if it makes them
  late.
- A code that would be too late there as well stays where it is, even if its own links are silent.
- A code that its link might pass over counts as one that would expire, if it'd have ample time
  there.
- Any other text is traded only if that should gain it more than a second, counting the move itself,
  or its gateway has no answering link to the carrier. The least urgent of each kind move first. A
  receipt never moves to links that would be too late for it even if it went first.
- A gateway checks timeouts, probes and asks for help once a second, so each may be a second late.
  After 100 seconds in which nothing moves, it slows to a hundredth of that idle time. Holding
  a receipt isn't movement, so one that's held for an hour may be handed over 36 seconds late. Nor
  does another carrier's traffic count once it's through.
- A gateway with a backlog asks less often if the others are backed up too. It pauses for a
  hundredth of the least of three times: how long it has had a backlog, the shortest line that it
  was offered for its most urgent kind, and the shortest life that any waiting text was given. It
  doesn't pause if a text is stranded or on a silent link, or if no link answers.
- A phone's receipts are in order of `at`, and then as the scenario lists them, whichever gateways
  they're handed in at. Codes, and receipts that expire, neither wait nor are waited for.
- With `order_patience`, a receipt stays out of line until its gateway learns that the one just
  before it is confirmed, or exactly that long after its own `at`. Meanwhile it isn't sent, traded
  or counted in an offer. Then it takes its place by its age. With 0, nothing waits.
- A receipt waits only for the one just before it, so it may follow one that went ahead of others.
  It waits even for one that can never be sent. If its gateway already knows, it doesn't wait, and
  the timeline says nothing.
- The gateway that confirms a receipt knows at once. Others learn through the gateway where it was
  handed in, so they can't while that one is cut off. On the default network with no outage, they
  learn within three seconds of the confirmation, or of the waiting receipt's `at` if that's later.
- Word that isn't answered is sent again every second. After 100 seconds, that slows to a hundredth
  of the time since there was anything new to tell that gateway.
- A showing is out of order if the phone has already shown a later receipt in the order. Second
  copies count, and so does every run with the setting, even at 0.
- A wait runs from a text's `at` to its first showing, confirmed or not. Receipts that expire count
  as receipts. The median and 95% are the shortest waits that at least that share didn't exceed.
- A carrier acknowledges a part when the phone has it, and phones are always on.
- An outage loses any message that's on its way at any moment of it.
- A text for a carrier that no link serves isn't a mistake in the scenario. It expires or is stuck.
- A run lasts until nothing more can happen, or for 10^12 simulated seconds. With a `loss` of about
  0.95 or more, probes can slow so far that receipts are still waiting then, and are called stuck.
