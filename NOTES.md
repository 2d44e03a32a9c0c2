# Notes
These are the rules that a change has to keep. README.md explains the words that they use.

## Rules that must always hold
The code, the tests and README.md cite these by number.

1. A phone shows only whole texts, exactly as they were written. Parts from different attempts never
   combine.
2. All parts of one attempt use the same link.
3. No link sends faster than its rate and `burst` allow, even when it repeats a part or has long
   been idle. No minute, wherever it starts, holds more parts than `parts_per_minute`, and no
   instant more than `burst`. With a `burst` of 1, parts are at least a gap apart.
4. No part of a code is sent once the code has expired.
5. Work moves only to a link that serves the recipient's carrier.
6. No text vanishes. Each one is confirmed, expires, or is reported as stuck.
7. A text that reached a phone twice is always reported as one that may have.
8. A text that's reported as confirmed really reached its phone, whole.
9. A receipt that may have arrived, and has no expiry time, is never given up only to wait in its
   own gateway's line.
10. Holding a receipt back never leaves it stuck while its gateway can reach a working link to its
    carrier.
11. With `order_patience`, no part of a receipt is sent before the one just before it has reached
    the phone, unless it has waited out `order_patience`.
12. Waiting for order never loses a receipt, or keeps it out of line beyond `order_patience`.
13. A link with a `burst` above 1 never starts a text on turns that one under way needs to finish in
    time.
14. A text is taken off an answering link only if it can't finish there in time.

## Other rules
### The simulated world
- Gateways don't crash or forget their work, and phones are always on. A carrier acknowledges a part
  when the phone has it.
- An outage loses any message that's on its way at any moment of it.
- A text for a carrier that no link serves isn't a mistake in the scenario. It expires or is stuck.
- A text has expired at the instant of `expires`. A part sent before then may arrive after, and
  still confirm the text.
- A run lasts until nothing more can happen, or for 10^12 simulated seconds.

### Parts and turns
- A text in the GSM alphabet has 160 characters alone or 153 in a part, and `€` and the other
  escaped characters count twice. Any other text has 70 or 67, and an emoji counts twice. There's no
  limit on the number of parts, and attempt numbers never wrap around as real SMS references do.
- A gap is rounded up to a microsecond. A link keeps fractions of a turn, and goes on earning while
  it's silent or waiting for room in its minute. A repeated part spends a turn, and a probe doesn't.

### Which text a link sends
- Among codes, and among receipts, the soonest to expire goes first, and then the oldest.
- A link passes over a text of several parts whose time is short, going by its turns and its slowest
  round trip so far. If it passes over all of one kind, it tries the one with the most time left.
- A link never starts a text that rule 3 alone would leave half-sent, though that text can still be
  traded. Slow acknowledgments rule nothing out, so even a doomed code goes before receipts.
- Texts under way on a link send a part each in rotation, however urgent they are. For rule 13, the
  link reckons on that order and on no lost part, and doesn't protect one that can't finish anyway.
- A text that's refused for the sake of those under way doesn't keep back the ones behind it that
  fit. Only held receipts stay in their order.

### Starting afresh
- The patience of a text that expires is half its remaining time at most. Within that, each fresh
  start makes a text more patient: by 1 second, then 3, then 7 and so on.
- A text stalls when a part of it goes unacknowledged, or when its link falls silent. Only a text
  that has stalled can be stranded. That goes by its link's turns and the other texts under way, and
  not by round trips. Its patience runs from when it last stalled.
- Once its link's turns alone rule a stranded text out, no more of it is sent there, even if no
  other link can take it. Those turns go to other texts.
- If several are stranded, the newest leave first, and only until the rest can finish.
- A stranded code goes back in line, from where it may be traded. A stranded receipt that only
  another gateway could send in time is handed to it at once.
- An acknowledgment for an attempt that was given up confirms nothing.

### Held receipts
- A receipt is held if its last part has gone out in any attempt, and not just the latest. In the
  end it's risked twice, rather than left unconfirmed.
- A late acknowledgment confirms a held receipt. If its link answers and then falls silent again,
  its patience starts again.
- A held receipt keeps its place in its own gateway's line, and isn't handed over if a link there
  would send it about as soon. Another gateway's five seconds run from when it would get the
  receipt, and every text that's waiting there is taken to go first.

### Trading
- A code that would expire where it is moves if the other gateway could send it in time. Texts under
  way there are in its way, and so are the codes that would go before it, unless they'd expire
  unsent. If it would be too late there as well, it stays, even if its own links are silent.
- A code counts as one that would expire if rule 3 leaves no link of its gateway the turns for it,
  after the texts under way. So does one that its link might pass over, if it would have ample time
  at the other gateway.
- Any other text is traded only if that should gain it more than a second, counting the move itself,
  or its gateway has no answering link to the carrier. The least urgent of each kind move first. A
  receipt never moves to links that would be too late for it even if it went first.
- A gateway whose only link falls silent may hand over its whole line. But if more than 100 texts
  are in line, it trades as though a silent link will be back after 100 times as long as it has been
  silent. It stops counting on the link once that's longer than the link would take over the line.
- The first 100 codes in two lines are compared each time that a gateway asks. Codes further back
  are compared when many have just come in, and otherwise less often the longer the lines are.

### How often a gateway acts
- A gateway checks timeouts, probes and asks for help in a *round*, once a second, so each may be a
  second late. After 100 seconds in which nothing moves, it slows to a hundredth of that idle time.
  Holding a receipt isn't movement, so one that's held for an hour may be handed over 36 seconds
  late. Nor does another carrier's traffic count once it's through.
- A gateway with a backlog asks less often if the others are backed up too. It pauses for a
  hundredth of the least of three times: how long it has had a backlog, the shortest line that it
  was offered for its most urgent kind, and the shortest life that any waiting text was given. It
  doesn't pause if a text is stranded or on a silent link, or if no link answers.

### The order of receipts
- A phone's receipts are in order of `at`, and then as the scenario lists them, whichever gateways
  they're handed in at.
- A receipt that's waiting for order isn't sent, traded or counted in an offer. When its wait ends,
  it takes its place in line by its age.
- A receipt waits only for the one just before it, so it may follow one that went ahead of others.
  It waits even for one that can never be sent. If its gateway already knows that one is confirmed,
  it doesn't wait, and the timeline says nothing.
- The gateway that confirms a receipt knows at once. On the default network with no outage, others
  learn within three seconds of the confirmation, or of the waiting receipt's `at` if that's later.
- Word that isn't answered is sent again every second. After 100 seconds, that slows to a hundredth
  of the time since there was anything new to tell that gateway.

### The report
- A second copy of a receipt can be out of order, as the first can.
- A text that was shown has a wait, whether or not it was confirmed. Receipts that expire count as
  receipts. The median and 95% are the shortest waits that at least that share didn't exceed.
