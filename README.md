# Receipt texts across gateways

Simulates text message gateways that send receipts and expiring sign-in codes over slow, unreliable
carrier links. You give it texts, link rates and outages. It reports what each phone put together,
and which texts expired, are stuck or may have arrived twice.

    stet build
    tmp/main examples/payday.json
    tmp/main examples/payday.json --timeline

`--timeline` lists every event first, and `--summary` shows how long codes and receipts waited, in
place of the phones. `--seed N` tries other luck on a lossy network, and `-` reads the scenario from
standard input. The same scenario and seed always give the same run. The exit code is 0 for any run,
1 for a mistake in the scenario, 2 for a bad command line or an unreadable file, and 3 if the output
couldn't be written. A reader that goes away, as `head` does, ends it with 141.

## A scenario
```json
{
  "gateways": [
    {"name": "Nairobi", "links": [{"name": "nbo", "carrier": "Safaricom", "parts_per_minute": 30}]},
    {"name": "Mombasa", "links": [{"name": "mba", "carrier": "Safaricom", "parts_per_minute": 60}]}
  ],
  "phones": [{"number": "0722000001", "carrier": "Safaricom"}],
  "texts": [
    {"name": "code-1", "kind": "code", "to": "0722000001", "gateway": "Nairobi",
      "at": 10, "expires": 70, "body": "Your sign-in code is 482913."}
  ],
  "outages": [{"kind": "acks_lost", "on": "nbo", "from": 9, "until": 120}],
  "network": {"delay": 0.1, "jitter": 0, "loss": 0, "repeats": 0, "seed": 1},
  "policy": {"ack_timeout": 2, "patience": 3, "receipt_patience": 60}
}
```
Here the code reaches the phone, Nairobi never hears so, and Mombasa sends it again.

Times are in seconds, up to 1,000,000,000. `at`, `expires`, `from` and `until` count from the start
of the run. `outages`, `network` and `policy` can be left out, and the last two show their defaults.

| Field | Meaning |
|-|-|
| A link's `burst` | How many turns it can save up, and so how many parts it can send at once. A whole number from 1 up to its `parts_per_minute`, and 1 if it's left out |
| A text's `kind` | `code`, which needs `expires`, or `receipt`, which may have it |
| A text's `gateway`, `at` | Where and when it's handed in. `at` is 0 if it's left out |
| An outage's `kind` | `link_down` loses everything on a link. `acks_lost` lets parts through but no replies. `gateway_cut_off` parts a gateway from the others, and leaves its links working |
| An outage's `until` | Leave it out for one that never ends |
| `delay`, `jitter` | Every message takes `delay`, and up to `jitter` more |
| `loss`, `repeats` | The chance, from 0 to 1, that a message is lost or arrives twice |
| `ack_timeout` | How long before a part is sent again. By default it's 2, or the longest round trip plus 1 if that's more |
| `patience` | How long a half-sent text waits for a silent link |
| `receipt_patience` | The same, for a receipt whose last part has gone out |
| `order_patience` | How long a receipt waits for the one before it to the same phone. Leave it out, and no order is kept or reported |

Any `ack_timeout` is obeyed, but **one far below the round trip makes a run very slow,** since parts
are repeated all the while. **Extreme `loss`,** of about 0.95 or more, **can leave receipts stuck.**

## What a gateway does
Each gateway knows only what it's told by message. Its rules start at src/gateway.stet.

- **It cuts** a long text as SMS does, and sends each part once the one before is acknowledged.
  Texts under way go first, then codes, then receipts.
- **It paces each link.** A link earns a turn in each gap, which is 2 seconds at 30 parts a minute.
  It starts with `burst` turns and saves no more than that. Each part spends one, and a link sends
  all that it can before the next is tried. Saved turns count when a link judges whether it could
  finish a text in time, but trading goes by the usual gap.
- **It notices silence.** An unacknowledged part is sent again in the same attempt, which can't make
  a second copy. If a link says nothing at all, the gateway only probes it until it answers.
- **It waits or starts afresh.** A text on a silent link starts afresh when another link could send
  it in time and its patience has run out. That can only make a second copy if the last part had
  gone out, so such a receipt waits longer. The patience of a text that expires is half its
  remaining time at most. If the link answers but no longer has the turns to finish the text in
  time, the text is treated as though the link had stayed silent.
- **It holds a receipt back** after that, if its last part has gone out and it has no expiry time.
  The attempt stays open until another link is free to start it, or another gateway could within
  five seconds. If its own link answers first, it carries on there, and makes no second copy.
- **It trades.** A gateway with a backlog asks the others how busy their links to that carrier are,
  and which codes are waiting for them. First it hands over the codes that would expire where they
  are, and could be sent in time there. Then it hands over the texts that would go sooner there.
  A line of more than 100 texts leaves a silent link by degrees, as the silence goes on.
- **It keeps order,** if `order_patience` is given. A receipt stays out of line until the gateway
  learns that the one just before it is confirmed, or its patience runs out. It asks the gateway
  where that one was handed in, which hears from whichever confirms it. Codes, and receipts that
  expire, neither wait nor are waited for.

**Trading won't always save every code that could be saved,** since gateways go by what they've been
told. An offer is out of date when it comes, and other gateways may be acting on it too. The
first 100 codes in two lines are compared each time that a gateway asks. That's every second, but
if all stay backed up it slows, to no more than a hundredth of a waiting code's life. Codes further
back are compared when many have just come in, and otherwise less often the longer the lines are.

The report says that a text *may have arrived twice* if two attempts sent its last part, which is
all that gateways can know. Beside that, it says how often the phone really showed it.

## Choosing `burst`
    {"name": "nbo", "carrier": "Safaricom", "parts_per_minute": 30, "burst": 5}

After a rest, this link sends five codes at once, where the fifth would have waited 8 seconds.

**No minute ever holds more than `parts_per_minute`,** even with turns in hand. So a link that stays
busy has to pause later in that minute. This one sends its 30th part at 50 seconds, and the next
five at 60. If `burst` is the whole rate, the pause can last a minute.

**It starts no more than it can finish.** A text stays in line if starting it would leave half-sent
either that text or one under way, going by the link's turns and the minute's limit. Another link
may take it, or it may be traded. Turns aren't kept for codes that haven't started, so receipts can
still spend them first. A large burst also puts more texts in doubt when a link dies.

## Choosing `order_patience`
With the setting, the report lists each time that a phone showed a receipt after a later one, under
*Out of order*. Run a scenario with 0, at which nothing waits, and then with longer times. Compare
the count on the last line with the waits that `--summary` gives:

    Waits
      codes     1 shown   median 0.600s   95% 0.600s   longest 0.600s
      receipts  20 shown  median 10.100s  95% 19.100s  longest 20.100s

A wait runs from a text's `at` to its first showing, so texts that were never shown aren't in it.

**A busy phone needs a long patience.** At best its receipts go one for each round trip, however
many links are free, and each one's patience runs from its own `at`. If a shop is sent thousands at
once, those still waiting all run out together, and may then arrive in any order.

## What's proved, and what's tested
**Proved of every run that finishes,** whatever the scenario, and whichever messages are lost,
repeated or reordered. The numbers are those of the rules in NOTES.md, and the claims are on `run`
in src/simulation.stet and `tally` in src/outcomes.stet. For the parts that a phone combines, see
`Phone.receive`, and for where handovers go, `World.schedule`.
1. What a phone shows is a whole text, exactly as it was written, and meant for that phone. It's
   made of the parts of one attempt, and no attempt is shown twice.
2. All parts of one attempt use the same link, and belong to the same text.
3. No link sends more parts in any minute than its rate, counting repeats, whatever its `burst`.
4. No part of a text is sent once that text has expired.
5. A part goes only on a link to its phone's carrier, and texts are handed only to a gateway that
   has such a link.
6. Each text ends exactly once. It's confirmed, or it's dropped no sooner than its expiry time, or
   it's still in a gateway or a handover at the end. One that's still there counts as stuck if it
   has no expiry time, and as expired if it has one.
7. A text that a phone showed twice is flagged as one that may have arrived twice. A text is flagged
   only if two attempts sent its last part.
8. A text that's confirmed was shown on its phone, whole.

Rule 11 and the rest of rule 3 are proved of every such run too:
- With `order_patience`, no part of a receipt is sent until its phone has shown the receipt just
  before it, or it has waited that long since its `at`. Working out which receipt is just before it
  is only tested.
- No link sends more than `burst` parts in one instant. In any stretch of time, it sends no more
  than `burst` plus what its rate earns in that time.

**Proved of single steps.** That a whole run takes these steps at the right time, and with the right
facts, is only tested.
- A phone shows a text as soon as its last missing part arrives.
- With a `burst` of 1, a link has a turn exactly when a gap has passed since its last part. It
  reckons on a gap for each part after that (rule 3).
- A link never goes back to an attempt that it has given up.
- A gateway offers to take work only if it has an answering link to that carrier.
- Once an attempt has sent the last part of a receipt with no expiry time, it waits at least
  `receipt_patience` for a silent link.
- Such a receipt is held, and isn't put back in line with the link's other stalled texts (part of
  rule 9). That goes for its later attempts too, though remembering that it was held is only tested.
  Only a text that expires is picked as one that its link has answered too late for.
- A gateway asks to be woken by the time that a waiting receipt's `order_patience` runs out, and
  then puts that receipt in line (rule 12).

**Where the proofs stop.** They start from the scenario as it has been read, go by the simulation's
own clock, and end at the list of outcomes that the report is written from. They don't say that any
text gets through: gateways that sent nothing at all would satisfy them. Nor do they say that a run
finishes, or that it can't panic. A text that's reported as expired or stuck may still have reached
its phone, and the report says so when it did.

**Only tested:**
- That texts get through. In random storms, every text that has hours to spare and a way to a
  working link must be confirmed. Tighter deadlines are tried on a calm network, and with links that
  die. They're also tried on overloaded links, on slow ones with a gateway to trade with, and in
  outages with a spare link. Nothing says that as many get through as could.
- That a code that can't wait moves first, and stays if it would be too late there as well.
- Rules 9 and 10, on holding receipts. Random runs are audited for a receipt in doubt being given up
  only as another link starts it or it's handed over, and the storms above include held receipts.
  The five seconds are tried on a calm network.
- That a text has one attempt at a time. Random runs are audited for this, and for rules 1 to 8 and
  11 to 13 again.
- Rule 13, that a burst starts no text on turns that another needs. A link's choices are compared
  with a plain playing-out of its turns. In random runs on a quick network, it must finish every
  text that it starts, and start together those that would only just all be in time.
- Rule 14, that a text leaves an answering link only if it can't finish there. Random runs are
  audited for it roughly, and short outages are compared with endless ones and with having no spare.
- That a link uses its saved turns as soon as it may, and counts them rightly for a text that
  expires. Its turns are compared with a plain count, and the rest is tried on examples and on lone
  codes. That whole runs with a `burst` of 1 are as they were rests on the examples from before it.
- That a waiting receipt is freed when the one before is confirmed: at once in the same gateway, in
  three seconds on the default network, and in the end in any storm that ends. Also that it's in no
  other text's way meanwhile, and that a patience of 0 leaves a run as it was.
- What's printed. The report is compared with a plain one on random runs, and the timeline with
  examples. That includes the "(late)" mark, where an unconfirmed text was left, what's out of order
  and the waits.
- Reading a scenario, which is tried on examples and by writing random ones out and reading them
  back.
- The clock, the network's faults, SMS part sizes, the order in which texts go, and which are
  traded.
- Speed. The tests run the first four of the cases below, and count the moves and messages of
  smaller ones.

**Checked on every run:** the tally panics, with exit code 101, if a part or a showing belongs to no
text in the scenario, which the proofs don't rule out. It also does if a text has no ending or has
two, which they do. The run panics if its clock would go back, which the proof of rule 11 relies on.

## Speed
These are runs of 100,000 texts with `--summary`, and one link at each gateway. Most others take a
few seconds, with `order_patience` too. The time grows with the gateways that stay backed up.

| Run | Time | Memory |
|-|-|-|
| Receipts all at once at three gateways, with `loss` 0.02 and `jitter` 0.2 | under 1 s | 110 MB |
| A day of ten-minute codes that overloads ten gateways | 8 to 10 s | 130 MB |
| A quiet year of receipts, three of which are stuck | under 1 s | 100 MB |
| Long codes all at once on a link with a `burst` of 30,000 | 1 to 2 s | 250 MB |
| The overloaded day with a `burst` of 3 | 15 s | 370 MB |
| The overloaded day with one-minute codes, or with twenty gateways | 20 s | 130 MB |
| The quiet year with one link down throughout | 8 s | 100 MB |

A day's outage on a link with a `burst` in the tens of thousands still takes half a minute or more
(see REVIEWS.md).
