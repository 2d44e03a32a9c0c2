# Receipt texts across gateways

A mobile money operator sends receipts and sign-in codes through several gateways, whose links to
the carriers are slow and sometimes fail. This program simulates those gateways, so that you can see
what a busy day or an outage would do. You give it texts, link rates and outages. It reports what
each phone showed, and which texts expired, are stuck or may have arrived twice.

## An example
Build the program with `stet build`, and give it a scenario. In this one, Nairobi's link stops
passing on the carrier's acknowledgments just before a sign-in code is sent.

```sh
tmp/main - <<'END'
{
  "gateways": [
    {"name": "Nairobi", "links": [{"name": "nbo", "carrier": "Safaricom", "parts_per_minute": 30}]},
    {"name": "Mombasa", "links": [{"name": "mba", "carrier": "Safaricom", "parts_per_minute": 60}]}
  ],
  "phones": [{"number": "0722000001", "carrier": "Safaricom"}],
  "texts": [
    {"name": "rent", "kind": "receipt", "to": "0722000001", "gateway": "Nairobi",
      "body": "Ksh6,000.00 sent to Otieno."},
    {"name": "code-1", "kind": "code", "to": "0722000001", "gateway": "Nairobi",
      "at": 10, "expires": 70, "body": "Your sign-in code is 482913."}
  ],
  "outages": [{"kind": "acks_lost", "on": "nbo", "from": 9, "until": 120}]
}
END
```

It prints this report:

```text
Phone 0722000001 (Safaricom)
  0.100s   rent    nbo  "Ksh6,000.00 sent to Otieno."
  10.100s  code-1  nbo  "Your sign-in code is 482913."
  15.400s  code-1  mba  "Your sign-in code is 482913."

Expired
  none

May have arrived twice
  code-1  sent in full on nbo, then mba; the phone showed it twice

Stuck
  none

Links
  nbo  Nairobi to Safaricom  2 parts sent
  mba  Mombasa to Safaricom  1 part sent

Trades
  Nairobi to Mombasa  1 text

2 texts: 2 confirmed, 0 expired, 0 stuck. 1 may have arrived twice.
```

The receipt went straight through. The code reached the phone too, but Nairobi never heard so. It
handed the code to Mombasa, which sent it again.

- **Phone** lists each text that a phone showed, with the time and the link that it came on. A text
  that had expired by then is marked `(late)`.
- **Expired** and **Stuck** list the texts that no gateway *confirmed*, by hearing an acknowledgment
  for every part. Such a text is stuck if it has no expiry time. Each line says where the text ended
  up and how far it got, since it may have reached its phone all the same.
- **May have arrived twice** lists the texts that were sent in full more than once, which is all
  that gateways can know. Beside that, it says how often the phone really showed each one.
- **Links** counts the parts that each link sent, including repeats.
- **Trades** counts the texts that each gateway handed to another.

## Running it
The program takes a scenario's file, or `-` for standard input. There's a larger scenario to try in
examples/payday.json. The same scenario and seed always give the same run.

| Option | What it does |
|-|-|
| `--timeline` | Lists every event before the report |
| `--summary` | Shows how long codes and receipts waited, in place of the phones |
| `--seed N` | Tries other luck on a lossy network |

The exit code is 0 for any run, 1 for a mistake in the scenario, 2 for a bad command line or an
unreadable file, and 3 if the output couldn't be written. A reader that goes away, as `head` does,
ends it with 141.

## What a gateway does
A gateway cuts a long text into *parts*, as SMS does, and sends them on its *links*, each of which
serves one carrier. Three more words are used throughout:

- An *attempt* is one try at sending a whole text on one link. A phone ignores a part that's
  repeated within an attempt, so only a new attempt can make a second copy.
- A *turn* is a link's right to send one part. A link earns one in each *gap*, which is a minute
  divided by its rate, so 2 seconds at 30 parts a minute.
- A link falls *silent* when a part goes unacknowledged and nothing at all has been heard from the
  link since it went. The gateway then sends only probes on that link, until it answers.

Each gateway knows only what it's told by message. Its code starts at src/gateway.stet, and NOTES.md
has the finer rules.

- **It sends** each part once the one before is acknowledged, and repeats one that isn't. Texts
  under way go first, then codes, then receipts.
- **It waits or starts afresh.** A text on a silent link waits for a time, which is its *patience*.
  Then it starts afresh in a new attempt, if another link could send it in time. That can only make
  a second copy if the last part had gone out, so such a receipt waits longer. If the link answers
  but no longer has the turns to finish the text in time, the text is *stranded*, and is treated as
  though the link had stayed silent.
- **It holds a receipt back** even after its patience, if its last part has gone out and it has no
  expiry time. The attempt stays open until another link is free to start it, or another gateway
  could within five seconds. If its own link answers first, it carries on there.
- **It trades.** A gateway with a backlog asks the others how busy their links to that carrier are,
  and which codes are waiting for them. Each replies with an *offer*. First the gateway hands over
  the codes that would expire where they are, and could be sent in time there. Then it hands over
  the texts that would go sooner there.
- **It keeps a phone's receipts in order,** if the scenario asks for that. A receipt stays out of
  line until the gateway learns that the one just before it is confirmed, or it has waited long
  enough. Codes, and receipts that expire, neither wait nor are waited for.

## Writing a scenario
A scenario needs `gateways`, `phones` and `texts`, and may have `outages`. Times are in seconds, up
to 1,000,000,000. `at`, `expires`, `from` and `until` count from the start of the run. It may also
have these two fields, which are shown with their defaults:

    "network": {"delay": 0.1, "jitter": 0, "loss": 0, "repeats": 0, "seed": 1},
    "policy": {"ack_timeout": 2, "patience": 3, "receipt_patience": 60}

| Field | Meaning |
|-|-|
| A link's `burst` | How many turns it starts with and can save up, and so how many parts it can send at once. A whole number from 1 up to its `parts_per_minute`, and 1 if it's left out |
| A text's `kind` | `code`, which needs `expires`, or `receipt`, which may have it |
| A text's `gateway`, `at` | Where and when it's handed in. `at` is 0 if it's left out |
| An outage's `kind` | `link_down` loses everything on a link. `acks_lost` lets parts through but no replies. `gateway_cut_off` parts a gateway from the others, and leaves its links working |
| An outage's `until` | Leave it out for one that never ends |
| `delay`, `jitter` | Every message takes `delay`, and up to `jitter` more |
| `loss`, `repeats` | The chance, from 0 to 1, that a message is lost or arrives twice |
| `ack_timeout` | How long before a part is sent again. By default it's 2, or the longest round trip plus 1 if that's more |
| `patience` | How long a half-sent text waits for a silent link |
| `receipt_patience` | The same, for a receipt whose last part has gone out |
| `order_patience` | In `policy`, how long after its own `at` a receipt waits for the one before it to the same phone. Leave it out, and no order is kept or reported |

### Choosing `burst`
    {"name": "nbo", "carrier": "Safaricom", "parts_per_minute": 30, "burst": 5}

After a rest, this link sends five codes at once, where the fifth would have waited 8 seconds. Saved
turns count whenever a gateway judges whether one of its own links could start or restart a text in
time.

**No minute ever holds more than `parts_per_minute`,** even with turns in hand. So a link that stays
busy has to pause later in that minute. This one sends its 30th part at 50 seconds, and the next
five at 60. If `burst` is the whole rate, the pause can last a minute.

**A link starts no more than it can finish.** A text stays in line if starting it would leave
half-sent either that text or one under way, going by the link's turns and the minute's limit.
Another link may take it, or it may be traded.

**A burst has costs,** so compare your run with one where it's 1.
- Turns aren't kept for codes that haven't started. Receipts can spend them first, and a code can
  then expire in the pause. On a link that stays overloaded, even a small burst can get fewer codes
  through, since more long texts are under way ahead of them.
- Trading reckons on one part in each gap. It foresees neither a link's other saved turns nor its
  pause, so it can miss a link that would save a code, or pick one that loses it. Overloaded
  gateways may also pass the same codes back and forth, since a text can move any number of times.
- More texts are in doubt when a link dies, so more receipts may arrive twice.

### Choosing `order_patience`
With the setting, the report lists each time that a phone showed a receipt after a later one, under
*Out of order*. Run a scenario with 0, at which nothing waits, and then with longer times. Compare
the count on the last line with the waits that `--summary` gives:

    Waits
      codes     1 shown   median 0.600s   95% 0.600s   longest 0.600s
      receipts  20 shown  median 10.100s  95% 19.100s  longest 20.100s

A wait runs from a text's `at` to its first showing, so texts that were never shown aren't in it.

**A short patience can put more receipts out of order than none.** A receipt that waits in vain
starts late, and the next one may then overtake it.

**A busy phone needs a long patience.** At best its receipts go one for each round trip, however
many links are free, and each one's patience runs from its own `at`. If a shop is sent thousands at
once, those still waiting all run out together, and may then arrive in any order.

## Where the gateways fall short
- **Trading won't save every code that could be saved.** An offer is out of date when it comes, and
  other gateways may be acting on it too. Long lines are only compared in full from time to time.
- **Saving one code can lose several.** A code that's handed over goes before the less urgent codes
  there, even if that makes them late.
- **A code can expire behind a long receipt,** since a text under way goes first.
- **An unanswered handover is never taken back,** since the other gateway may be sending its texts.
  They wait until the two can talk again. So a passing cut can lose codes that were in no danger,
  and a gateway that's cut off for good can leave receipts stuck.
- **Receipts that expire get less care.** They aren't picked out of line to be saved, as codes are,
  and they aren't held back, as other receipts are.
- **A gateway that's cut off can delay other gateways' receipts by all of `order_patience`.** Word
  that a receipt is confirmed goes through the gateway where it was handed in.
- **The order of a gateway's links matters.** Each sends all that it can before the next is tried,
  however slow it is. So list the fastest first.
- **Extreme `loss` can leave receipts stuck on a working link.** Above about 0.9, probes can slow so
  far that the run ends first, and at 0.95 that's likely.

## What's proved
The numbers are those of the rules in NOTES.md.

**These are proved of every run that finishes,** whatever the scenario, and whichever messages are
lost, repeated or reordered.
- What a phone shows is a whole text, exactly as it was written, and meant for that phone. It's made
  of the parts of one attempt, and no attempt is shown twice (rule 1).
- All parts of one attempt use the same link, and belong to the same text (rule 2).
- No link sends more parts in any minute than its rate, counting repeats, or more in one instant
  than its `burst`. In any stretch of time, it sends no more than `burst` plus what its rate earns
  in that time (rule 3).
- No part of a text is sent once that text has expired (rule 4).
- A part goes only on a link to its phone's carrier, and texts are handed only to a gateway that has
  such a link (rule 5).
- Each text ends exactly once. It's confirmed, or it's dropped no sooner than its expiry time, or
  it's still in a gateway or a handover at the end. One that's still there counts as stuck if it has
  no expiry time, and as expired if it has one (rule 6).
- A text that a phone showed twice is flagged as one that may have arrived twice. A text is flagged
  only if two attempts sent its last part (rule 7).
- A text that's confirmed was shown on its phone, whole (rule 8).
- With `order_patience`, no part of a receipt is sent until its phone has shown the receipt just
  before it, or it has waited that long since its `at` (rule 11). Working out which receipt is just
  before it is only tested.

Those claims are on `run` in src/simulation.stet and `tally` in src/outcomes.stet. For the parts
that a phone combines, see `Phone.receive`, and for where handovers go, `World.schedule`.

**These are proved of single steps.** That a whole run takes these steps at the right time, and with
the right facts, is only tested.
- A phone shows a text as soon as its last missing part arrives.
- With a `burst` of 1, a link has a turn exactly when a gap has passed since its last part. It
  reckons on a gap for each part after that (rule 3).
- A link never goes back to an attempt that it has given up.
- A gateway offers to take work only if it has an answering link to that carrier.
- Once an attempt has sent the last part of a receipt with no expiry time, it waits at least
  `receipt_patience` for a silent link.
- Such a receipt is held, and isn't put back in line with the link's other stalled texts (part of
  rule 9). That goes for its later attempts too, though remembering that it was held is only tested.
  Only a text that expires is picked as stranded.
- A gateway asks to be woken by the time that a waiting receipt's `order_patience` runs out, and
  then puts that receipt in line (rule 12).

**The proofs don't say that any text gets through,** so gateways that sent nothing at all would
satisfy them. Nor do they say that a run finishes, or that it can't panic. They start from the
scenario as it has been read, go by the simulation's own clock, and end at the list of outcomes that
the report is written from.

**A few things are checked on every run.** The program panics, with exit code 101, if a part or a
showing belongs to no text in the scenario, which the proofs don't rule out. It also does if a text
has no ending or has two, which they do. It panics if its clock would go back, which the proof of
rule 11 relies on.

## What's only tested
Many of these tests make random runs, and audit them for the proved rules as well.

- **Texts get through.** In random storms, every text that has hours to spare and a way to a working
  link must be confirmed, and that includes held receipts (rule 10). Tighter deadlines are tried on
  a calm network, on overloaded and slow links, and in outages. A code that can't wait must move
  first, and stay if it would be too late there as well. Nothing says that as many get through as
  could.
- **Turns aren't wasted.** A link uses its saved turns as soon as it may, and starts no text on
  turns that another needs (rule 13). Both are compared with a plain count of its turns. On a quick
  network, a link with a burst must finish every text that it starts, and start together those that
  would only just all be in time.
- **A text isn't sent twice without need.** It has one attempt at a time. A receipt in doubt is
  given up only as another link starts it or it's handed over (rule 9), and the five seconds are
  tried on a calm network. A text leaves an answering link only if it can't finish there (rule 14).
  The audit of that is rough, so short outages are also compared with endless ones, and with having
  no spare link.
- **Keeping order delays no more than it must.** A waiting receipt is freed when the one before is
  confirmed: at once in the same gateway, in three seconds on the default network, and in the end in
  any storm that ends. It's in no other text's way meanwhile, and never waits beyond its patience
  (rule 12). A patience of 0 changes no event.
- **The scenario is followed, and the report is true to the run.** Random scenarios are written out
  and read back, and the whole report is compared with a plain one. The timeline, the clock, the
  network's faults, SMS part sizes, the order in which texts go and which are traded are tested too.
- **Large runs are quick.** The tests run the first four of the cases below, and count the moves and
  messages of smaller ones.

To check all of this, run `stet prove --thorough` and then `stet test --thorough --scripts`.

## Speed
These are runs of 100,000 texts with `--summary`, and one link at each gateway. Most others take a
few seconds, with `order_patience` too. The time grows with the gateways that stay backed up.

| Run | Time | Memory |
|-|-|-|
| Receipts all at once at three gateways, with `loss` 0.02 and `jitter` 0.2 | under 1 s | 110 MB |
| A day of ten-minute codes that overloads ten gateways | 8 to 10 s | 130 MB |
| A quiet year of receipts, three of which are stuck | under 1 s | 100 MB |
| Long codes all at once on a link with a `burst` of 30,000 | 1 to 2 s | 250 MB |
| The overloaded day with a `burst` of 3 | 15 s | 370 MB |
| The overloaded day with one-minute codes, or with twenty gateways | 20 s | 130 MB |
| The quiet year with one link down throughout | 8 s | 100 MB |

Two settings can cost far more time.
- **A huge `burst` makes a long outage slow.** A day's outage takes about half a minute with a
  `burst` of 30,000, against under 2 seconds with 1, and it takes longer with a larger burst.
- **An `ack_timeout` far below the round trip makes a run very slow.** Any value is obeyed, so parts
  are repeated all the while.
