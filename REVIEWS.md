# Reviews

## 2027-01-07, of a52eade
One bug, of speed. No wrong report, lost text or panic was found.

**Tried:**
- The owner's 24 cases, which all match.
- 20,000 random scenarios with bursts, outages, lossy networks and odd policies, with a separate
  audit of their timelines for rules 3 to 5, 7, 8, 10 and 13. Then 30,000 on a calm network, for a
  receipt in doubt coming back to wait in its own gateway's line (rule 9). None broke a rule.
- Bad and extreme values of `burst`, rates and times. Input that's empty, cut short, doubled or not
  UTF-8. Emoji and control characters, a full disk, and piping the report back in.
- About 35 runs of 100,000 texts, with up to 200 gateways, 100 links, or a text of 20,000 parts.

### Bug: a day of codes on overloaded links takes minutes, not seconds
**Input.** Save this as day.py. It spreads texts of one to three parts evenly over the gateways and
over time. Each is a code that lasts `life` seconds, or with 0, a receipt.

```python
import json, sys
gateways, rate, burst, count, every, life = map(json.loads, sys.argv[1:])
link = {"carrier": "S", "parts_per_minute": rate, "burst": burst}
print(json.dumps({
  "gateways": [{"name": f"g{g}", "links": [{"name": f"l{g}", **link}]} for g in range(gateways)],
  "phones": [{"number": "07", "carrier": "S"}],
  "texts": [{"name": f"t{t}", "to": "07", "gateway": f"g{t % gateways}", "at": t * every,
             "body": "x" * (10 + 153 * (t % 3)),
             **({"kind": "code", "expires": t * every + life} if life else {"kind": "receipt"})}
            for t in range(count)]}))
```

    python3 day.py 10 6 1 100000 0.8 600 > day.json
    time tmp/main day.json --summary

That's 100,000 ten-minute codes over 22 hours, at ten gateways with a link of 6 a minute each.

**Right answer.** The report in about ten seconds. README.md said: "A run of 100,000 texts takes a
few seconds, or about ten if codes overload many gateways for a day."

**What it did.** It took about a minute, with no burst. Times varied by up to half between runs.

| Arguments | What differs | Time |
|-|-|-|
| `10 6 1 100000 0.8 600` | | 58 to 74 s |
| `20 3 1 100000 0.8 600` | Twenty gateways share the same total rate | 151 s |
| `20 3 1 100000 0.8 3600` | The same, and codes last an hour | Stopped at 200 s |
| `10 6 6 100000 0.8 3600` | Ten gateways, hour-long codes and a `burst` of 6 | 84 to 111 s |
| `10 6 1 100000 0.8 0` | Receipts | 29 s |
| `10 6 1 100000 0 21600` | For comparison: all handed in at once, as in test/large.sh | 9 s |

README.md now gives the times that were seen. Put its promise back once this is mended.

### For the owner to decide
README.md or NOTES.md names each of these gaps, or the rule that leads to it. Worst first.

1. **With a burst, receipts can make a sign-in code expire unsent.** One link of 30 a minute is
   given 30 three-part receipts at 0, and a code at 1 that expires at 31. The code gets through with
   a `burst` of 1 or 5, and is never sent with 10 or 30. With 30, one-part receipts do it too, even
   to a code that comes in the same instant and has 45 seconds, if it's listed after them. Should
   some turns be kept for codes? README.md warns only of the cost to long texts.
2. **A burst gets fewer codes through a busy link.** Of 30 two-part codes at 0 with a minute each,
   at 30 a minute, 15 arrive with a `burst` of 1, and one with 30. A small burst costs too:
   `day.py 2 6 3 600 4 600` confirms 320, against 383 with 1, and loses 62 one-part codes where 1
   loses none. This bears on the second open question in NOTES.md.
3. **With a burst, overloaded gateways pass the same codes back and forth.**
   `day.py 10 6 3 5000 0.8 3600` makes 188,716 moves, against 9,284 with 1. One code moves 344
   times. The table's run with a burst makes 10 million moves and needs 1.9 GB, against 373,063 and
   0.2 GB with 1.
4. **Trading misjudges a link with a burst, both ways.** A three-part code with 15 seconds is never
   sent if it's handed in at a gateway with no link, though another's idle link of 6 a minute with a
   `burst` of 3 could send it at once. And a link of 30 a minute that has just sent 29 in a burst is
   handed codes that expire in its pause. Of ten codes with 40 seconds, from a gateway with a link
   of 6 a minute, five expire. With a `burst` of 1, none does.
5. **A burst multiplies second receipts.** Give 30 receipts to a link of 30 a minute whose
   acknowledgments are lost, with a second gateway to help. Phones show 2 of them twice with a
   `burst` of 1, and all 30 with 30. The report flags them all.
6. **A gateway that's cut off for good strands receipts that were on their way to it.** Give A ten
   receipts, with A and B each at 30 a minute, and cut B off from 1.25. Four are stuck between them
   and never sent, though A's link works.
7. **A long receipt can make a code expire.** At 6 a minute, a code with a minute to live is never
   sent if an eight-part receipt started a second before it.
8. **Extreme loss leaves receipts stuck on a working link.** Of ten three-part receipts at 30 a
   minute, none is stuck at a `loss` of 0.9, three are at 0.93, and nine at 0.95.

## 2027-01-07, of 2ddd265
The code is the same as above, so this review looked where that one didn't. It found three bugs, all
of memory or speed, and no wrong report, lost text or panic.

**Tried:**
- 5,000 random scenarios with no `burst`, against a build of 7770f6c, from before that setting.
  Every timeline and report was the same (rule 14).
- 5,000 with bursts, run again 999,000,000 seconds later, which changed nothing else. Their waits,
  counts out of order and rule 12 were checked against their timelines.
- 72,192 different characters in a body, read back from the report. Only control characters, line
  separators and direction marks are replaced or left out. Also the edges of SMS part sizes.
- A scenario reached through a link or a pipe, or saved by Windows. Repeated and misspelled fields,
  and extreme seeds.
- About 40 runs of 100,000 texts, with lossy or slow networks, long outages, 50,000 short ones, or a
  year of light traffic.

**Input for all three bugs.** Save this as big.py. It makes one-part receipts, handed in at each
gateway in turn. A `batch` of them comes at 0, and the rest one in `every` so many seconds.

```python
import json, sys
o = dict(gateways=3, rate=30, burst=1, count=100000, batch=0, every=0, loss=0, jitter=0, strays=0, down=0)
o.update((name, json.loads(value)) for name, value in (arg.split("=") for arg in sys.argv[1:]))
link = {"carrier": "S", "parts_per_minute": o["rate"], "burst": o["burst"]}
print(json.dumps({
  "network": {"loss": o["loss"], "jitter": o["jitter"]},
  "gateways": [{"name": f"g{g}", "links": [{"name": f"l{g}", **link}]} for g in range(o["gateways"])],
  "outages": [{"kind": "link_down", "on": "l0", "from": 0, "until": o["down"]}] if o["down"] else [],
  "phones": [{"number": "07", "carrier": "S"}, {"number": "08", "carrier": "T"}],
  "texts": [{"name": f"t{t}", "kind": "receipt", "to": "08" if t < o["strays"] else "07",
             "gateway": f"g{t % o['gateways']}", "at": max(t - o["batch"], 0) * o["every"], "body": "Paid"}
            for t in range(o["count"])]}))
```

    python3 big.py loss=0.02 jitter=0.2 > big.json
    time tmp/main big.json --summary

### Bug 1: a payday on a slightly lossy network needs 14 GB
**Input.** The command above. **Run it only with 16 GB free,** or add `count=20000`. That's 100,000
receipts at three gateways of 30 a minute, with the loss and jitter that test/large.sh uses.

**Right answer.** The report in seconds, and in about the memory that it takes with only the loss or
only the jitter. The gateways have equal shares, and 2% loss adds only some 4% to the parts sent.

**What it did.** It took about a minute and 13.6 GB, which is more than many machines have. *Trades*
counted 79 million moves of the 100,000 receipts. Twice the receipts take four times the memory.

| Arguments | Time | Memory | Moves |
|-|-|-|-|
| `loss=0.02 jitter=0.2` | 57 to 69 s | 13.6 GB | 78,690,037 |
| The same, with `count=40000` | 8 s | 2.3 GB | 13,084,565 |
| The same, with `count=20000`, as on the owner's payday | 2 s | 0.6 GB | 3,076,529 |
| `loss=0.1` | 26 s | 5.2 GB | 29,500,358 |
| For comparison: `loss=0.02` | 1 s | 0.1 GB | 111,276 |
| For comparison: `jitter=0.2` | 1 s | 0.1 GB | 0 |

It shows in small with `count=1000` and `--timeline`. Link l1 is silent from 12.000 to 12.359, and
326 receipts leave g1 meanwhile. A second later, 217 are handed back. The owner has allowed that a
gateway whose only link falls silent may hand over its whole backlog, so the bug is the cost. Unlike
the last review's bug and its third gap, this needs no codes, no burst and few gateways.

### Bug 2: with a large burst, an outage makes a run 30 times slower
**Input.** `gateways=1 rate=30000 burst=30000 batch=20000 every=1 down=86400`. One fast link is down
for a day, with 20,000 receipts at the start and then one a second.

**Right answer.** The report in about the 1.5 s that it takes with `burst=1`. The ticket for `burst`
says "Large runs should stay about as fast."

**What it did.** It took 35 to 44 s. With `rate=6000 burst=6000` it took 6 s. With
`rate=60000 burst=60000 batch=50000 every=1.7` it took 125 s.

### Bug 3: three stuck receipts make a quiet year 50 times slower
**Input.** `every=300 strays=3`. A receipt comes every five minutes for nearly a year, and the first
three are for a carrier that no link serves.

**Right answer.** The report in a few seconds, as README.md says of 100,000 texts "if the links keep
up". Here no other receipt waits at all, and with `strays=0` the run takes 0.6 s.

**What it did.** It took 29 s, or 47 s with `gateways=10 strays=10`. A month, with `every=25`, took
7 s. With no strays, but one link down all year, it took 10 s.

### For the owner to decide
These are further to the eight above, and README.md or NOTES.md gives the rule behind each. Worst
first.

9. **A short outage can lose a code that a long one doesn't.** A text is only taken off a silent
   link, so once its link answers, it waits for that link's turn however late that is. Give a gateway
   a link of 6 a minute and then an idle one of 60, and a two-part code at 0 with 15 seconds. If the
   first link is down for good, the code arrives at 6.1. If it's down only from 0 to 1, the code
   expires. A burst widens this. With 30 a minute and a `burst` of 30 on the first link, and 30
   one-part codes with 45 seconds, all arrive in the first case and none in the second.
10. **A passing cut loses codes that were in no danger.** Give A, at 30 a minute, twelve codes at 0
    with five minutes each. Alone, it sends them all in 22 seconds. Add B at 600 a minute, cut off
    from 1.25 to 400, and ten expire on their way to B. Gap 6 is the same rule, for receipts.
11. **Saving one code can lose seven.** B, at 30 a minute, has ten one-part codes that expire at 21,
    and would send them all. A has no link, and an eight-part code that expires at 20. That moves to
    B and goes first, and seven of B's expire.
12. **Receipts that expire aren't protected as other texts are.** Give A, at 30 a minute, 30 receipts
    that expire at 30 and 30 that never do, with B idle at 60. Six expire, as codes used to, though
    none does without the 30 that can wait. Nor is such a receipt held, even with a day to spare. If
    its link loses acknowledgments until 70, and the spare is busy until 180, it starts afresh on
    the same link, and the phone shows it twice.
13. **A cut-off gateway delays other gateways' receipts by all of `order_patience`.** With 3,600, a
    receipt handed in at B at 5 is shown at 3,605, if A is cut off and had the one before, which the
    phone showed at 0.1.
14. **The order in which links are listed can cost minutes.** With idle links of 1 and 600 a minute,
    a three-part receipt takes 120 seconds if the slow one is listed first, and half a second if not.
