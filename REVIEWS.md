# Reviews

## 2027-01-07, of a52eade
One bug, of speed. No wrong report, lost text or panic was found.

**Tried:**
- The owner's 24 cases, which all match.
- 20,000 random scenarios with bursts, outages, lossy networks and odd policies, with a separate
  audit of their timelines for rules 3 to 5, 7, 8, 10 and 13. Then 30,000 on a calm network, for a
  receipt in doubt coming back to wait in its own gateway's line (rule 9). None broke a rule.
- Bad and extreme values of `burst`, rates and times. Input that's empty, cut short, doubled or not
  UTF-8. Emoji and control characters, a full disk, and piping the report back in.
- About 35 runs of 100,000 texts, with up to 200 gateways, 100 links, or a text of 20,000 parts.

### Bug: a day of codes on overloaded links takes minutes, not seconds
**Input.** Save this as day.py. It spreads texts of one to three parts evenly over the gateways and
over time. Each is a code that lasts `life` seconds, or with 0, a receipt.

```python
import json, sys
gateways, rate, burst, count, every, life = map(json.loads, sys.argv[1:])
link = {"carrier": "S", "parts_per_minute": rate, "burst": burst}
print(json.dumps({
  "gateways": [{"name": f"g{g}", "links": [{"name": f"l{g}", **link}]} for g in range(gateways)],
  "phones": [{"number": "07", "carrier": "S"}],
  "texts": [{"name": f"t{t}", "to": "07", "gateway": f"g{t % gateways}", "at": t * every,
             "body": "x" * (10 + 153 * (t % 3)),
             **({"kind": "code", "expires": t * every + life} if life else {"kind": "receipt"})}
            for t in range(count)]}))
```

    python3 day.py 10 6 1 100000 0.8 600 > day.json
    time tmp/main day.json --summary

That's 100,000 ten-minute codes over 22 hours, at ten gateways with a link of 6 a minute each.

**Right answer.** The report in about ten seconds. README.md said: "A run of 100,000 texts takes a
few seconds, or about ten if codes overload many gateways for a day."

**What it did.** It took about a minute, with no burst. Times varied by up to half between runs.

| Arguments | What differs | Time |
|-|-|-|
| `10 6 1 100000 0.8 600` | | 58 to 74 s |
| `20 3 1 100000 0.8 600` | Twenty gateways share the same total rate | 151 s |
| `20 3 1 100000 0.8 3600` | The same, and codes last an hour | Stopped at 200 s |
| `10 6 6 100000 0.8 3600` | Ten gateways, hour-long codes and a `burst` of 6 | 84 to 111 s |
| `10 6 1 100000 0.8 0` | Receipts | 29 s |
| `10 6 1 100000 0 21600` | For comparison: all handed in at once, as in test/large.sh | 9 s |

README.md now gives the times that were seen. Put its promise back once this is mended.

### For the owner to decide
README.md or NOTES.md names each of these gaps, or the rule that leads to it. Worst first.

1. **With a burst, receipts can make a sign-in code expire unsent.** One link of 30 a minute is
   given 30 three-part receipts at 0, and a code at 1 that expires at 31. The code gets through with
   a `burst` of 1 or 5, and is never sent with 10 or 30. With 30, one-part receipts do it too, even
   to a code that comes in the same instant and has 45 seconds, if it's listed after them. Should
   some turns be kept for codes? README.md warns only of the cost to long texts.
2. **A burst gets fewer codes through a busy link.** Of 30 two-part codes at 0 with a minute each,
   at 30 a minute, 15 arrive with a `burst` of 1, and one with 30. A small burst costs too:
   `day.py 2 6 3 600 4 600` confirms 320, against 383 with 1, and loses 62 one-part codes where 1
   loses none. This bears on the second open question in NOTES.md.
3. **With a burst, overloaded gateways pass the same codes back and forth.**
   `day.py 10 6 3 5000 0.8 3600` makes 188,716 moves, against 9,284 with 1. One code moves 344
   times. The table's run with a burst makes 10 million moves and needs 1.9 GB, against 373,063 and
   0.2 GB with 1.
4. **Trading misjudges a link with a burst, both ways.** A three-part code with 15 seconds is never
   sent if it's handed in at a gateway with no link, though another's idle link of 6 a minute with a
   `burst` of 3 could send it at once. And a link of 30 a minute that has just sent 29 in a burst is
   handed codes that expire in its pause. Of ten codes with 40 seconds, from a gateway with a link
   of 6 a minute, five expire. With a `burst` of 1, none does.
5. **A burst multiplies second receipts.** Give 30 receipts to a link of 30 a minute whose
   acknowledgments are lost, with a second gateway to help. Phones show 2 of them twice with a
   `burst` of 1, and all 30 with 30. The report flags them all.
6. **A gateway that's cut off for good strands receipts that were on their way to it.** Give A ten
   receipts, with A and B each at 30 a minute, and cut B off from 1.25. Four are stuck between them
   and never sent, though A's link works.
7. **A long receipt can make a code expire.** At 6 a minute, a code with a minute to live is never
   sent if an eight-part receipt started a second before it.
8. **Extreme loss leaves receipts stuck on a working link.** Of ten three-part receipts at 30 a
   minute, none is stuck at a `loss` of 0.9, three are at 0.93, and nine at 0.95.
