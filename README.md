# Receipt texts across gateways

Simulates text message gateways that send receipts and expiring sign-in codes over slow, unreliable
carrier links. You give it texts, link rates and outages. It reports what each phone put together,
and which texts expired, are stuck or may have arrived twice.

    stet build
    tmp/main examples/payday.json
    tmp/main examples/payday.json --timeline

`--timeline` lists every event first, `--seed N` tries other luck on a lossy network, and `-` reads
the scenario from standard input. The same scenario and seed always give the same run. The exit code
is 0 for any run, 1 for a mistake in the scenario, 2 for a bad command line or an unreadable file,
and 3 if the output couldn't be written.

## A scenario
```json
{
  "gateways": [
    {"name": "Nairobi", "links": [{"name": "nbo", "carrier": "Safaricom", "parts_per_minute": 30}]},
    {"name": "Mombasa", "links": [{"name": "mba", "carrier": "Safaricom", "parts_per_minute": 60}]}
  ],
  "phones": [{"number": "0722000001", "carrier": "Safaricom"}],
  "texts": [
    {"name": "code-1", "kind": "code", "to": "0722000001", "gateway": "Nairobi",
      "at": 10, "expires": 70, "body": "Your sign-in code is 482913."}
  ],
  "outages": [{"kind": "acks_lost", "on": "nbo", "from": 9, "until": 120}],
  "network": {"delay": 0.1, "jitter": 0, "loss": 0, "repeats": 0, "seed": 1},
  "policy": {"ack_timeout": 2, "patience": 3, "receipt_patience": 60}
}
```
Here the code reaches the phone, Nairobi never hears so, and Mombasa sends it again.

Times are in seconds, up to 1,000,000,000. `at`, `expires`, `from` and `until` count from the start
of the run. `outages`, `network` and `policy` can be left out, and the last two show their defaults.

| Field | Meaning |
|-|-|
| A text's `kind` | `code`, which needs `expires`, or `receipt`, which may have it |
| A text's `gateway`, `at` | Where and when it's handed in. `at` is 0 if it's left out |
| An outage's `kind` | `link_down` loses everything on a link. `acks_lost` lets parts through but no replies. `gateway_cut_off` parts a gateway from the others, and leaves its links working |
| An outage's `until` | Leave it out for one that never ends |
| `delay`, `jitter` | Every message takes `delay`, and up to `jitter` more |
| `loss`, `repeats` | The chance, from 0 to 1, that a message is lost or arrives twice |
| `ack_timeout` | How long before a part is sent again. By default it's 2, or the longest round trip plus 1 if that's more |
| `patience` | How long a half-sent text waits for a silent link |
| `receipt_patience` | The same, for a receipt whose last part has gone out |

## What a gateway does
Each gateway knows only what it's told by message. Its rules start at src/gateway.stet.

- **It cuts** a long text as SMS does, and sends each part once the one before is acknowledged.
  Texts under way go first, then codes, then receipts.
- **It notices silence.** An unacknowledged part is sent again in the same attempt, which can't make
  a second copy. If a link says nothing at all, the gateway only probes it until it answers.
- **It waits or starts afresh.** A text on a silent link starts afresh when another link can take it
  and its patience has run out. That can only make a second copy if the last part had gone out, so
  such a receipt waits longer. A text that expires waits for about half its remaining time at most.
- **It trades.** A gateway with a backlog asks the others how busy their links to that carrier are,
  and hands over the texts that would go sooner there.

The report says that a text *may have arrived twice* if two attempts sent its last part, which is
all that gateways can know. Beside that, it says how often the phone really showed it.

## What's proved, and what's tested
These are proved for every input, each of one piece of the program:
- A link never gives out more parts in any minute than its rate, counting repeats.
- A link never gives out a part of an expired text, or of a text for another carrier.
- A link marks each part with its own name and an attempt number, and never uses that number for
  another text or goes back to an attempt that it has given up.
- A phone shows only all the parts of one attempt, in order. It does so when the last missing one
  arrives, and a repeated part doesn't make it do so again.
- Cutting a list of characters loses none and reorders none.
- A gateway's offer to take work is made only if it has an answering link to that carrier.
- A repeated handover is recognized as one.
- The rule for waiting never gives up on a receipt that may have arrived before `receipt_patience`
  has passed, unless that receipt expires.

How the pieces are joined is only tested. That includes that each part travels on the link that gave
it out, that work goes to the gateway that offered, that no text vanishes, that receipts get through
once outages end, and that every text that arrived twice is flagged. Random runs with outages, loss,
repeats and reordering are audited against each rule in NOTES.md. SMS part sizes, reading scenarios
and the report's wording are tested by examples. A run of 100,000 texts takes a few seconds.
