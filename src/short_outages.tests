// A link that comes back keeps just the texts that it can still finish.
import random { Rng }
import ./audit { times_confirmed }
import ./drafts { Draft, audited_run, count_confirmed, plan_for }
import ./protocol { Kind, LinkId, TextId }
import ./scenario { Conditions, Fault, LinkPlan, Outage, Scenario }
import ./simulation { Run }
import ./worlds { pick }

// The first link, and the texts that are handed in at its gateway.
data Mishap { rate: Int, burst: Int, texts: List<Draft>, fault: Fault, from: Duration = 0s }

type Spare = nowhere | here(rate: Int) | elsewhere(rate: Int)

fn Mishap.run(self, spare: Spare, until: Duration?) -> Run {
  rates: List<List<Int>> = match spare {
    :nowhere => [[@rate]]
    :here(rate) => [[@rate, rate]]
    :elsewhere(rate) => [[@rate], [rate]]
  }

  var plan = plan_for(rates, @texts, Conditions { delay: 1ms })
  plan.links[0] = LinkPlan { ..plan.links[0], burst: @burst }
  audited_run(Scenario { ..plan, outages: [Outage { fault: @fault, from: @from, until }] })
}

// Returns up to this many texts that expire, which the link has the turns to start at once.
fn any_mishap(edit rng: Rng, most_texts: Int) -> Mishap {
  rate = pick(edit rng, [2, 3, 6, 12, 30])
  burst = pick(edit rng, [1, 1 + rng.below(rate), rate])
  texts = List.filled_by(1 + rng.below(min(burst, most_texts)), _ => {
    expires = rng.below(pick(edit rng, [20, 130])) * 1s + 500ms
    Draft { kind: pick(edit rng, Kind.all), parts: 1 + rng.below(5), expires }
  })

  faults: List<Fault> = [:link_down(LinkId(0)), :acks_lost(LinkId(0))]
  Mishap { rate, burst, texts, fault: pick(edit rng, faults) }
}

fn any_spare(edit rng: Rng, rate: Int) -> Spare {
  if rng.chance(0.5) { :here(rate) } else { :elsewhere(rate) }
}

test "a lone text that gets through an endless outage gets through a short one" (seed: u32) {
  var rng = random.new(seed)
  from = rng.below(pick(edit rng, [1, 1, 30])) * 1s
  mishap = Mishap { ..any_mishap(edit rng, most_texts: 1), from }
  spare = any_spare(edit rng, pick(edit rng, [2, 6, 20, 60, 600]))
  if count_confirmed(mishap.run(spare, until: none)) == 0 { return }
  for length in [1s, 3s, 4s, 20s] {
    expect count_confirmed(mishap.run(spare, until: from + length)) == 1
  }
}

test "so does each of a burst of texts, if the spare link has room for them all" (seed: u32) {
  var rng = random.new(seed)
  mishap = any_mishap(edit rng, most_texts: 12)
  spare = any_spare(edit rng, 60_000)
  endless = mishap.run(spare, until: none)
  short = mishap.run(spare, until: (1 + rng.below(6)) * 1s)
  for id in 0..mishap.texts.size {
    if is_taken_off(endless, id) {
      expect times_confirmed(short, id) >= times_confirmed(endless, id)
    }
  }
}

fn is_taken_off(run: Run, text: Int) -> Bool {
  run.events.any(event => event.what is :noted(_, :restarted(id, _)) and id == TextId(text))
}

// Rule 14. The link answers again before any text's patience runs out.
test "a text that would finish on its link with no spare isn't taken off it for one" (seed: u32) {
  var rng = random.new(seed)
  mishap = any_mishap(edit rng, most_texts: 12)
  started = mishap.run(:nowhere, until: 1s).events.filter_map(event => {
    :sent(_, part) = event.what else return none
    if event.at == 0s { mishap.texts[Int(part.text)] } else { none }
  })

  under_way = Mishap { ..mishap, texts: started }
  alone = under_way.run(:nowhere, until: 1s)
  helped = under_way.run(any_spare(edit rng, 60_000), until: 1s)
  for id, text in started {
    if text.expires is some(end) and end > 3s and times_confirmed(alone, id) == 1 {
      expect not is_taken_off(helped, id)
    }
  }
}

test "a stranded receipt moves to another gateway, though those behind it can wait" {
  texts = [Draft { kind: :receipt, parts: 2, expires: 15s }]
    + List.filled(3, Draft { kind: :receipt, at: 4s })
  mishap = Mishap { rate: 6, burst: 1, texts, fault: :link_down(LinkId(0)) }
  expect count_confirmed(mishap.run(:elsewhere(rate: 12), until: 1s)) == 4
}
