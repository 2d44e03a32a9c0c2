// How long texts took to reach their phones.
import ./protocol { Kind, TextId }
import ./scenario { Scenario }
import ./simulation { Run }

// Returns the time from handing in to first showing, for each text of this kind that was shown.
pub fn sorted_waits(scenario: Scenario, run: Run, kind: Kind) -> List<Duration> {
  var waits = List<Duration>(), seen = Set<TextId>()
  for event in run.events {
    :shown(shown) = event.what else continue
    text = scenario.texts[Int(shown.text)]
    if text.request.kind == kind and seen.add(shown.text) { waits.push(event.at - text.at) }
  }

  waits.sort()
  waits
}

// Returns the shortest wait that at least this share of the waits don't exceed.
pub fn percentile(sorted: [Duration], percent: Int) -> Duration {
  require not sorted.is_empty() and 1 <= percent <= 100

  sorted[(sorted.size * percent).ceil_div(100) - 1]
}
