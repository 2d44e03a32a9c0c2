// Writes a run's record with a line for each event, to show why the report came out as it did.
import printf
import ./protocol { LinkId, Note, TextId }
import ./report { seconds }
import ./scenario { Scenario }
import ./simulation { Happening, Run }

pub fn timeline(scenario: Scenario, run: Run) -> Text {
  var text = "Timeline\n"
  for event in run.events {
    line = printf.replace_control_chars(describe(scenario, event.what))
    text.add("{seconds(event.at).pad_start(10)}  {line}\n")
  }

  text
}

fn text_name(scenario: Scenario, id: TextId) -> Str { scenario.texts[Int(id)].name }
fn link_name(scenario: Scenario, id: LinkId) -> Str { scenario.links[Int(id)].name }

fn describe(scenario: Scenario, what: Happening) -> Text {
  match what {
    :sent(id, part) => {
      link = scenario.links[Int(id)]
      "{scenario.gateways[Int(link.gateway)]} sends {text_name(scenario, part.text)} "
        + "{part.index + 1}/{part.count} on {link.name}, attempt #{part.attempt.serial}"
    }
    :shown(shown) => {
      "{scenario.phones[Int(shown.phone)].number} shows {text_name(scenario, shown.text)}"
    }
    :noted(gateway, note) => "{scenario.gateways[Int(gateway)]} {describe_note(scenario, note)}"
  }
}

fn describe_note(scenario: Scenario, note: Note) -> Text {
  match note {
    :confirmed(text) => "confirms {text_name(scenario, text)}"
    :expired(text) => "drops {text_name(scenario, text)}, which has expired"
    :silent(link) => "hears nothing from {link_name(scenario, link)}"
    :answering(link) => "hears from {link_name(scenario, link)} again"
    :restarted(text, link) => {
      "takes {text_name(scenario, text)} off {link_name(scenario, link)} to start afresh"
    }
    :handed_over(text, to) => "hands {text_name(scenario, text)} to {scenario.gateways[Int(to)]}"
    :took_over(text) => "takes over {text_name(scenario, text)}"
    :keeps_waiting(text, earlier) => {
      "keeps {text_name(scenario, text)} waiting for {text_name(scenario, earlier)}"
    }
    :lets_follow(text, earlier) => {
      "lets {text_name(scenario, text)} follow {text_name(scenario, earlier)}"
    }
    :lets_go_ahead(text, earlier) => {
      "lets {text_name(scenario, text)} go ahead of {text_name(scenario, earlier)}"
    }
  }
}
