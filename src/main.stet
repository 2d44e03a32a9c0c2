import cli
import io
import system
import ./report
import ./scenario
import ./simulation
import ./timeline

// Simulates text message gateways, and reports what each phone received.
data Options {
  scenario: cli.FileOrDash,  // a JSON file of gateways, phones and texts, or - for standard input
  timeline: Bool,            // list every event before the report
  summary: Bool,             // show how long texts waited, in place of each phone
  seed: Int?,                // use this seed for the network, in place of the scenario's
}

Options is cli.Cli { scenario as "SCENARIO" }

fn report_error(exit_code: u8, message: Str) -> u8 {
  io.report(exit_code, "gateways: {system.unquoted_line(message)}")
}

fn main() -> u8 {
  options = cli.read<Options>("gateways") catch e { return cli.report(e) }
  source = io.reader_or_stdin(options.scenario.path()).read_all() catch e {
    return report_error(2, "{e}")
  }

  var plan = scenario.parse(source) catch e { return report_error(1, e.message) }
  if options.seed is some(seed) { plan.network.seed = seed }

  run = simulation.run(plan)
  io.with_stdout(add => {
    if options.timeline { add(timeline.timeline(plan, run) + "\n") }
    add(report.report(plan, run, is_summary: options.summary))
  }) catch e {
    return report_error(3, "the output is incomplete: {e}")
  }

  0
}
