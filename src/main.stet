// leaders [FILE] [OPTIONS]
//
// Exits with 0 if every broker ends within its limit, 1 if one can't be relieved, 2 for bad input,
// and 3 if the simulated nodes broke a rule.
import cli
import io
import system
import ./options { Options }
import ./outages { can_all_take_writes }
import ./report
import ./simulation
import ./stuck
import ./timeline

fn complain(exit_code: u8, message: Str) -> u8 {
  io.report(exit_code, "leaders: {system.unquoted_line(message)}")
}

fn main() -> u8 {
  // An outage is never reported as a success.
  claim every simulation.run(layout, settings) returned outcome {
    if result == 0 { can_all_take_writes(layout, outcome.leaders, settings.down) }
  }

  given = cli.read<Options>("leaders") catch e { return cli.report(e) }
  layout = given.layout() catch e { return complain(2, e.message) }
  settings = given.settings(layout) catch e { return complain(2, e.message) }
  outcome = simulation.run(layout, settings) catch e {
    return complain(3, "{layout.partitions[e.partition].name} broke a rule: {e.rule.message}")
  }

  if given.timeline {
    for entry in outcome.log { Console.print(timeline.line(layout, entry)) }
    Console.print("")
  }

  unrelieved = stuck.find(layout, outcome.leaders, outcome.limit, outcome.failures)
  Console.print(report.summary(layout, outcome, unrelieved).trim_end())
  if unrelieved.is_empty() { 0 } else { 1 }
}
