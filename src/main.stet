// leaders [FILE] [OPTIONS]
//
// Exits with 1 if a broker can't be relieved or a partition is unavailable, 2 for bad input, 3 if
// the simulated nodes broke a rule, and otherwise 0.
import cli
import io
import system
import ./layout { BrokerId }
import ./options { Options }
import ./outages { can_all_take_writes }
import ./report
import ./simulation
import ./stuck
import ./timeline

fn complain(exit_code: u8, message: Str) -> u8 {
  io.report(exit_code, "leaders: {system.unquoted_line(message)}")
}

fn main() -> u8 {
  // An outage is never reported as a success.
  claim every simulation.run(layout, settings) returned outcome {
    if result == 0 { can_all_take_writes(layout, outcome.leaders, settings.down) }
  }

  // Nor does a run fail if it has no outage and leaves no broker over its limit.
  claim every simulation.run(layout, settings) returned outcome {
    result == 0
      or not can_all_take_writes(layout, outcome.leaders, settings.down)
      or any broker: BrokerId {
        outcome.leaders.count_of(broker) > settings.limits.of(broker)
      }
  }

  given = cli.read<Options>("leaders") catch e { return cli.report(e) }
  layout = given.layout() catch e { return complain(2, e.message) }
  settings = given.settings(layout) catch e { return complain(2, e.message) }
  outcome = simulation.run(layout, settings) catch e {
    return complain(3, "{layout.partitions[e.partition].name} broke a rule: {e.rule.message}")
  }

  if given.timeline {
    for entry in outcome.log { Console.print(timeline.line(layout, entry)) }
    Console.print("")
  }

  unrelieved = stuck.find(layout, outcome.leaders, outcome.limits, outcome.failures)
  unavailable = outages.find(layout, outcome.leaders, settings.down)
  Console.print(report.summary(layout, outcome, unrelieved, unavailable).trim_end())
  if unrelieved.is_empty() and unavailable.is_empty() { 0 } else { 1 }
}
