// leaders [FILE] [OPTIONS]
//
// Exits with 1 if a broker can't be relieved, a preference isn't met, a partition is unavailable or
// the drained brokers aren't safe to stop, 2 for bad input or a layout that can't be saved, 3 if
// the simulated nodes broke a rule, and otherwise 0.
import cli
import io
import system
import ./chains { is_one_over }
import ./layout { BrokerId, Layout }
import ./options { Options }
import ./outages { can_all_take_writes }
import ./report
import ./saving
import ./simulation { Outcome }
import ./stuck
import ./timeline
import ./unmet

fn complain(exit_code: u8, message: Str) -> u8 {
  io.report(exit_code, "leaders: {system.unquoted_line(message)}")
}

// A file is replaced all at once, or not at all.
fn save(path: Path, text: Str) { io.save_or_print(path, add => add(text)) }

// Every partition would be available with the drained brokers down, and those that are already.
spec fn is_safe_to_stop(layout: Layout, outcome: Outcome, down: [BrokerId]) -> Bool {
  // So none is unavailable now. With no broker drained, that's all that it says.
  claim if result { can_all_take_writes(layout, outcome.leaders, down) }

  can_all_take_writes(layout, outcome.leaders, down + outcome.limits.drained())
}

fn main() -> u8 {
  // An outage is never reported as a success, even one that stopping the drained brokers would
  // cause.
  claim every simulation.run(layout, settings) returned outcome {
    if result == 0 { is_safe_to_stop(layout, outcome, settings.down) }
  }

  // Nor is a preference that isn't met.
  claim every simulation.run(_, settings) returned outcome {
    if result == 0 { settings.preferences.are_met(outcome.leaders) }
  }

  // A run exits with 0 if it has neither kind of outage, leaves no broker over its limit, meets
  // every preference and can save.
  claim save failed _ or every simulation.run(layout, settings) returned outcome {
    result == 0
      or not is_safe_to_stop(layout, outcome, settings.down)
      or is_one_over(outcome.leaders, outcome.limits)
      or not settings.preferences.are_met(outcome.leaders)
  }

  claim if save failed _ { result == 2 }

  // No run has an empty layout, and no file is ever emptied.
  claim before simulation.run(layout, _) { layout.partitions.size > 0 }
  claim before save(_, text) { text.size > 0 }

  // What's saved is the run's layout, with its final leaders.
  claim before save(_, text) {
    any simulation.run(layout, _) returned outcome {
      saving.is_text_of(text.bytes, layout, outcome.leaders)
    }
  }

  given = cli.read<Options>("leaders") catch e { return cli.report(e) }
  layout = given.layout() catch e { return complain(2, e.message) }
  settings = given.settings(layout) catch e { return complain(2, e.message) }
  outcome = simulation.run(layout, settings) catch e {
    return complain(3, "{layout.partitions[e.partition].name} broke a rule: {e.rule.message}")
  }

  // This comes first, so that no verdict is printed for a layout that wasn't saved.
  if given.save is some(file) {
    save(file.path(), saving.layout_text(layout, outcome.leaders)) catch e {
      return complain(2, "the layout wasn't saved: {e}")
    }
  }

  if given.timeline {
    for entry in outcome.log { Console.print(timeline.line(layout, entry)) }
    Console.print("")
  }

  print_report(layout, outcome, settings.down)
}

// Returns the exit code.
fn print_report(layout: Layout, outcome: Outcome, down: [BrokerId]) -> u8 {
  proved require outcome.is_final(layout)
  claim if result == 0 {
    is_safe_to_stop(layout, outcome, down) and outcome.preferences.are_met(outcome.leaders)
  } else {
    not is_safe_to_stop(layout, outcome, down)
      or is_one_over(outcome.leaders, outcome.limits)
      or not outcome.preferences.are_met(outcome.leaders)
  }

  // The report is given just the unmet preferences.
  claim before report.summary(_, _, _, listed, _, _) {
    unmet.are_listed(outcome.preferences, outcome.leaders, listed)
  }

  // The report's verdict is "Safe to stop" just when that's so.
  claim before report.summary(_, shown, _, _, _, found) {
    identical(shown, outcome) and found.is_empty() == is_safe_to_stop(layout, outcome, down)
  }

  unrelieved = stuck.find(layout, outcome.leaders, outcome.limits, outcome.failures)
  prove if unrelieved.size > 0 { is_one_over(outcome.leaders, outcome.limits) }

  unmet_preferences =
    unmet.find(outcome.preferences, layout, outcome.leaders, outcome.limits, outcome.failures)
  unavailable = outages.find(layout, outcome.leaders, down)
  if_stopped = outages.find(layout, outcome.leaders, down + outcome.limits.drained())
  text = report.summary(layout, outcome, unrelieved, unmet_preferences, unavailable, if_stopped)
  Console.print(text.trim_end())

  // A partition that's unavailable now is in `if_stopped` too.
  is_success = unrelieved.is_empty() and unmet_preferences.is_empty() and if_stopped.is_empty()
  if is_success { 0 } else { 1 }
}
