// These tests run the real main on a simulated machine. So do those in command/, which has a file
// for each subject.
import server/scenarios { CommandResult, run_command }

pub fn with_tool(scene: fn()) {
  scenarios.run(main, autostart: false, files: [("pair", "x: a b\ny: a b\n")], scene)
}

pub fn refused(message: Str) -> CommandResult {
  CommandResult { exit_code: 2, stderr: "leaders: {message}\n" }
}

test "bad input exits with 2" with scenarios {
  with_tool(() => {
    expect run_command("missing") == refused("\"missing\": no such file or folder")
    expect run_command("-", input: "x: a\nx: b")
      == refused("line 2: this partition is already listed")
    expect run_command("--brokers 2 --replicas 3") == refused("--replicas is more than --brokers")
    expect run_command("pair --brokers 2")
      == refused("--brokers, --partitions and --replicas can't be used with a file")
    expect run_command("pair --slow c") == refused("there's no broker named c")
    for arguments in [
      "--brokers 0", "--replicas 0", "--partitions -1", "--loss 101", "--delay 0s",
    ] {
      expect run_command(arguments).exit_code == 2
    }
  })
}

const three_in_a_row = "audit: a\norders: a b\nclicks: b c\n"

test "a chain relieves a broker that no direct transfer can" with scenarios {
  expected = """
    3 brokers, 3 partitions, leader limit 1

    broker  copies  led before  leads now
    a            2           2          1
    b            2           1          1
    c            1           0          1

    Chains     0 direct, 1 longer (up to 2 handovers), 0 interrupted
    Handovers  2 completed, 0 failed
    Pauses     2, median 0.0 ms, longest 0.0 ms
    Writes     0 acknowledged, 0 refused, 0 unanswered

    Every broker is within the limit.

    """
  with_tool(() => {
    expect run_command("- --writes 0 --delay 1us", input: three_in_a_row)
      == CommandResult { stdout: expected }
  })
}

test "a broker that can't be relieved is reported, and the exit code is 1" with scenarios {
  expected = """
    3 brokers, 3 partitions, leader limit 1

    broker  copies  led before  leads now
    a            2           2          2
    b            2           1          1
    c            1           0          0

    Chains     0 direct, 0 longer, 6 interrupted
    Handovers  0 completed, 6 failed
               6 because the successor didn't answer
    Pauses     0
    Writes     0 acknowledged, 0 refused, 0 unanswered

    Can't be relieved:
      a leads 2: every chain needs a handover that kept failing
        b -> c: the successor didn't answer

    Unavailable:
      1 partition has too few copies up for a majority: clicks

    """
  with_tool(() => {
    expect run_command("- --writes 0 --down c", input: three_in_a_row)
      == CommandResult { exit_code: 1, stdout: expected }
  })
}

test "the timeline comes before the same report" with scenarios {
  with_tool(() => {
    output = run_command("pair --timeline").stdout
    expect output.starts_with("  500.0 ms  plan: a -> b\n")
    expect output.ends_with("\n\n" + run_command("pair").stdout)
  })
}

test "a seed gives the same report as it always has, whatever fails" with scenarios {
  expected = """
    5 brokers, 20 partitions, leader limit 4

    broker  copies  led before  leads now
    b0          12          12          8
    b1          12           0          0
    b2          12           0          0
    b3          12           8          8
    b4          12           0          4

    Chains     4 direct, 0 longer, 24 interrupted
    Handovers  4 completed, 24 failed
               12 because the successor lagged
               12 because the successor didn't answer
    Crashes    1
    Pauses     16, median 27.7 ms, longest 57.4 ms
    Writes     2972 acknowledged, 15 refused, 1594 unanswered

    Can't be relieved:
      b0 leads 8: every chain needs a handover that kept failing
        b0 -> b1: the successor lagged
        b0 -> b2: the successor didn't answer
        b3 -> b1: the successor lagged
        b3 -> b2: the successor didn't answer
      b3 leads 8: every chain needs a handover that kept failing
        b3 -> b1: the successor lagged
        b3 -> b2: the successor didn't answer
        b0 -> b1: the successor lagged
        b0 -> b2: the successor didn't answer

    """
  options = "--brokers 5 --partitions 20 --seed 7 --loss 20 --crashes 30 --slow b1 --down b2"
  with_tool(() => {
    expect run_command(options) == CommandResult { exit_code: 1, stdout: expected }
  })
}
