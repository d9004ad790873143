// --drain, and the verdict on stopping the drained brokers.
import server/scenarios { CommandResult, run_command }
import ../helpers {
  SmallBroker, SmallCluster, fault_options, line_for_all, listed, option_for_each, small_brokers,
  small_text,
}
import ../main { refused, with_tool }

test "a drained broker is emptied, and the others share its partitions" with scenarios {
  with_tool(() => {
    run = run_command("--brokers 4 --partitions 12 --drain b1")
    rows = run.stdout.lines()[3..7].map(row => row.words().list()[3..].join(" "))
    expect rows == ["4 4", "0 0", "4 4", "4 4"] and run.exit_code == 0
  })
}

test "a broker that's down gets no share if it's drained too" with scenarios {
  expected = """
    3 brokers, 6 partitions

    broker  copies  led before  leads now  limit
    a            6           6          3      3
    b            6           0          3      3
    c            6           0          0      0

    Chains     3 direct, 0 longer, 0 interrupted
    Handovers  3 completed, 0 failed
    Pauses     3, median 0.0 ms, longest 0.0 ms
    Writes     0 acknowledged, 0 refused, 0 unanswered

    Every broker is within the limit.

    Safe to stop: c

    """
  input = "p1: a b c\np2: a b c\np3: a b c\np4: a b c\np5: a b c\np6: a b c\n"
  with_tool(() => {
    expect run_command("- --writes 0 --delay 1us --down c --drain c", input)
      == CommandResult { stdout: expected }
  })
}

test "draining every broker, or an unknown one, is refused" with scenarios {
  with_tool(() => {
    expect run_command("- --drain a --drain b", input: "x: a b\n")
      == refused("--drain can't name every broker")
    expect run_command("pair --drain c") == refused("there's no broker named c")
    expect run_command("pair --drain a --drain a") == run_command("pair --drain a")
  })
}

test "a drained broker takes the last room, and is safe to stop" with scenarios {
  expected = """
    3 brokers, 5 partitions

    broker  copies  led before  leads now  limit
    a            4           3          3      2
    c            5           1          2      2
    d            1           1          0      0

    Chains     1 direct, 0 longer, 0 interrupted
    Handovers  1 completed, 0 failed
    Pauses     1, median 0.0 ms, longest 0.0 ms
    Writes     0 acknowledged, 0 refused, 0 unanswered

    Can't be relieved:
      a leads 3: 5 partitions have copies only on a, c, d, with room for 4

    Safe to stop: d

    """
  input = "p1: a c\np2: a c\np3: a c\nq: c\nr: d c a\n"
  with_tool(() => {
    expect run_command("- --writes 0 --delay 1us --limit 2 --drain d", input)
      == CommandResult { exit_code: 1, stdout: expected }
  })
}

test "a broker isn't safe to stop if it still leads, or a majority needs it" with scenarios {
  expected = """
    3 brokers, 3 partitions

    broker  copies  led before  leads now  limit
    a            3           2          1      0
    b            2           1          1      2
    c            1           0          1      2

    Chains     2 direct, 0 longer, 0 interrupted
    Handovers  2 completed, 0 failed
    Pauses     2, median 0.0 ms, longest 0.0 ms
    Writes     0 acknowledged, 0 refused, 0 unanswered

    Can't be relieved:
      a leads 1: 1 partition has copies only on a, with room for 0

    Not safe to stop: a
      1 partition would have a leader that's down: x
      1 partition would have too few copies up for a majority: y

    """
  input = "x: a\ny: a b\nz: b c a\n"
  with_tool(() => {
    expect run_command("- --writes 0 --delay 1us --drain a", input)
      == CommandResult { exit_code: 1, stdout: expected }
  })
}

test "the verdict is on all the drained brokers, with those that are down" with scenarios {
  expected = """
    5 brokers, 3 partitions

    broker  copies  led before  leads now  limit
    c            2           1          1      1
    b            1           0          0      0
    a            2           0          0      0
    d            2           1          1      1
    e            2           1          1      1

    Chains     0 direct, 0 longer, 0 interrupted
    Handovers  0 completed, 0 failed
    Pauses     0
    Writes     0 acknowledged, 0 refused, 0 unanswered

    Every broker is within the limit.

    Unavailable:
      1 partition has a leader that's down: y

    Not safe to stop: b, a
      1 partition would have a leader that's down: y
      2 partitions would have too few copies up for a majority: x, z

    """
  input = "x: c b a\ny: d c e\nz: e a d\n"
  with_tool(() => {
    expect run_command("- --writes 0 --delay 1us --drain a --drain b --drain a --down d", input)
      == CommandResult { exit_code: 1, stdout: expected }
  })
}

test "an emptied broker may still be needed for a majority, and the exit code is 1" with scenarios {
  with_tool(() => {
    run = run_command("pair --drain a")
    expect run.exit_code == 1
    expect run.stdout.ends_with(
      "Every broker is within the limit.\n\nNot safe to stop: a\n"
        + "  2 partitions would have too few copies up for a majority: x, y\n"
    )
  })
}

test "a long list of drained brokers is cut short" with scenarios {
  options = List.filled_by(8, i => " --drain b{8 - i}").join("")
  with_tool(() => {
    expect run_command("--brokers 9 --partitions 1 --replicas 1{options}").stdout
      .ends_with("\n\nSafe to stop: b1, b2, b3, b4, b5, b6, and 2 more\n")
  })
}

// The saved layout says who leads in the end, and the second run really has those brokers down.
test "the verdict is what the next run finds with the drained brokers stopped" (
  cluster: SmallCluster,
  drawn: (SmallBroker, SmallBroker?),
  down: SmallBroker?,
  is_faulty: Bool,
) with scenarios {
  drained = Set.of(listed(drawn.0) + listed(drawn.1)).keys().sorted()
  names = drained.map(id => small_brokers[id]).join(", ")
  options = "--writes 0" + option_for_each("--down", listed(down))
  with_tool(() => {
    drains = option_for_each("--drain", drained) + fault_options(is_faulty)
    first = run_command("- {options} --save out{drains}", line_for_all + small_text(cluster))
    second = run_command("out {options}" + option_for_each("--down", drained))

    if second.stdout.cut_text("\nUnavailable:\n").1 is some(lines) {
      foreseen = lines.replace(" have ", " would have ").replace(" has ", " would have ")
      expect first.stdout.ends_with("\n\nNot safe to stop: {names}\n{foreseen}")
      expect first.exit_code == 1
    } else {
      expect first.stdout.ends_with("\n\nSafe to stop: {names}\n")
      expect first.exit_code == if first.stdout.contains("Can't be relieved") { 1 } else { 0 }
    }
  })
}
