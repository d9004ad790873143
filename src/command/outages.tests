// The report's list of unavailable partitions.
import server/scenarios { CommandResult, run_command }
import ../helpers {
  SmallBroker, SmallCluster, SmallLimit, option_for_each, small_layout, small_text,
}
import ../layout { BrokerId }
import ../main { refused, with_tool }

test "an outage is reported, and the exit code is 1" with scenarios {
  expected = """
    2 brokers, 2 partitions, leader limit 1

    broker  copies  led before  leads now
    a            2           1          1
    b            2           1          1

    Chains     0 direct, 0 longer, 0 interrupted
    Handovers  0 completed, 0 failed
    Pauses     0
    Writes     0 acknowledged, 0 refused, 0 unanswered

    Every broker is within the limit.

    Unavailable:
      1 partition has a leader that's down: x
      1 partition has too few copies up for a majority: y

    """
  with_tool(() => {
    expect run_command("- --writes 0 --down a", input: "x: a b\ny: b a\n")
      == CommandResult { exit_code: 1, stdout: expected }
  })
}

test "losing a follower is no outage if a majority is left" with scenarios {
  expected = """
    3 brokers, 2 partitions, leader limit 1

    broker  copies  led before  leads now
    a            2           1          1
    b            2           1          1
    c            2           0          0

    Chains     0 direct, 0 longer, 0 interrupted
    Handovers  0 completed, 0 failed
    Pauses     0
    Writes     0 acknowledged, 0 refused, 0 unanswered

    Every broker is within the limit.

    """
  input = "x: a b c\ny: b c a\n"
  with_tool(() => {
    expect run_command("- --writes 0 --down c", input) == CommandResult { stdout: expected }
  })
}

test "half of the copies are too few, and a long list of outages is cut short" with scenarios {
  expected = """
    5 brokers, 10 partitions, leader limit 8

    broker  copies  led before  leads now
    a           10           8          8
    c            2           1          1
    b            2           0          0
    d            2           1          1
    e            1           0          0

    Chains     0 direct, 0 longer, 0 interrupted
    Handovers  0 completed, 0 failed
    Pauses     0
    Writes     0 acknowledged, 0 refused, 0 unanswered

    Every broker is within the limit.

    Unavailable:
      8 partitions have a leader that's down: p8, p7, p6, p5, p4, p3, and 2 more
      1 partition has too few copies up for a majority: four

    """
  input = "p8: a\np7: a\np6: a\np5: a\np4: a\np3: a\np2: a\np1: a\nfour: c a b d\nfive: d a b c e\n"
  with_tool(() => {
    expect run_command("- --writes 0 --down a --down b --limit 8", input)
      == CommandResult { exit_code: 1, stdout: expected }
  })
}

test "outages come after the brokers that can't be relieved" with scenarios {
  expected = """
    2 brokers, 2 partitions, leader limit 1

    broker  copies  led before  leads now
    a            2           2          2
    b            2           0          0

    Chains     0 direct, 0 longer, 6 interrupted
    Handovers  0 completed, 6 failed
               6 because the successor didn't answer
    Pauses     0
    Writes     0 acknowledged, 0 refused, 0 unanswered

    Can't be relieved:
      a leads 2: every chain needs a handover that kept failing
        a -> b: the successor didn't answer

    Unavailable:
      2 partitions have too few copies up for a majority: x, y

    """
  input = "x: a b\ny: a b\n"
  with_tool(() => {
    expect run_command("- --writes 0 --down b", input)
      == CommandResult { exit_code: 1, stdout: expected }
  })
}

test "a leader that's down passes nothing on" with scenarios {
  expected = """
    3 brokers, 2 partitions, leader limit 1

    broker  copies  led before  leads now
    a            2           2          2
    b            2           0          0
    c            2           0          0

    Chains     0 direct, 0 longer, 12 interrupted
    Handovers  0 completed, 12 failed
               12 because the leader didn't answer
    Pauses     0
    Writes     0 acknowledged, 0 refused, 0 unanswered

    Can't be relieved:
      a leads 2: every chain needs a handover that kept failing
        a -> b: the leader didn't answer
        a -> c: the leader didn't answer

    Unavailable:
      2 partitions have a leader that's down: x, y

    """
  input = "x: a b c\ny: a b c\n"
  with_tool(() => {
    expect run_command("- --writes 0 --delay 1us --down a", input)
      == CommandResult { exit_code: 1, stdout: expected }
  })
}

test "it's an outage if every broker is down" with scenarios {
  with_tool(() => {
    run = run_command("- --down a --down b", input: "x: a b\ny: b a\n")
    expect run.exit_code == 1
    expect run.stdout.ends_with(
      "\n\nUnavailable:\n  2 partitions have a leader that's down: x, y\n"
    )
  })
}

test "crashes, lag and loss make no partition unavailable" with scenarios {
  with_tool(() => {
    faults = each("--loss 100", "--slow a --slow b", "--crashes 100")
    run = run_command("- {faults}", input: "x: a b\ny: a b\nz: b a\nw: a b\n")
    expect not run.stdout.contains("Unavailable")
    expect run.exit_code == if run.stdout.contains("Can't be relieved") { 1 } else { 0 }
  })
}

test "the report lists each unavailable partition once, and no other" (
  cluster: SmallCluster,
  limit: SmallLimit,
  drawn: List<SmallBroker>,
) with scenarios {
  small = small_layout(cluster)
  down = drawn.filter(id => small.copy_counts()[id] > 0).map(id => BrokerId(id))
  options = "--writes 0 --limit {limit}" + option_for_each("--down", down)
  with_tool(() => {
    run = run_command("- {options}", small_text(cluster))
    if cluster.is_empty() {
      expect run == refused("a layout needs at least one partition")
      return
    }

    var leaderless = List<Text>(), outnumbered = List<Text>()
    for partition in small.partitions {
      copies = partition.replicas

      // A broker that's down can neither pass a partition on nor be given one.
      if down.has(copies[0]) {
        leaderless.push(partition.name)
      } else if copies.count(id => not down.has(id)) <= copies.size / 2 {
        outnumbered.push(partition.name)
      }
    }

    lines = outage_line(leaderless, "a leader that's down")
      + outage_line(outnumbered, "too few copies up for a majority")
    (before, section) = run.stdout.cut_text("\n\nUnavailable:\n")
    expect section == if lines == "" { none } else { some(lines[..]) }
    expect run.exit_code == if lines == "" and not before.contains("Can't be") { 0 } else { 1 }
  })
}

fn outage_line(names: [Text], cause: Str) -> Text {
  match names.size {
    0 => ""
    1 => "  1 partition has {cause}: {names[0]}\n"
    2..=6 => "  {names.size} partitions have {cause}: {names.join(", ")}\n"
    else =>
      "  {names.size} partitions have {cause}: {names[..6].join(", ")}, and {names.size - 6} more\n"
  }
}
