// --prefer: which partitions move.
import server/scenarios { CommandResult, read_file, run_command, write_file }
import ../main { refused, with_tool }

test "a bad preference is refused" with scenarios {
  with_tool(() => {
    expect run_command("- --prefer ordres=b", input: "orders: a b\n")
      == refused("there's no partition named ordres")
    for second in ["orders=b", "orders=c"] {
      expect run_command("- --prefer orders=b --prefer {second}", input: "orders: a b c\n")
        == refused("--prefer is given twice for orders")
    }

    expect run_command("pair --prefer x=c") == refused("there's no broker named c")
    expect run_command("pair --prefer x=a=b") == refused("there's no partition named x=a")
    expect run_command("pair --prefer x") == refused("--prefer x: expected PARTITION=BROKER")
    expect run_command("pair --prefer {each("x=", "=a", "=")}").exit_code == 2
  })
}

test "a preference is split at its last =, and the leaders are then evened out" with scenarios {
  expected = """
    2 brokers, 2 partitions, leader limit 2

    broker  copies  led before  leads now
    a            2           1          1
    b            2           1          1

    Chains     2 direct, 0 longer, 0 interrupted
    Handovers  2 completed, 0 failed
    Pauses     2, median 0.0 ms, longest 0.0 ms
    Writes     0 acknowledged, 0 refused, 0 unanswered

    Every broker is within the limit.

    """
  input = "k=1: a b\ny: b a\n"
  with_tool(() => {
    expect run_command("- --writes 0 --delay 1us --limit 2 --prefer k=1=b", input)
      == CommandResult { stdout: expected }
  })
}

test "a partition passes to its preferred broker, and stays there in the next run" with scenarios {
  passed = """
    3 brokers, 3 partitions, leader limit 1

    broker  copies  led before  leads now
    a            3           3          1
    b            3           0          1
    c            3           0          1

    Chains     2 direct, 0 longer, 0 interrupted
    Handovers  2 completed, 0 failed
    Pauses     2, median 0.0 ms, longest 0.0 ms
    Writes     0 acknowledged, 0 refused, 0 unanswered

    Every broker is within the limit.

    """

  stayed = """
    3 brokers, 3 partitions, leader limit 1

    broker  copies  led before  leads now
    c            3           1          1
    a            3           1          1
    b            3           1          1

    Chains     0 direct, 0 longer, 0 interrupted
    Handovers  0 completed, 0 failed
    Pauses     0
    Writes     0 acknowledged, 0 refused, 0 unanswered

    Every broker is within the limit.

    Unavailable:
      1 partition has a leader that's down: x

    """

  options = "--writes 0 --delay 1us --prefer x=c"
  with_tool(() => {
    write_file("cluster.txt", "x: a b c\ny: a b c\nz: a b c\n")
    expect run_command("cluster.txt {options} --save next.txt") == CommandResult { stdout: passed }
    expect read_file("next.txt") == "x: c a b\ny: b a c\nz: a b c\n"
    expect run_command("next.txt {options} --down c")
      == CommandResult { exit_code: 1, stdout: stayed }
    expect run_command("cluster.txt {options} --timeline").stdout
      .starts_with("  500.0 ms  plan: a -> c\n  500.0 ms  x: a -> c begins\n")
  })
}

test "a partition isn't moved off its preferred broker to even out the spread" with scenarios {
  expected = """
    2 brokers, 2 partitions, leader limit 2

    broker  copies  led before  leads now
    a            2           2          2
    b            1           0          0

    Chains     0 direct, 0 longer, 0 interrupted
    Handovers  0 completed, 0 failed
    Pauses     0
    Writes     0 acknowledged, 0 refused, 0 unanswered

    Every broker is within the limit.

    """
  with_tool(() => {
    expect run_command("- --writes 0 --delay 1us --limit 2 --prefer x=a", input: "x: a b\ny: a\n")
      == CommandResult { stdout: expected }
  })
}

test "a longer chain is used to keep a preference" with scenarios {
  expected = """
    3 brokers, 3 partitions, leader limit 1

    broker  copies  led before  leads now
    a            2           2          1
    b            2           0          1
    c            2           1          1

    Chains     0 direct, 1 longer (up to 2 handovers), 0 interrupted
    Handovers  2 completed, 0 failed
    Pauses     2, median 0.0 ms, longest 0.0 ms
    Writes     0 acknowledged, 0 refused, 0 unanswered

    Every broker is within the limit.

    """
  input = "x: a b\ny: a c\nz: c b\n"
  with_tool(() => {
    expect run_command("- --writes 0 --delay 1us --prefer x=a", input)
      == CommandResult { stdout: expected }
  })
}

test "a chain passes a broker the partition that prefers it" with scenarios {
  expected = """
    3 brokers, 3 partitions, leader limit 1

    broker  copies  led before  leads now
    a            2           2          1
    c            3           1          1
    b            1           0          1

    Chains     0 direct, 1 longer (up to 2 handovers), 0 interrupted
    Handovers  2 completed, 0 failed
    Pauses     2, median 0.0 ms, longest 0.0 ms
    Writes     0 acknowledged, 0 refused, 0 unanswered

    Every broker is within the limit.

    """
  input = "clicks: a c\norders: a c\naudit: c b\n"
  with_tool(() => {
    expect run_command("- --writes 0 --delay 1us --prefer orders=c", input)
      == CommandResult { stdout: expected }
  })
}

test "of several that prefer it, a chain passes the one that was given first" with scenarios {
  expected = """
    3 brokers, 5 partitions, leader limit 2

    broker  copies  led before  leads now
    a            3           3          2
    c            5           2          2
    b            1           0          1

    Chains     0 direct, 1 longer (up to 2 handovers), 0 interrupted
    Handovers  2 completed, 0 failed
    Pauses     2, median 0.0 ms, longest 0.0 ms
    Writes     0 acknowledged, 0 refused, 0 unanswered

    Every broker is within the limit.

    Not as preferred:
      q is led by a, not c: c has no room within its limit of 2

    """
  input = "p: a c\nq: a c\nr: a c\ns: c b\nt: c\n"
  with_tool(() => {
    expect run_command("- --writes 0 --delay 1us --prefer r=c --prefer q=c", input)
      == CommandResult { exit_code: 1, stdout: expected }
  })
}

test "a preference isn't undone if the limits can be met without that" with scenarios {
  expected = """
    4 brokers, 4 partitions, leader limit 1

    broker  copies  led before  leads now
    d            3           2          1
    a            3           2          1
    c            2           0          1
    b            1           0          1

    Chains     2 direct, 0 longer, 0 interrupted
    Handovers  2 completed, 0 failed
    Pauses     2, median 0.0 ms, longest 0.0 ms
    Writes     0 acknowledged, 0 refused, 0 unanswered

    Every broker is within the limit.

    Not as preferred:
      y is led by b, not d: d has no room within its limit of 1
      z is led by c, not a: a has no room within its limit of 1

    """
  input = "w: d a c\nx: a\ny: d b\nz: a d c\n"
  with_tool(() => {
    expect run_command("- --writes 0 --delay 1us --prefer y=d --prefer w=d --prefer z=a", input)
      == CommandResult { exit_code: 1, stdout: expected }
  })
}

test "an earlier preference is kept in place of a later one" with scenarios {
  expected = """
    4 brokers, 4 partitions, leader limit 1

    broker  copies  led before  leads now
    c            4           2          1
    d            2           0          1
    a            2           2          1
    b            1           0          1

    Chains     2 direct, 0 longer, 0 interrupted
    Handovers  2 completed, 0 failed
    Pauses     2, median 0.0 ms, longest 0.0 ms
    Writes     0 acknowledged, 0 refused, 0 unanswered

    Every broker is within the limit.

    Not as preferred:
      x is led by d, not a: a has no room within its limit of 1
      y is led by b, not c: c has no room within its limit of 1

    """
  input = "w: c d\nx: a d c\ny: c b\nz: a c\n"
  with_tool(() => {
    expect run_command("- --writes 0 --delay 1us --prefer y=c --prefer w=c --prefer x=a", input)
      == CommandResult { exit_code: 1, stdout: expected }
  })
}

test "a preference is undone once the chain that keeps it has been given up" with scenarios {
  expected = """
    3 brokers, 2 partitions, leader limit 1

    broker  copies  led before  leads now
    a            2           2          1
    b            1           0          1
    c            1           0          0

    Chains     1 direct, 0 longer, 6 interrupted
    Handovers  1 completed, 6 failed
               6 because the successor didn't answer
    Pauses     1, median 0.0 ms, longest 0.0 ms
    Writes     0 acknowledged, 0 refused, 0 unanswered

    Every broker is within the limit.

    Not as preferred:
      x is led by b, not a: a has no room within its limit of 1

    Unavailable:
      1 partition has too few copies up for a majority: y

    """
  input = "x: a b\ny: a c\n"
  with_tool(() => {
    expect run_command("- --writes 0 --delay 1us --prefer x=a --down c", input)
      == CommandResult { exit_code: 1, stdout: expected }
  })
}
