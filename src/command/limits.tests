// --limit and --size.
import server/scenarios { CommandResult, run_command }
import ../main { refused, with_tool }

test "a limit that's too low is explained" with scenarios {
  with_tool(() => {
    expect run_command("pair --limit 0").stdout
      .ends_with("  a leads 2: 2 partitions have copies only on a, b, with room for 0\n")
    expect run_command("--limit 5").stdout.ends_with(
      "48 partitions have copies only on b0, b1, b2, b3, b4, b5, and 2 more, with room for 40\n"
    )
  })
}

test "a bigger broker may lead more" with scenarios {
  expected = """
    3 brokers, 8 partitions

    broker  copies  led before  leads now  limit
    a            6           6          5      5
    b            7           1          2      2
    c            1           1          1      2

    Chains     1 direct, 0 longer, 0 interrupted
    Handovers  1 completed, 0 failed
    Pauses     1, median 0.0 ms, longest 0.0 ms
    Writes     0 acknowledged, 0 refused, 0 unanswered

    Every broker is within the limit.

    """
  input = "p1: a b\np2: a b\np3: a b\np4: a b\np5: a b\np6: a b\nq: b\nr: c\n"
  with_tool(() => {
    expect run_command("- --writes 0 --delay 1us --size a=3", input)
      == CommandResult { stdout: expected }
  })
}

test "--limit is multiplied by a size, which follows the last =" with scenarios {
  expected = """
    2 brokers, 7 partitions

    broker  copies  led before  leads now  limit
    rack=1       7           7          2     10
    rack=2       7           0          5     30

    Chains     5 direct, 0 longer, 0 interrupted
    Handovers  5 completed, 0 failed
    Pauses     5, median 0.0 ms, longest 0.0 ms
    Writes     0 acknowledged, 0 refused, 0 unanswered

    Every broker is within the limit.

    """
  input = "p1: rack=1 rack=2\np2: rack=1 rack=2\np3: rack=1 rack=2\np4: rack=1 rack=2\np5: rack=1 rack=2\np6: rack=1 rack=2\np7: rack=1 rack=2\n"
  with_tool(() => {
    expect run_command("- --writes 0 --delay 1us --limit 10 --size rack=2=3", input)
      == CommandResult { stdout: expected }
  })
}

test "a size of 1 changes only the report's form" with scenarios {
  with_tool(() => {
    expect run_command("pair --size a=1").stdout.lines()[..4] == [
      "2 brokers, 2 partitions",
      "",
      "broker  copies  led before  leads now  limit",
      "a            2           2          1      1",
    ]
  })
}

test "a bad size is refused" with scenarios {
  with_tool(() => {
    for entry in [
      "a", "3", "a=", "a=0", "a=-1", "a=1001", "a=1.5", "a=x", "a=2=", "a=99999999999999999999",
    ] {
      expect run_command("pair --size {entry}")
        == refused("--size {entry}: expected BROKER=N, with a whole number from 1 to 1000")
    }

    expect run_command("pair --size c=2") == refused("there's no broker named c")
    for second in ["a=2", "a=3"] {
      expect run_command("pair --size a=2 --size {second}")
        == refused("--size is given twice for a")
    }

    expect run_command("pair --size a=1000 --size b=1000").exit_code == 0
  })
}
