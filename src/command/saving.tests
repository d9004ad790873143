// --save.
import server/scenarios {
  CommandResult, check_all_or_nothing, read_file, run_command, set_disk_fault, write_file,
}
import ../main { refused, with_tool }

test "one run's saved layout starts the next" with scenarios {
  drained = """
    4 brokers, 3 partitions

    broker  copies  led before  leads now  limit
    a            2           1          0      0
    b            3           1          1      1
    c            3           1          1      1
    d            1           0          1      1

    Chains     0 direct, 1 longer (up to 2 handovers), 0 interrupted
    Handovers  2 completed, 0 failed
    Pauses     2, median 0.0 ms, longest 0.0 ms
    Writes     0 acknowledged, 0 refused, 0 unanswered

    Every broker is within the limit.

    Safe to stop: a

    """

  stopped = """
    4 brokers, 3 partitions

    broker  copies  led before  leads now  limit
    b            3           1          1      1
    a            2           0          0      0
    c            3           1          1      1
    d            1           1          1      1

    Chains     0 direct, 0 longer, 0 interrupted
    Handovers  0 completed, 0 failed
    Pauses     0
    Writes     0 acknowledged, 0 refused, 0 unanswered

    Every broker is within the limit.

    Safe to stop: a

    """

  options = "cluster.txt --writes 0 --delay 1us --drain a"
  with_tool(() => {
    write_file("cluster.txt", "# before\nx: a b c\ny: b c d\nz: c b a\n")
    expect run_command("{options} --save cluster.txt") == CommandResult { stdout: drained }
    expect read_file("cluster.txt") == "x: b a c\ny: d b c\nz: c b a\n"
    expect run_command("{options} --down a") == CommandResult { stdout: stopped }
  })
}

test "a made-up layout is saved too, and saving changes nothing that's printed" with scenarios {
  options = "--brokers 2 --partitions 2 --limit 2 --drain b0 --timeline"
  with_tool(() => {
    run = run_command("{options} --save out")
    expect run == run_command(options) and run.exit_code == 1
    expect read_file("out") == "p0: b1 b0\np1: b1 b0\n"
  })
}

test "a saved layout leaves out brokers that hold no copy" with scenarios {
  with_tool(() => {
    expect run_command("--brokers 8 --partitions 1 --save out").stdout.starts_with("8 brokers, ")
    expect run_command("out").stdout.starts_with("3 brokers, ")
  })
}

test "a run that's refused saves nothing" with scenarios {
  with_tool(() => {
    expect run_command("pair --drain c --save {each("pair", "out")}").exit_code == 2
    expect read_file("pair") == "x: a b\ny: a b\n" and read_file("out") is none
  })
}

test "a save that fails exits with 2, prints no report, and leaves the old file" with scenarios {
  with_tool(() => {
    expect run_command("pair --timeline --save missing/out")
      == refused("the layout wasn't saved: \"missing/out\": no such file or folder")

    set_disk_fault(:full)
    expect run_command("pair --save pair")
      == refused("the layout wasn't saved: \"pair\": the disk is full")
    expect read_file("pair") == "x: a b\ny: a b\n"
  })
}

test "a crash or a failing disk leaves the old layout or the new one" with scenarios {
  with_tool(() => check_all_or_nothing("pair --writes 0 --save pair"))
}
