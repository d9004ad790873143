// The report's list of preferences that aren't met.
import server/scenarios { CommandResult, read_file, run_command }
import ../helpers {
  SmallBroker, SmallCluster, SmallLimit, fault_options, line_for_all, listed, option_for_each,
  small_brokers, small_text,
}
import ../main { with_tool }

test "a preference whose handover kept failing is reported, and the exit code is 1" with scenarios {
  expected = """
    5 brokers, 1 partition

    broker  copies  led before  leads now  limit
    a            1           1          1      1
    b            1           0          0      0
    c            1           0          0      1
    d            1           0          0      1
    e            1           0          0      1

    Chains     0 direct, 0 longer, 6 interrupted
    Handovers  0 completed, 6 failed
               6 because the successor didn't answer
    Pauses     0
    Writes     0 acknowledged, 0 refused, 0 unanswered

    Every broker is within the limit.

    Not as preferred:
      x is led by a, not c: the successor didn't answer

    Safe to stop: b

    """
  input = "x: a b c d e\n"
  with_tool(() => {
    expect run_command("- --writes 0 --delay 1us --prefer x=c --down c --drain b", input)
      == CommandResult { exit_code: 1, stdout: expected }
  })
}

test "an unmet preference has a true reason" with scenarios {
  (input, options, line) = each(
    ("x: a\ny: b", "x=b --limit 2", "x is led by a, not b: b has no copy of it"),
    ("x: a b\ny: b a", "x=b", "x is led by a, not b: b has no room within its limit of 1"),
    ("x: a b\ny: a", "x=a", "x is led by b, not a: a has no room within its limit of 1"),
    ("x: a b c", "x=b --drain b", "x is led by a, not b: b is drained"),
    ("x: a b c", "x=a --drain a", "x is led by b, not a: a is drained"),
    ("x: a b c", "x=b --slow b", "x is led by a, not b: the successor lagged"),
    ("x: a b c", "x=b --loss 100", "x is led by a, not b: the leader didn't answer"),
    // Then y takes b's room, but x's handover had been given up by then.
    (
      "x: a b\ny: c b d",
      "x=b --drain c --down a",
      "x is led by a, not b: the leader didn't answer",
    ),
  )

  with_tool(() => {
    run = run_command("- --prefer {options}", input)
    expect run.exit_code == 1
    expect run.stdout.contains("within the limit.\n\nNot as preferred:\n  {line}\n")
  })
}

test "each unmet preference has its own reason" with scenarios {
  expected = """
    4 brokers, 3 partitions

    broker  copies  led before  leads now  limit
    a            2           1          1      1
    b            3           1          1      1
    d            2           0          0      0
    c            2           1          1      1

    Chains     0 direct, 0 longer, 0 interrupted
    Handovers  0 completed, 0 failed
    Pauses     0
    Writes     0 acknowledged, 0 refused, 0 unanswered

    Every broker is within the limit.

    Not as preferred:
      x is led by a, not c: c has no copy of it
      y is led by b, not d: d is drained
      z is led by c, not a: a has no room within its limit of 1

    Safe to stop: d

    """
  input = "x: a b d\ny: b c d\nz: c a b\n"
  options = "--writes 0 --delay 1us --drain d --prefer z=a --prefer y=d --prefer x=c"
  with_tool(() => {
    expect run_command("- {options}", input) == CommandResult { exit_code: 1, stdout: expected }
  })
}

test "all unmet preferences are listed, in the layout's order, before any outage" with scenarios {
  input = List.filled_by(8, i => "p{i}: a b\n").join("")
  options = List.filled_by(8, i => " --prefer p{7 - i}=b").join("")
  lines = List.filled_by(8, i => "  p{i} is led by a, not b: the successor didn't answer\n")
  with_tool(() => {
    expect run_command("- --writes 0 --down b{options}", input).stdout.contains(
      "    a -> b: the successor didn't answer\n\nNot as preferred:\n{lines.join("")}\nUnavailable:"
    )
  })
}

test "the report lists just the preferences that the saved layout doesn't meet" (
  cluster: SmallCluster,
  drawn: [SmallBroker?; 9],
  limit: SmallLimit,
  drained: SmallBroker?,
  down: SmallBroker?,
  is_faulty: Bool,
) with scenarios {
  var options = "--writes 0 --limit {limit} --save out"
  for id in reverse 0..cluster.size {
    if drawn[id] is some(broker) { options.add(" --prefer p{id}={small_brokers[broker]}") }
  }

  options.add(option_for_each("--drain", listed(drained)))
  options.add(option_for_each("--down", listed(down)))
  options.add(fault_options(is_faulty))
  with_tool(() => {
    run = run_command("- {options}", small_text(cluster) + line_for_all)
    saved = read_file("out") else panic("nothing was saved")
    var expected = List<Text>()
    for id, line in saved.lines()[..cluster.size] {
      preferred = small_brokers[drawn[id] else continue]
      leader = line.words().list()[1]
      if leader != preferred { expected.push("  p{id} is led by {leader}, not {preferred}") }
    }

    reported = run.stdout.lines().filter(line => line.contains(" is led by "))
    expect reported.map(line => copy line.cut(':').0) == expected
    expect run.stdout.contains("Not as preferred:") == not expected.is_empty()

    is_bad = ["Can't be", "Unavailable", "Not safe"].any(words => run.stdout.contains(words))
    expect run.exit_code == if is_bad or not expected.is_empty() { 1 } else { 0 }
  })
}
