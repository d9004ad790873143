// These tests run the real main on a simulated machine.
import server/scenarios { CommandResult, run_command }

fn with_tool(scene: fn()) {
  scenarios.run(main, autostart: false, files: [("pair", "x: a b\ny: a b\n")], scene)
}

fn refused(message: Str) -> CommandResult {
  CommandResult { exit_code: 2, stderr: "leaders: {message}\n" }
}

test "the layout comes from a file or from standard input" with scenarios {
  with_tool(() => {
    expect run_command("pair") == CommandResult { stdout: "a leads 2\nb leads 0\n" }
    expect run_command("-", input: "x: a b\ny: a b\n") == run_command("pair")
  })
}

test "bad input exits with 2" with scenarios {
  with_tool(() => {
    expect run_command("missing") == refused("\"missing\": no such file or folder")
    expect run_command("-", input: "x: a\nx: b")
      == refused("line 2: this partition is already listed")
    expect run_command("--brokers 2 --replicas 3") == refused("--replicas is more than --brokers")
    expect run_command("pair --brokers 2")
      == refused("--brokers, --partitions and --replicas can't be used with a file")
    expect run_command(each("--brokers 0", "--replicas 0", "--partitions -1")).exit_code == 2
  })
}
