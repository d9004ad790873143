// Reading a layout, and refusing one that could be misread.
import server/scenarios { CommandResult, read_file, run_command, write_file }
import ../main { refused, with_tool }

test "the layout comes from a file or from standard input" with scenarios {
  with_tool(() => {
    expect run_command("pair").exit_code == 0
    expect run_command("-", input: "x: a b\ny: a b\n") == run_command("pair")
  })
}

test "names may have colons in them" with scenarios {
  expected = """
      500.0 ms  plan: h1:9092 -> h2:9092
      500.0 ms  orders:0: h1:9092 -> h2:9092 begins
      512.7 ms  orders:0: h1:9092 -> h2:9092 is complete, in term 2
      513.9 ms  orders:0: h2:9092 takes writes, after a pause of 6.0 ms

    2 brokers, 2 partitions, leader limit 1

    broker   copies  led before  leads now
    h1:9092       2           2          1
    h2:9092       2           0          1

    Chains     1 direct, 0 longer, 0 interrupted
    Handovers  1 completed, 0 failed
    Pauses     1, median 6.0 ms, longest 6.0 ms
    Writes     0 acknowledged, 0 refused, 0 unanswered

    Every broker is within the limit.

    """
  input = "orders:0: h1:9092 h2:9092\norders:1 :\th1:9092 h2:9092  # a\u{a0}comment: here\n"
  with_tool(() => {
    expect run_command("- --writes 0 --timeline", input) == CommandResult { stdout: expected }
  })
}

test "a byte-order mark is no part of the first line" with scenarios {
  with_tool(() => {
    expect run_command("-", input: "\u{feff}# pair\r\nx: a b\r\ny: a b\r\n") == run_command("pair")
  })
}

test "a byte-order mark anywhere else is refused" with scenarios {
  (input, line) = each(("\u{feff}\u{feff}x: a\n", 1), ("x: a\n\u{feff}y: a\n", 2))
  with_tool(() => {
    expect run_command("-", input)
      == refused("line {line}: white space can only be ordinary spaces and tabs")
  })
}

test "a line that could be misread is refused" with scenarios {
  (input, message) = each(
    (
      "x: a b\norders:0 a b\n",
      "line 2: expected a colon and then a space after the partition's name",
    ),
    ("# layout\nx: b c\na: b: c\n", "line 3: a name can't end with a colon"),
    ("x: a\u{a0}b\ny: a b\n", "line 1: white space can only be ordinary spaces and tabs"),
  )

  with_tool(() => { expect run_command("-", input) == refused(message) })
}

test "a CR that no LF follows is refused, even in a comment" with scenarios {
  (input, line) = each(
    ("x: a b\n# next\ry: b a\n", 2),
    ("# old\rx: a b\ry: b a\r", 1),
    ("x: a b\r\ny: b a # last\r", 2),
    ("x: a b #\r\r\n", 1),
    ("x: a b\ry: b a\n", 1),
  )

  with_tool(() => {
    write_file("cluster.txt", input)
    expect run_command("cluster.txt --save cluster.txt")
      == refused("line {line}: a CR has to be followed by an LF")
    expect read_file("cluster.txt") == input
  })
}

test "no other line break ends a comment" with scenarios {
  expected = """
    2 brokers, 1 partition, leader limit 1

    broker  copies  led before  leads now
    a            1           1          1
    b            1           0          0

    Chains     0 direct, 0 longer, 0 interrupted
    Handovers  0 completed, 0 failed
    Pauses     0
    Writes     0 acknowledged, 0 refused, 0 unanswered

    Every broker is within the limit.

    """
  input = "\u{feff}# one\u{2028}y: c\r\nx: a b # two\u{85}z: d\r\n"
  with_tool(() => {
    expect run_command("- --writes 0 --delay 1us", input) == CommandResult { stdout: expected }
  })
}

test "a # inside a word is refused, and the old file is left" with scenarios {
  input = "# hosts\nw: a b\n{each("x: kafka#1 kafka#2 kafka#3", "x#1: a", "x:# a", "x: a b# c")}\n"
  with_tool(() => {
    write_file("cluster.txt", input)
    expect run_command("cluster.txt --save cluster.txt")
      == refused("line 3: a # can only begin a comment, after a space or a tab")
    expect read_file("cluster.txt") == input
  })
}

const commented = "#rack#1\r\nx: a b #was#2\r\ny: a b\t#\r\n"

test "a layout with no partitions is refused, and the old file is left" with scenarios {
  (source, input) = each(("-", ""), ("-", "# x: a\n\n"), ("-", "\u{feff}"), ("--partitions 0", ""))
  with_tool(() => {
    write_file("cluster.txt", commented)
    expect run_command("{source} --save cluster.txt", input)
      == refused("a layout needs at least one partition")
    expect read_file("cluster.txt") == commented
    expect run_command("cluster.txt") == run_command("pair")
  })
}
