// leaders [FILE] [OPTIONS]
import cli
import io
import system
import ./options { Options }

fn main() -> u8 {
  given = cli.read<Options>("leaders") catch e { return cli.report(e) }
  layout = given.layout() catch e {
    return io.report(2, "leaders: {system.unquoted_line(e.message)}")
  }

  for broker, count in layout.tally(layout.first_leaders()) {
    Console.print("{layout.brokers[broker]} leads {count}")
  }

  0
}
