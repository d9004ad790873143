// The command line, and the cluster that it describes.
import cli
import io
import ./layout { InvalidLayout, Layout }

type Count = u32 where it >= 1, "must be at least 1"

// Evens out the leaders of a simulated message cluster.
pub data Options {
  file: cli.FileOrDash?,  // a line for each partition, as in `orders: a b c`, leader first
  brokers: Count?,        // with no file, how many brokers to make up (default: 8)
  partitions: u32?,       // with no file, how many partitions (default: 48)
  replicas: Count?,       // with no file, the copies of each partition (default: 3, if they fit)
  seed: Int = 1,          // the same seed gives the same run
}

pub Options is cli.Cli { file as "FILE" }

pub data BadInput { message: Text }

pub fn Options.layout(self) -> Layout {
  file = @file else return @generated_layout()
  if [@brokers, @partitions, @replicas].any(option => option is not none) {
    fail BadInput { message: "--brokers, --partitions and --replicas can't be used with a file" }
  }

  bytes = io.reader_or_stdin(file.path()).read_all() catch e { fail BadInput { message: "{e}" } }
  text = bytes.utf8() else fail BadInput { message: "the layout isn't UTF-8" }
  layout.parse(text.trim_prefix("\u{feff}")) catch e {
    fail BadInput { message: "line {e.line_number}: {e.mistake.message}" }
  }
}

fn Options.generated_layout(self) -> Layout {
  brokers = @brokers else 8
  replicas = @replicas else min(brokers, 3)
  if replicas > brokers {
    fail BadInput { message: "--replicas is more than --brokers" }
  }

  layout.after_restarts(brokers, @partitions else 48, replicas, @seed)
}
