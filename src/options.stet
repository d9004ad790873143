// The command line, and the cluster that it describes.
import cli
import io
import ./layout { BrokerId, Layout, PartitionId }
import ./limits { BrokerSize, max_size, share_out }
import ./network { Delay, Network, Percent }
import ./preferences { Preferences }
import ./simulation { Settings }

type Count = u32 where it >= 1, "must be at least 1"

// Evens out the leaders of a simulated message cluster.
pub data Options {
  file: cli.FileOrDash?,  // a line for each partition, as in `orders: a b c`, leader first
  brokers: Count?,        // with no file, how many brokers to make up (default: 8)
  partitions: u32?,       // with no file, how many partitions (default: 48)
  replicas: Count?,       // with no file, the copies of each partition (default: 3, if they fit)
  limit: u32?,            // the most that a broker of size 1 may lead (default: its share)
  drain: List<Text>,      // a broker to empty, so that it can be stopped
  size: List<Text>,       // a broker's size, from 1 to 1000 (default: 1)
  prefer: List<Text>,     // the broker that should lead a partition
  writes: u32 = 1000,     // writes a second, across the cluster
  loss: Percent = 0,      // the percentage of packets that are lost
  delay: Delay = 5ms,     // the longest that a packet takes
  crashes: Percent = 0,   // the percentage of handovers that meet a crash
  slow: List<Text>,       // a broker whose copies lag behind
  down: List<Text>,       // a broker that never starts
  seed: Int = 1,          // the same seed gives the same run
  save: cli.File?,        // write the final layout here, for another run to start from
  timeline: Bool,         // print each event before the report
}

pub Options is cli.Cli {
  file as "FILE",
  drain as "--drain BROKER",
  size as "--size BROKER=N",
  prefer as "--prefer PARTITION=BROKER",
  loss as "--loss PERCENT",
  crashes as "--crashes PERCENT",
  slow as "--slow BROKER",
  down as "--down BROKER",
  save as "--save FILE"
}

pub data BadInput { message: Text }

pub fn Options.layout(self) -> Layout {
  layout = if @file is some(file) { @read_layout(file) } else { @generated_layout() }
  if layout.partitions.is_empty() {
    fail BadInput { message: "a layout needs at least one partition" }
  }

  layout
}

fn Options.read_layout(self, file: cli.FileOrDash) -> Layout {
  if [@brokers, @partitions, @replicas].any(option => option is not none) {
    fail BadInput { message: "--brokers, --partitions and --replicas can't be used with a file" }
  }

  bytes = io.reader_or_stdin(file.path()).read_all() catch e { fail BadInput { message: "{e}" } }
  text = bytes.utf8() else fail BadInput { message: "the layout isn't UTF-8" }
  layout.parse(text) catch e {
    fail BadInput { message: "line {e.line_number}: {e.mistake.message}" }
  }
}

fn Options.generated_layout(self) -> Layout {
  brokers = @brokers else 8
  replicas = @replicas else min(brokers, 3)
  if replicas > brokers {
    fail BadInput { message: "--replicas is more than --brokers" }
  }

  layout.after_restarts(brokers, @partitions else 48, replicas, @seed)
}

pub fn Options.settings(self, layout: Layout) -> Settings {
  drained = Set.of(find_brokers(layout, @drain))
  if drained.size == layout.brokers.size {
    fail BadInput { message: "--drain can't name every broker" }
  }

  Settings {
    limits: share_out(layout, @limit, read_sizes(layout, @size), drained),
    preferences: read_preferences(layout, @prefer),
    seed: @seed,
    writes_per_second: @writes,
    network: Network { loss: @loss, max_delay: @delay, slow: find_brokers(layout, @slow) },
    crashes: @crashes,
    down: find_brokers(layout, @down),
  }
}

fn read_sizes(layout: Layout, entries: [Text]) -> Map<BrokerId, BrokerSize> {
  var sizes = Map<BrokerId, BrokerSize>()
  for entry in entries {
    (name, size) = split_size(entry) else fail BadInput {
      message: "--size {entry}: expected BROKER=N, with a whole number from 1 to {max_size}",
    }

    broker = find_broker(layout, name)
    if sizes.has(broker) {
      fail BadInput { message: "--size is given twice for {name}" }
    }

    sizes[broker] = size
  }

  sizes
}

// A broker's name may have an = in it.
fn split_size(entry: Str) -> (Str, BrokerSize)? {
  (name, some(digits)) = entry.cut_last('=') else return none
  (name, try BrokerSize.of(try digits.to_int()))
}

fn read_preferences(layout: Layout, entries: [Text]) -> Preferences {
  if entries.is_empty() { return Preferences {} }
  var ids = Map<Text, PartitionId>(), brokers = Map<PartitionId, BrokerId>()
  for id, partition in layout.partitions { ids[partition.name] = id }

  for entry in entries {
    (name, some(broker)) = entry.cut_last('=')
      else fail BadInput { message: "--prefer {entry}: expected PARTITION=BROKER" }

    partition = ids.get(name) else fail BadInput { message: "there's no partition named {name}" }
    if brokers.has(partition) {
      fail BadInput { message: "--prefer is given twice for {name}" }
    }

    brokers[partition] = find_broker(layout, broker)
  }

  Preferences { brokers }
}

fn find_brokers(layout: Layout, names: [Text]) -> List<BrokerId> {
  names.map(name => find_broker(layout, name))
}

fn find_broker(layout: Layout, name: Str) -> BrokerId {
  layout.brokers.find(name) else fail BadInput { message: "there's no broker named {name}" }
}
