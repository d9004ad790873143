// Small generated clusters, and a slow model of the best that can be done with one.
import ./chains { Handover }
import ./layout { BrokerId, Layout, Partition, PartitionId }
import ./limits { Limits, Quota }
import ./preferences { Preferences }

pub const small_brokers: List<Text> = ["a", "b", "c", "d", "e"]

pub type SmallBroker = Int where 0 <= it < 5
pub data SmallPartition { leader: SmallBroker, second: SmallBroker, third: SmallBroker? }
pub type SmallCluster = List<SmallPartition> where it.size <= 9
pub type RunnableCluster = SmallCluster where it.size > 0  // No run has an empty layout.
pub type SmallLimit = Int where 0 <= it <= 4
pub type SmallSize = Int where 1 <= it <= 5
pub data SmallQuota { limit: SmallLimit, size: SmallSize, is_drained: Bool }
pub type SmallLimits = uniform(SmallLimit) | by_broker([SmallQuota; 5])

pub fn small_limits(drawn: SmallLimits) -> Limits {
  match drawn {
    :uniform(limit) => :uniform(limit)
    :by_broker(quotas) => :by_broker(quotas.map(quota => Quota {
      limit: if quota.is_drained { 0 } else { quota.limit },
      size: quota.size,
      is_drained: quota.is_drained,
    }))
  }
}

pub fn small_layout(cluster: SmallCluster) -> Layout {
  var partitions = List<Partition>()
  for index, drawn in cluster {
    var replicas: List<BrokerId> = [drawn.leader]
    replicas.push_unique(drawn.second)
    if drawn.third is some(third) { replicas.push_unique(third) }
    partitions.push(Partition { name: "p{index}", replicas, first_leader: drawn.leader })
  }

  Layout { brokers: small_brokers, partitions }
}

pub fn listed(id: SmallBroker?) -> List<BrokerId> {
  if id is some(only) { [only] } else { [] }
}

// The layout as the command reads it. It names only the brokers that hold a copy.
pub fn small_text(cluster: SmallCluster) -> Text {
  var text = ""
  for partition in small_layout(cluster).partitions {
    text.add("{partition.name}: {partition.replicas.map(id => small_brokers[id]).join(" ")}\n")
  }

  text
}

// With this line in a layout, an option can name any of the brokers.
pub const line_for_all = "all: a b c d e\n"

// The option once for each broker, as in " --down a --down c".
pub fn option_for_each(option: Str, brokers: [BrokerId]) -> Text {
  brokers.map(id => " {option} {small_brokers[id]}").join("")
}

pub fn fault_options(is_faulty: Bool) -> Text {
  if is_faulty { " --loss 60 --crashes 50" } else { "" }
}

pub type SmallPartitionId = Int where 0 <= it < 9
pub type SmallPreferences = List<(SmallPartitionId, SmallBroker)> where it.size <= 12

pub fn small_preferences(layout: Layout, drawn: SmallPreferences) -> Preferences {
  var brokers = Map<PartitionId, BrokerId>()
  for (partition, broker) in drawn { brokers[partition % layout.partitions.size] = broker }
  Preferences { brokers }
}

// As in "x a>c".
pub fn show(layout: Layout, handover: Handover) -> Text {
  name = layout.partitions[handover.partition].name
  "{name} {layout.brokers[handover.from]}>{layout.brokers[handover.to]}"
}

// Reads words such as `x=c`.
pub fn preferring(layout: Layout, text: Str) -> Preferences {
  Preferences {
    brokers: Map.of(text.words().list(), word => {
      (name, broker) = word.cut('=')
      partition = layout.partitions.find_where(listed => listed.name == name) else panic("unknown")
      (partition, layout.brokers.find_where(listed => broker == listed[..]) else panic("unknown"))
    }),
  }
}

// The leader counts of every way to choose a leader for each partition.
pub fn possible_counts(layout: Layout) -> List<List<Int>> {
  var found: List<List<Int>> = [List.filled(layout.brokers.size, 0)]
  for partition in layout.partitions {
    var next = Set<List<Int>>()
    for counts in found {
      for broker in partition.replicas {
        var more = copy counts
        more[broker] += 1
        next.add(more)
      }
    }

    found = next.keys()
  }

  found
}

pub fn excess(counts: [Int], limits: Limits) -> Int {
  List.filled_by(counts.size, id => max(counts[id] - limits.of(id), 0)).sum()
}

// Each partition adds how busy it made its broker, in sixtieths, which every small size divides.
fn unevenness(counts: [Int], limits: Limits) -> Int {
  List
    .filled_by(counts.size, id => counts[id] * (counts[id] + 1) * 30 / limits.quota(id).size)
    .sum()
}

// No other choice of leaders has less over the limits. Of those with none over, none is more even.
pub fn is_best(layout: Layout, counts: [Int], limits: Limits) -> Bool {
  possible_counts(layout).all(other => {
    excess(counts, limits) <= excess(other, limits)
      and (excess(other, limits) > 0 or unevenness(counts, limits) <= unevenness(other, limits))
  })
}

pub fn least_excess(layout: Layout, limits: Limits) -> Int {
  possible_counts(layout).map(counts => excess(counts, limits)).min() else panic("there's a choice")
}
