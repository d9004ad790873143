// Small generated clusters, and a slow model of the best that can be done with one.
import ./layout { BrokerId, Layout, Partition }

pub type SmallBroker = Int where 0 <= it < 5
pub data SmallPartition { leader: SmallBroker, second: SmallBroker, third: SmallBroker? }
pub type SmallCluster = List<SmallPartition> where it.size <= 9
pub type SmallLimit = Int where 0 <= it <= 4

pub fn small_layout(cluster: SmallCluster) -> Layout {
  var partitions = List<Partition>()
  for index, drawn in cluster {
    var replicas: List<BrokerId> = [drawn.leader]
    replicas.push_unique(drawn.second)
    if drawn.third is some(third) { replicas.push_unique(third) }
    partitions.push(Partition { name: "p{index}", replicas, first_leader: drawn.leader })
  }

  Layout { brokers: ["a", "b", "c", "d", "e"], partitions }
}

// The leader counts of every way to choose a leader for each partition.
pub fn possible_counts(layout: Layout) -> List<List<Int>> {
  var found: List<List<Int>> = [List.filled(layout.brokers.size, 0)]
  for partition in layout.partitions {
    var next = Set<List<Int>>()
    for counts in found {
      for broker in partition.replicas {
        var more = copy counts
        more[broker] += 1
        next.add(more)
      }
    }

    found = next.keys()
  }

  found
}

pub fn excess(counts: [Int], limit: Int) -> Int { counts.sum(count => max(count - limit, 0)) }

// No other choice of leaders has less over the limit. If there's none over, none is more even.
pub fn is_best(layout: Layout, counts: [Int], limit: Int) -> Bool {
  possible_counts(layout).all(other => {
    excess(counts, limit) <= excess(other, limit)
      and (excess(counts, limit) > 0 or counts.sum(n => n * n) <= other.sum(n => n * n))
  })
}
