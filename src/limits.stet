// How many partitions each broker may lead, and how busy they make it.
import ./layout { BrokerId, Layout }

pub const max_size = 1000
pub type BrokerSize = Int where 1 <= it <= max_size

pub data Quota { limit: Size, size: BrokerSize = 1, is_drained: Bool = false }
  where limit == 0 or not is_drained

pub type Limits =
  | uniform(Size)           // Every broker has this limit and a size of 1, and none is drained.
  | by_broker(List<Quota>)  // In the layout's order.

spec fn size_of(sizes: Map<BrokerId, BrokerSize>, id: Int) -> Int { sizes.get(id) else 1 }

spec fn undrained_size(
  layout: Layout,
  sizes: Map<BrokerId, BrokerSize>,
  drained: Set<BrokerId>,
) -> Int {
  range_list(0, layout.brokers.size).sum(id => if drained.has(id) { 0 } else { size_of(sizes, id) })
}

spec fn is_rounded_up(quotient: Int, dividend: Int, divisor: Int) -> Bool {
  (quotient - 1) * divisor < dividend <= quotient * divisor
}

// A broker that isn't drained may lead `per_size` times its size, or if that's none, its share of
// the partitions.
pub fn share_out(
  layout: Layout,
  per_size: u32?,
  sizes: Map<BrokerId, BrokerSize>,
  drained: Set<BrokerId>,
) -> Limits {
  claim every id in 0..layout.brokers.size {
    result.quota(id).size == size_of(sizes, id) and result.quota(id).is_drained == drained.has(id)
  }

  claim every id in 0..layout.brokers.size {
    if drained.has(id) {
      result.of(id) == 0
    } else if per_size is some(limit) {
      result.of(id) == limit * size_of(sizes, id)
    } else {
      is_rounded_up(
        result.of(id),
        layout.partitions.size * size_of(sizes, id),
        undrained_size(layout, sizes, drained),
      )
    }
  }

  if sizes.is_empty() and drained.is_empty() {
    return :uniform(if per_size is some(limit) { limit } else { layout.fair_share() })
  }

  var quotas = List.filled_by(layout.brokers.size, id => {
    Quota { limit: 0, size: sizes.get(id) else 1, is_drained: drained.has(id) }
  })

  total = quotas.sum(quota => if quota.is_drained { 0 } else { quota.size })
  for edit quota in quotas {
    if quota.is_drained { continue }
    quota.limit = if per_size is some(limit) {
      Int(limit) * quota.size
    } else {
      (layout.partitions.size * quota.size).ceil_div(total)
    }
  }

  :by_broker(quotas)
}

// Claims speak of every id, so even one that isn't in the layout needs an answer.
pub fn Limits.quota(self, broker: BrokerId) -> Quota {
  match self {
    :uniform(limit) => Quota { limit }
    :by_broker(quotas) => quotas.get(broker) else Quota { limit: 0 }
  }
}

pub fn Limits.of(self, broker: BrokerId) -> Size { @quota(broker).limit }

// In the layout's order.
pub fn Limits.drained(self) -> List<BrokerId> {
  claim every broker: BrokerId { result.has(broker) == @quota(broker).is_drained }

  :by_broker(quotas) = self else return []
  List.filled_by(quotas.size, id => BrokerId(id)).filter(id => quotas[id].is_drained)
}

// What a broker leads divided by its size, in millionths. Two such fractions that differ do so by
// more than a millionth, so rounding down keeps their order and makes no false tie.
pub fn Limits.busyness(self, broker: BrokerId, partitions: Int) -> Int {
  partitions * (max_size * max_size) / @quota(broker).size
}

// Broker `a` with `on_a` partitions is less busy than `b` with `on_b`.
pub spec fn Limits.is_less_busy(self, a: BrokerId, on_a: Int, b: BrokerId, on_b: Int) -> Bool {
  on_a * 1_000_000 / @quota(a).size < on_b * 1_000_000 / @quota(b).size
}

// That's just how the exact fractions compare.
pub proof fn Limits.compares_exactly(self, a: BrokerId, on_a: Int, b: BrokerId, on_b: Int) {
  require on_a >= 0, on_b >= 0
  claim @is_less_busy(a, on_a, b, on_b) == (on_a * @quota(b).size < on_b * @quota(a).size)

  millionths_keep_order(on_a, @quota(a).size, on_b, @quota(b).size)
}

proof fn millionths_keep_order(m: Int, a: BrokerSize, n: Int, b: BrokerSize) {
  require m >= 0, n >= 0
  claim (m * 1_000_000 / a < n * 1_000_000 / b) == (m * b < n * a)

  x = m * 1_000_000 / a
  y = n * 1_000_000 / b
  prove x * a * b <= m * b * 1_000_000 < (x + 1) * a * b
  prove y * a * b <= n * a * 1_000_000 < (y + 1) * a * b

  // So rounding loses less than a * b, and fractions that differ are at least a million apart here.
  prove a * b <= 1_000_000
}
