// How many partitions each broker may lead.
import ./layout { BrokerId }

pub data Quota { limit: Size }

pub type Limits =
  | uniform(Size)           // Every broker has this limit.
  | by_broker(List<Quota>)  // In the layout's order.

// Claims speak of every id, so even one that isn't in the layout needs an answer.
pub fn Limits.quota(self, broker: BrokerId) -> Quota {
  match self {
    :uniform(limit) => Quota { limit }
    :by_broker(quotas) => quotas.get(broker) else Quota { limit: 0 }
  }
}

pub fn Limits.of(self, broker: BrokerId) -> Size { @quota(broker).limit }
